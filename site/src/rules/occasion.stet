// One of the wedding's events. It's called an occasion here, since a page has events of its own.
import json { Json }
import time
import unicode
import ./clause { Clause }
import ./person { PersonId }
import ./revision { revised }

// What the couple have decided about one person, whatever the clauses say.
pub type Choice = invite | invite_with_partner | exclude

pub type Capacity = Int where it >= 0, "Give a number of guests, or leave this blank."

// The part of an occasion that its guests may be told.
pub data Notice {
  name: Text,
  date: time.Date? = none,
  starts: time.TimeOfDay? = none,
  place: Text = "",
}

// Guests would take two names that differ only in case or spaces for the same occasion.
pub fn Notice.name_key(self) -> Text { unicode.name_key(unicode.words(@name).join(" ")) }

// This notice, with just the changes that were made in a form.
pub fn Notice.with_changes(self, opened: Notice, entered: Notice) -> Notice {
  Notice {
    name: revised(@name, opened.name, entered.name),
    date: revised(@date, opened.date, entered.date),
    starts: revised(@starts, opened.starts, entered.starts),
    place: revised(@place, opened.place, entered.place),
  }
}

pub data Occasion {
  key id: Int,
  notice: Notice,
  capacity: Capacity? = none,
  clauses: List<Clause> = [],
  choices: Map<PersonId, Choice> = Map(),
}

pub Occasion is Json

pub fn Occasion.excludes(self, id: PersonId) -> Bool { @choices.get(id) == :exclude }

pub fn Occasion.add_clause(edit self, added: Clause) {
  claim identical(@choices, old @choices)

  @clauses.push(Clause { ..added, id: (@clauses.map(it => it.id).max() else 0) + 1 })
}

pub fn Occasion.replace_clause(edit self, changed: Clause) {
  claim identical(@choices, old @choices)

  if @clauses.find_where(it => it.id == changed.id) is some(at) { @clauses[at] = changed }
}

pub fn Occasion.remove_clause(edit self, id: Int) {
  claim identical(@choices, old @choices)

  @clauses.retain(it => it.id != id)
}

// With no choice, the person goes back to following the clauses.
pub fn Occasion.choose(edit self, id: PersonId, choice: Choice?) {
  claim @choices.get(id) == choice and @changes_no_choice_but(old self, id)

  if choice is some(chosen) { @choices[id] = chosen } else { _ = @choices.swap_remove(id) }
}

// Nothing differs from the earlier occasion, unless it's the choice about this person.
pub spec fn Occasion.changes_no_choice_but(self, earlier: Occasion, id: PersonId) -> Bool {
  self == Occasion { ..earlier, choices: @choices } and every other: PersonId {
    other == id or @choices.get(other) == earlier.choices.get(other)
  }
}
