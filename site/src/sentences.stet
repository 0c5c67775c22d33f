// Words the news of one occasion, for a card's note.
import locale
import unicode
import ./rules/family { Family }
import ./rules/person { PersonId }
import ./rules/updates { Update }
import ./words

pub table Verb | words: Str {
  renamed      | "is now called"
  gained       | "now invited to"
  lost         | "no longer invited to"
  redated      | "is now on"
  retimed      | "now starts at"
  moved        | "is now at"
  cleared      | "is to be"
}

pub data Sentence { before: Text, verb: Verb, after: Text }

pub fn Sentence.text(self) -> Text { with_full_stop("{@before} {@verb.words} {@after}") }

// A new name comes first, since the other sentences use it.
pub fn sentences_about(family: Family, update: Update) -> List<Sentence> {
  name = unicode.trim(update.notice.name)
  event = with_article("the", name)
  var said = update.old_names.map(it => Sentence {
    before: with_article("The", it),
    verb: :renamed,
    after: name,
  })

  for (verb, people) in [(Verb.gained, update.gained), (Verb.lost, update.lost)] {
    if people.is_empty() { continue }
    said.push(Sentence { before: who_is(family, people), verb, after: event })
  }

  for change in changed_details(update) {
    is_named = not said.is_empty()
    said.push(match change.value {
      some(value) => Sentence {
        before: if is_named { "It" } else { with_article("The", name) },
        verb: change.verb,
        after: value,
      }
      none => Sentence {
        before: if is_named { "Its {change.kind}" } else { "The {change.kind} of {event}" },
        verb: :cleared,
        after: "confirmed",
      }
    })
  }

  said
}

// The value is none if it's been cleared.
data Detail { kind: Text, verb: Verb, value: Text? }

fn changed_details(update: Update) -> List<Detail> {
  (notice, place) = (update.notice, unicode.trim(update.notice.place))
  var details = List<Detail>()
  if update.has_new_date {
    value = notice.date.map(it => locale.date(it, :full))
    details.push(Detail { kind: "date", verb: :redated, value })
  }

  if update.has_new_time {
    value = notice.starts.map(it => locale.time(it))
    details.push(Detail { kind: "time", verb: :retimed, value })
  }

  if update.has_new_place {
    value: Text? = if place.is_empty() { none } else { place }
    details.push(Detail { kind: "place", verb: :moved, value })
  }

  details
}

fn who_is(family: Family, people: [PersonId]) -> Text {
  names = words.listed(people.map(id => family.short_name(id)))
  "{names} {if people.size == 1 { "is" } else { "are" }}"
}

// Names such as "The Big Day" and "Priya’s mehndi" need none.
fn with_article(article: Str, name: Str) -> Text {
  lower = unicode.lower(name)
  needs_none = ["the ", "a ", "an ", "our "].any(it => lower.starts_with(it))
    or ["'s ", "’s "].any(it => lower.contains(it))
  if needs_none { name } else { "{article} {name}" }
}

// A name, a place or a time may bring its own, as "7:00 p.m." does.
fn with_full_stop(sentence: Str) -> Text {
  if [".", "!", "?"].any(it => sentence.ends_with(it)) { sentence } else { "{sentence}." }
}

test "an event's name gets an article only if it needs one" {
  name = each("The Big Day", "our vows", "A last dance", "Priya’s mehndi", "Raj and Bo's tea")
  expect with_article("the", name) == name
  expect with_article("the", "Theatre trip") == "the Theatre trip"
}
