// All that's saved about a wedding.
import json { Json }
import unicode
import ./clause { Clause }
import ./family { Details, Family, Side, is_host }
import ./groups { spell_groups }
import ./holdings { Holdings }
import ./newcomer { Newcomer, is_meant }
import ./occasion { Capacity, Notice, Occasion }
import ./pasted_names { add_households }
import ./person { PersonId }
import ./revision { revised }

pub data Plan {
  family: Family,
  occasions: List<Occasion> = [],
  holdings: Holdings = Holdings(),
  is_sample: Bool = false,
}

pub Plan is Json

// A new wedding has one occasion with one clause, so that the first guest added is counted.
pub fn Plan.new(first_host: Str, second_host: Str) -> Plan {
  var plan = Plan { family: Family(first_host, second_host) }
  plan.add_occasion(Notice { name: "Ceremony" }, none, [Clause { circle: :everyone }])
  plan
}

// Saved text may have been edited by hand, so this also checks what the page takes for granted.
pub fn read_plan(text: Str) -> Plan? {
  found = try json.try_decode<Plan>(text)
  is_sound = Side.all.all(side => found.family.find(side.host) is not none)
    and are_distinct(found.occasions.map(it => it.id))
    and found.occasions.all(each => are_distinct(each.clauses.map(it => it.id)))
  if is_sound { found } else { none }
}

fn are_distinct(ids: [Int]) -> Bool { Set.of(ids).size == ids.size }

pub fn Plan.hosts(self) -> Text {
  Side.all.map(side => @family.short_name(side.host)).join(" & ")
}

pub fn Plan.add_occasion(
  edit self,
  notice: Notice,
  capacity: Capacity?,
  clauses: [Clause],
) -> ignorable Int {
  // It's never taken for another occasion, even one that's been removed, so nobody holds it.
  claim @occasions.last()?.id == result and every was in old @occasions { was.id != result }
  claim every someone: PersonId { @holdings.notice(someone, result) is none }
  claim identical(@holdings, old @holdings)

  // A removed occasion's id is still in use while anyone holds it.
  used = @occasions.map(it => it.id) + @holdings.occasion_ids().keys()
  id = (used.max() else 0) + 1
  var added = Occasion { id, notice, capacity }
  for each in clauses { added.add_clause(each) }
  @occasions.push(added)
  id
}

// The choices by name are copied with the clauses, or someone who's excluded would be let back in.
// It does nothing if the name is taken, or if the chosen occasion has since been removed or
// renamed.
pub fn Plan.add_occasion_like(edit self, chosen: Occasion?, notice: Notice, capacity: Capacity?) {
  spec is_free = every was in old @occasions { was.notice.name_key() != notice.name_key() }
  spec is_added = is_free and if chosen is some(meant) { (old self).still_has(meant) }
  claim @has_no_new_namesakes(old self)
  claim if is_added {
    @occasions.size == old @occasions.size + 1
  } else {
    identical(self, old self)
  }

  claim every at, was in old @occasions { identical(@occasions[at], was) }
  claim if is_added and old @occasions.first_where(it => it.id == chosen?.id) is some(original) {
    @occasions.last() is some(added) and identical(added.choices, original.choices)
  }

  // But nobody holds it.
  claim identical(@holdings, old @holdings)
  claim if is_added {
    @occasions.last() is some(added)
      and every someone: PersonId { @holdings.notice(someone, added.id) is none }
  }

  if @is_name_taken(none, notice) { return }
  if chosen is some(meant) and not @still_has(meant) { return }
  model = copy @occasions.first_where(it => it.id == chosen?.id)
  id = @add_occasion(notice, capacity, model?.clauses else [])
  @change_occasion(id, it => it.choices = model?.choices else Map())
}

// Does nothing if the occasion has been removed.
pub fn Plan.change_occasion(edit self, id: Int, change: fn(edit Occasion)) {
  if edit @occasions.first_where(it => it.id == id) is some(found) { change(edit found) }
}

// Another wedding uses the same ids, so a form knows its occasion by its name too.
pub fn Plan.still_has(self, opened: Occasion) -> Bool {
  @occasions.any(it => it.id == opened.id and it.notice.name == opened.notice.name)
}

// An old wedding may have two occasions of one name, so a form can keep the one that it opened
// with.
pub fn Plan.is_name_taken(self, opened: read Occasion?, entered: Notice) -> Bool {
  opened?.notice.name != entered.name
    and @occasions.any(it => it.id != opened?.id and it.notice.name_key() == entered.name_key())
}

// Each name that several occasions have, as the first of them spells it.
pub fn Plan.shared_names(self) -> List<Text> {
  var spellings = Map<Text, List<Text>>()
  for each in @schedule() {
    spellings.get_or_insert(each.notice.name_key(), []).push(unicode.trim(each.notice.name))
  }

  spellings.values().filter(names => names.size > 1).map(names => names[0])
}

// Saves what was changed in a form. It does nothing if the occasion has been removed or renamed
// since, or if its new name is taken.
pub fn Plan.update_occasion(edit self, opened: Occasion, notice: Notice, capacity: Capacity?) {
  claim @has_no_new_namesakes(old self)
  claim identical(@holdings, old @holdings)
  claim @occasions.size == old @occasions.size
  claim every at, was in old @occasions {
    identical(@occasions[at].clauses, was.clauses)
      and identical(@occasions[at].choices, was.choices)
  }

  if not @still_has(opened) or @is_name_taken(opened, notice) { return }
  @change_occasion(opened.id, it => {
    it.notice = it.notice.with_changes(opened.notice, notice)
    it.capacity = revised(it.capacity, opened.capacity, capacity)
  })
}

// A note speaks of occasions by name. So any two that share one were called just that earlier too.
spec fn Plan.has_no_new_namesakes(self, earlier: Plan) -> Bool {
  every one in @occasions {
    every other in @occasions {
      one.id == other.id
        or one.notice.name_key() != other.notice.name_key()
        or earlier.still_has(one)
    }
  }
}

// The occasions in the order that they happen, with those that have no date yet at the end.
pub fn Plan.schedule(self) -> List<Occasion> {
  claim is_permutation(result, @occasions)

  @occasions.sorted_by(it => {
    (
      it.notice.date is none,
      it.notice.date.map(day => "{day}") else "",
      it.notice.starts?.ms_since_midnight() else 0,
    )
  })
}

pub fn Plan.groups_in_clauses(self) -> List<Text> {
  @occasions
    .flat_map(it => it.clauses)
    .filter_map(it => if it.circle is :group(name) { copy name } else { none })
}

pub fn Plan.add_person(edit self, details: Details) -> ignorable PersonId {
  claim identical(@holdings, old @holdings)
  claim identical(@occasions, old @occasions)

  groups = spell_groups(details.groups, @family.people, @groups_in_clauses())
  @family.add(Details { ..details, groups })
}

// Saves a form that adds someone. It does nothing if another tab has changed whom the form means.
pub fn Plan.add_newcomer(edit self, newcomer: Newcomer) {
  claim identical(@holdings, old @holdings) and identical(@occasions, old @occasions)
  claim if newcomer.is_outdated(old @family) {
    identical(self, old self)
  } else {
    @family.people.size == old @family.people.size + 1
  }

  // They're given no parent, partner, home or child but one that was meant.
  spec draft = newcomer.draft
  spec earlier = old @family
  spec next = earlier.people.size
  claim if @family.people.get(next) is some(added) {
    every was in earlier.people {
      if added.parents.has(was.id) {
        is_meant(draft.parent, was) or is_meant(draft.other_parent, was)
      }
    }
  }

  claim if @family.people.get(next) is some(added) and earlier.partner_of(added.id) is none {
    every was in earlier.people {
      if @family.partner_of(added.id) == was.id { is_meant(draft.partner, was) }
    }
  }

  claim if @family.people.get(next) is some(added)
      and earlier.people.any(it => it.household == added.household) {
    any was in earlier.people {
      was.household == added.household and is_meant(draft.housemate(), was)
    }
  }

  claim every at, was in earlier.people {
    @family.people[at] == was or is_meant(newcomer.child(), was)
  }

  if newcomer.is_outdated(@family) { return }
  id = @add_person(newcomer.draft.details())
  if newcomer.child() is some(child) { @family.add_parent(id, child.id) }
}

pub fn Plan.add_friends(edit self, households: [List<Text>], groups: [Text]) {
  claim identical(@holdings, old @holdings)
  claim identical(@occasions, old @occasions) and @family.keeps(old @family)

  in_clauses = @groups_in_clauses()
  add_households(edit @family, households, groups, in_clauses)
}

// Saves what was changed in a form. It does nothing if the person has been removed or renamed
// since.
pub fn Plan.update_person(edit self, id: PersonId, opened: Details, entered: Details) {
  claim identical(@holdings, old @holdings)
  claim identical(@occasions, old @occasions) and @family.changes_nobody_but(old @family, id)
  claim @family.changes_no_pair_but(old @family, id, entered.partner)

  // However old the form is, leaving its partner alone parts no pair.
  claim if entered.partner == opened.partner {
    every one: PersonId { @family.partner_of(one) == (old @family).partner_of(one) }
  }

  // And leaving its housemate alone moves nobody.
  claim if entered.lives_with == opened.lives_with {
    every one in 0..@family.people.size {
      every other in 0..@family.people.size {
        (@family.people[one].household == @family.people[other].household)
          == (old @family.people[one].household == old @family.people[other].household)
      }
    }
  }

  claim if entered.lives_with != opened.lives_with and (old @family).still_has(id, opened.name) {
    @family.houses_with(old @family, id, entered.lives_with)
  }

  if not @family.still_has(id, opened.name) { return }
  details = (@family.details(id) else panic("they're still there")).with_changes(opened, entered)

  // Their own spelling doesn't count, so a group's only member can correct it.
  others = @family.people.filter(it => it.id != id)
  groups = spell_groups(details.groups, others, @groups_in_clauses())
  @family.update(id, Details { ..details, groups })
}

pub fn Plan.remove_person(edit self, id: PersonId) {
  // They still hold what they were sent, so they're flagged.
  claim identical(@holdings.notices, old @holdings.notices)

  claim if not is_host(id) and old @family.find(id) is not none {
    @family.lacks_only(old @family, id)
  }

  claim @occasions.size == old @occasions.size
  claim every at, was in old @occasions {
    @occasions[at].changes_no_choice_but(was, id) and not @occasions[at].choices.has(id)
  }

  if @family.find(id) is some(leaving) { @holdings.keep_name(leaving) }
  @family.remove(id)
  for edit each in @occasions { each.choose(id, none) }
}
