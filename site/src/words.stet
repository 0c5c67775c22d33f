// Says in English who people are, why they are or aren't invited, and how their cards have changed.
import ./rules/family { Family, is_host }
import ./rules/guests { Guest }
import ./rules/occasion { Notice }
import ./rules/person { Person, PersonId }
import ./rules/plan { Plan }
import ./rules/sending { Difference, Shift }
import ./rules/verdict { Verdict }

// Joins names as in "Ann, Bo and Cy".
pub fn listed(names: [Text]) -> Text {
  if names.size < 2 { return names.join("") }
  "{names[..names.size - 1].join(", ")} and {names[names.size - 1]}"
}

pub fn connection(family: Family, guest: Guest) -> Text {
  if guest.kin.first() is some(kin) {
    hosts =
      guest.kin.filter(it => it.relation == kin.relation).map(it => family.short_name(it.side.host))
    return "{listed(hosts)}’s {kin.relation.singular}"
  }

  if guest.person.groups.first() is some(group) { return "Friend ({group})" }
  if guest.partner is some(partner) { return "{family.short_name(partner)}’s partner" }
  if guest.person.parents.first() is some(parent) { return "{family.short_name(parent)}’s child" }
  "Guest"
}

// Names run in families, so namesakes are described, and are numbered if they're still alike.
pub fn distinct_names(family: Family, guests: [Guest], people: [Person]) -> List<Text> {
  described = people.map(someone => {
    is_shared = people.count(it => it.name == someone.name) > 1
    if is_shared { "{someone.name} ({description(family, guests, someone)})" } else { someone.name }
  })

  List.filled_by(described.size, at => {
    label = described[at]
    if described.count(it => it == label) == 1 { return copy label }
    "{label} {described[..=at].count(it => it == label)}"
  })
}

fn description(family: Family, guests: [Guest], someone: Person) -> Text {
  who = match guests.first_where(it => it.person.id == someone.id) {
    some(guest) => connection(family, guest)
    none => if is_host(someone.id) { "Getting married" } else { "Only on the tree" }
  }

  companion = family.partner_of(someone.id) else family.details(someone.id)?.lives_with
  if companion is some(id) and family.find(id) is some(found) {
    "{who}, with {found.name}"
  } else {
    who
  }
}

pub fn reason(family: Family, verdict: Verdict) -> Text {
  match verdict {
    :chosen => "Invited by name"
    :chosen_with(partner) => "Invited by name, with {family.short_name(partner)}"
    :named(clause) => "Invited by rule {clause + 1}"
    :carried(clause, carrier) => "Comes with {family.short_name(carrier)}, by rule {clause + 1}"
    :excluded => "Excluded by name"
    :left_out(clause) => "Left out by rule {clause + 1}"
    :too_young(clause) => "Too young for rule {clause + 1}"
    :unmentioned => "Not invited by any rule"
  }
}

// An occasion that's been removed is called what it was on the card.
pub fn occasion_name(plan: Plan, id: Int, held: Notice) -> Text {
  plan.occasions.first_where(it => it.id == id)?.notice.name else held.name
}

// There's a line for all that each person has gained, one for all that they've lost, and then one
// for each occasion whose details have changed.
pub fn changes(plan: Plan, differences: [Difference]) -> List<Text> {
  var shifted = Map<(PersonId, Shift), List<Text>>(), altered = Map<Int, Text>()
  for each in differences {
    name = occasion_name(plan, each.occasion_id, each.notice)
    if each.shift == :altered {
      altered[each.occasion_id] = name
    } else {
      shifted.get_or_insert((each.person, each.shift), []).push(name)
    }
  }

  shifted.map((key, names) => "{plan.family.short_name(key.0)} has {key.1.name} {listed(names)}")
    + altered.map((_, name) => "The details of {name} have changed")
}
