// Says in English who people are, and why they are or aren't invited.
import ./rules/family { Family }
import ./rules/guests { Guest }
import ./rules/person { Person }
import ./rules/verdict { Verdict }

// Joins names as in "Ann, Bo and Cy".
pub fn listed(names: [Text]) -> Text {
  if names.size < 2 { return names.join("") }
  "{names[..names.size - 1].join(", ")} and {names[names.size - 1]}"
}

pub fn connection(family: Family, guest: Guest) -> Text {
  if guest.kin.first() is some(kin) {
    hosts =
      guest.kin.filter(it => it.relation == kin.relation).map(it => family.short_name(it.side.host))
    return "{listed(hosts)}’s {kin.relation.singular}"
  }

  if guest.person.groups.first() is some(group) { return "Friend ({group})" }
  if guest.partner is some(partner) { return "{family.short_name(partner)}’s partner" }
  if guest.person.parents.first() is some(parent) { return "{family.short_name(parent)}’s child" }
  "Guest"
}

// Names run in families, so namesakes are told apart by who they are to the couple.
pub fn distinct_names(family: Family, guests: [Guest], people: [Person]) -> List<Text> {
  people.map(someone => {
    is_shared = people.count(it => it.name == someone.name) > 1
    if is_shared and guests.first_where(it => it.person.id == someone.id) is some(guest) {
      "{someone.name} ({connection(family, guest)})"
    } else {
      someone.name
    }
  })
}

pub fn reason(family: Family, verdict: Verdict) -> Text {
  match verdict {
    :chosen => "Invited by name"
    :chosen_with(partner) => "Invited by name, with {family.short_name(partner)}"
    :named(clause) => "Invited by rule {clause + 1}"
    :carried(clause, carrier) => "Comes with {family.short_name(carrier)}, by rule {clause + 1}"
    :excluded => "Excluded by name"
    :left_out(clause) => "Left out by rule {clause + 1}"
    :too_young(clause) => "Too young for rule {clause + 1}"
    :unmentioned => "Not invited by any rule"
  }
}
