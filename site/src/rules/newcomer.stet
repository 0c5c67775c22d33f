// What can be filled in ahead for a relative who's about to be added.
import ./family { Details, Family }
import ./head_count { adult_age }
import ./person { Age, PersonId }

pub type Role = parent | partner | sibling | child

// Returns none if this person can't be given such a relative.
pub fn likely_details(family: Family, id: PersonId, role: Role) -> Details? {
  parents = family.parents_of(id)
  match (role, family.partner_of(id)) {
    (:parent, _) => match parents[..] {
      [only] if family.partner_of(only) is none => Details { partner: only, lives_with: only }
      [] | [_] => Details {}
      else => none
    }
    (:partner, none) => Details { partner: id, lives_with: id }
    (:partner, some(_)) => none
    (:sibling, _) => if parents.is_empty() { none } else { Details { parents } }
    (:child, none) => Details { parents: [id] }
    (:child, some(partner)) => Details { parents: [id, partner] }
  }
}

// Grown children are left to live apart, since a household shares one card.
pub fn likely_housemate(age: Age?, parents: [PersonId]) -> PersonId? {
  if age is some(years) and years < adult_age { parents.first() } else { none }
}
