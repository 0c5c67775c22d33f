// What can be filled in ahead for someone who's about to be added, and whom they're linked to.
import ./family { Details, Family }
import ./head_count { adult_age }
import ./person { Age, Person, PersonId, max_parents }

pub type Role = parent | partner | sibling | child

// Returns none if this person can't be given such a relative.
pub fn likely_details(family: Family, id: PersonId, role: Role) -> Details? {
  parents = family.parents_of(id)
  match (role, family.partner_of(id)) {
    (:parent, _) => match parents[..] {
      [only] if family.partner_of(only) is none => Details { partner: only, lives_with: only }
      [] | [_] => Details {}
      else => none
    }
    (:partner, none) => Details { partner: id, lives_with: id }
    (:partner, some(_)) => none
    (:sibling, _) => if parents.is_empty() { none } else { Details { parents } }
    (:child, none) => Details { parents: [id] }
    (:child, some(partner)) => Details { parents: [id, partner] }
  }
}

// Grown children are left to live apart, since a household shares one card.
pub fn likely_housemate(age: Age?, parents: [Person]) -> Person? {
  if age is some(years) and years < adult_age { parents.first() } else { none }
}

// The people whom a form means, each as they were when they were chosen. An id alone isn't enough,
// since another tab may open a wedding in which it's someone else's.
pub data Links {
  opened_from: Person? = none,
  child: Person? = none,
  parents: List<Person> = [],
  partner: Person? = none,
  housemate: Person? = none,
}

pub fn Links.are_outdated(self, family: Family) -> Bool {
  spec are_all_there = (every parent in @parents { is_there(parent, family) })
    and is_there(@opened_from, family)
    and is_there(@child, family)
    and is_there(@partner, family)
    and is_there(@housemate, family)
  spec has_no_room = @child is some(found) and family.parents_of(found.id).size >= 2
  claim result == (not are_all_there or has_no_room)

  people = @parents + [@opened_from, @child, @partner, @housemate].filter_map(it => it)
  people.any(it => not family.still_has(it.id, it.name))
    or (@child is some(found) and family.parents_of(found.id).size >= max_parents)
}

pub fn Links.put_in(self, details: Details) -> Details {
  Details {
    ..details,
    parents: @parents.map(it => it.id),
    partner: @partner?.id,
    lives_with: @housemate?.id,
  }
}

pub spec fn is_meant(chosen: Person?, someone: Person) -> Bool {
  chosen is some(meant) and meant.id == someone.id and meant.name == someone.name
}

spec fn is_there(chosen: Person?, family: Family) -> Bool {
  chosen is none or any someone in family.people { is_meant(chosen, someone) }
}
