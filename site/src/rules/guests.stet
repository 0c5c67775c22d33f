// The people who could be invited, with all that a rule needs to know about each.
import ./family { Family, can_be_guest, is_host }
import ./kinship { Kin, kin_of }
import ./person { Person, PersonId }

pub data Guest { person: Person, partner: PersonId?, kin: List<Kin> }

pub fn guests_of(family: Family) -> List<Guest> {
  claim has_no_repeats(result)
  claim result.map(guest => guest.person) == family.people.filter(can_be_guest)
  claim every guest in result { guest.partner == family.partner_of(guest.person.id) }
  claim every guest in result { guest.kin == kin_of(family, guest.person.id) }

  family.people.filter(can_be_guest).map(it => as_guest(family, it))
}

// Those who are only on the tree, as they would be if they were guests.
pub fn tree_only_of(family: Family) -> List<Guest> {
  claim result.map(guest => guest.person)
    == family.people.filter(it => not is_host(it.id) and not can_be_guest(it))
  claim every guest in result { guest.partner == family.partner_of(guest.person.id) }
  claim every guest in result { guest.kin == kin_of(family, guest.person.id) }

  family.people.filter(it => it.is_tree_only and not is_host(it.id)).map(it => as_guest(family, it))
}

fn as_guest(family: Family, someone: Person) -> Guest {
  Guest { person: someone, partner: family.partner_of(someone.id), kin: kin_of(family, someone.id) }
}

pub spec fn has_no_repeats(guests: [Guest]) -> Bool {
  every later in 0..guests.size {
    every earlier in 0..later { guests[earlier].person.id != guests[later].person.id }
  }
}

pub fn Guest.is_partner_of(self, other: Guest) -> Bool { @partner == other.person.id }

pub fn Guest.lives_with(self, other: Guest) -> Bool { @person.household == other.person.household }

// One shared parent is enough.
pub fn Guest.is_sibling_of(self, other: Guest) -> Bool {
  @person.id != other.person.id and @person.parents.any(it => other.person.parents.has(it))
}
