import ./guests { Guest, has_no_repeats }
import ./occasion { Occasion }
import ./person { PersonId }
import ./verdict { is_invited }

pub const adult_age = 18

pub data HeadCount { adults: Int, children: Int }

pub fn HeadCount.total(self) -> Int { @adults + @children }

// However many clauses, partners and households lead to a guest, they're on the list once.
pub fn guest_list(guests: [Guest], occasion: Occasion) -> List<Guest> {
  claim if has_no_repeats(guests) { has_no_repeats(result) }
  claim every guest in guests { result.has(guest) == is_invited(guests, occasion, guest) }
  claim every guest in result { guests.has(guest) }

  guests.filter(guest => is_invited(guests, occasion, guest))
}

// Someone who's been removed, or is only on the tree, is on no list.
pub spec fn is_on_list(guests: [Guest], occasion: Occasion, id: PersonId) -> Bool {
  any guest in guests {
    guest.person.id == id and is_invited(guests, occasion, guest)
  }
}

pub fn count_heads(guests: [Guest], occasion: Occasion) -> HeadCount {
  claim result.adults + result.children == guest_list(guests, occasion).size
  claim result.total() == guests.count(it => is_invited(guests, occasion, it))
  claim result.children == guest_list(guests, occasion).count(it => it.person.age is some(0..=17))

  invited = guest_list(guests, occasion)
  children = invited.count(it => it.person.is_under(adult_age))
  HeadCount { adults: invited.size - children, children }
}
