// What one household or guest is shown. It has nothing about anyone else, or about the rules.
import json { Json }
import ./guests { Guest }
import ./occasion { Notice, Occasion }
import ./person { HouseholdId, PersonId }
import ./verdict { is_invited }

pub data Entry { notice: Notice, names: List<Text> }
pub data Invitation { hosts: Text, addressees: List<Text>, entries: List<Entry> }

pub Invitation is Json

pub type Audience = household(HouseholdId) | individual(PersonId)

pub data Recipient { audience: Audience, names: List<Text> }

fn Audience.includes(self, guest: Guest) -> Bool {
  claim result
    == (self == :household(guest.person.household) or self == :individual(guest.person.id))

  match self {
    :household(id) => guest.person.household == id
    :individual(id) => guest.person.id == id
  }
}

pub fn recipients(guests: [Guest], is_by_household: Bool) -> List<Recipient> {
  var members = Map<Audience, List<Text>>()
  for guest in guests {
    audience: Audience = if is_by_household {
      :household(guest.person.household)
    } else {
      :individual(guest.person.id)
    }

    members.get_or_insert(audience, []).push(guest.person.name)
  }

  members.map((audience, names) => Recipient { audience, names })
}

pub fn invitation_for(
  hosts: Str,
  guests: [Guest],
  occasions: [Occasion],
  audience: Audience,
) -> Invitation {
  // It never mentions an occasion that nobody in its audience may attend.
  claim every entry in result.entries {
    any occasion in occasions {
      entry.notice == occasion.notice
        and entry.names == attending(guests, occasion, audience)
        and may_any_attend(guests, occasion, audience)
    }
  }

  // Nor does it miss one that any of them may.
  claim every occasion in occasions {
    if may_any_attend(guests, occasion, audience) {
      any entry in result.entries { entry.notice == occasion.notice }
    }
  }

  // It's addressed only to members of its audience who are invited to something.
  claim every name in result.addressees {
    any occasion in occasions { attending(guests, occasion, audience).has(name) }
  }

  addressees = guests
    .filter(it => audience.includes(it))
    .filter(it => occasions.any(occasion => is_invited(guests, occasion, it)))
    .map(it => it.person.name)
  entries = occasions
    .map(it => Entry { notice: it.notice, names: attending(guests, it, audience) })
    .filter(entry => not entry.names.is_empty())
  Invitation { hosts, addressees, entries }
}

fn attending(guests: [Guest], occasion: Occasion, audience: Audience) -> List<Text> {
  claim result.is_empty() != may_any_attend(guests, occasion, audience)
  claim every guest in guests {
    if audience.includes(guest) and is_invited(guests, occasion, guest) {
      result.has(guest.person.name)
    }
  }

  claim every name in result {
    any guest in guests {
      guest.person.name == name and audience.includes(guest) and is_invited(guests, occasion, guest)
    }
  }

  guests
    .filter(it => audience.includes(it) and is_invited(guests, occasion, it))
    .map(it => it.person.name)
}

spec fn may_any_attend(guests: [Guest], occasion: Occasion, audience: Audience) -> Bool {
  any guest in guests {
    audience.includes(guest) and is_invited(guests, occasion, guest)
  }
}
