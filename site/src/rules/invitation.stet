// What one household is shown. It has nothing about other households, the rules or the reasons.
import json { Json }
import ./guests { Guest }
import ./occasion { Notice, Occasion }
import ./person { HouseholdId }
import ./verdict { is_invited }

pub data Entry { notice: Notice, names: List<Text> }
pub data Invitation { hosts: Text, addressees: List<Text>, entries: List<Entry> }

pub Invitation is Json

pub fn invitation_for(
  hosts: Str,
  guests: [Guest],
  occasions: [Occasion],
  household: HouseholdId,
) -> Invitation {
  // It never mentions an occasion that nobody in the household may attend.
  claim every entry in result.entries {
    any occasion in occasions {
      entry.notice == occasion.notice
        and entry.names == attending(guests, occasion, household)
        and may_any_attend(guests, occasion, household)
    }
  }

  // Nor does it miss one that any of them may.
  claim every occasion in occasions {
    if may_any_attend(guests, occasion, household) {
      any entry in result.entries { entry.notice == occasion.notice }
    }
  }

  // It's addressed only to members of the household who are invited to something.
  claim every name in result.addressees {
    any occasion in occasions { attending(guests, occasion, household).has(name) }
  }

  addressees = guests
    .filter(it => it.person.household == household)
    .filter(it => occasions.any(occasion => is_invited(guests, occasion, it)))
    .map(it => it.person.name)
  entries = occasions
    .map(it => Entry { notice: it.notice, names: attending(guests, it, household) })
    .filter(entry => not entry.names.is_empty())
  Invitation { hosts, addressees, entries }
}

fn attending(guests: [Guest], occasion: Occasion, household: HouseholdId) -> List<Text> {
  claim result.is_empty() != may_any_attend(guests, occasion, household)
  claim every guest in guests {
    if guest.person.household == household and is_invited(guests, occasion, guest) {
      result.has(guest.person.name)
    }
  }

  claim every name in result {
    any guest in guests {
      guest.person.name == name
        and guest.person.household == household
        and is_invited(guests, occasion, guest)
    }
  }

  guests
    .filter(it => it.person.household == household and is_invited(guests, occasion, it))
    .map(it => it.person.name)
}

spec fn may_any_attend(guests: [Guest], occasion: Occasion, household: HouseholdId) -> Bool {
  any guest in guests {
    guest.person.household == household and is_invited(guests, occasion, guest)
  }
}
