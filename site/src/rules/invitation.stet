// What one household or guest is shown. It has nothing about anyone else, or about the rules.
import json { Json }
import unicode
import ./guests { Guest }
import ./occasion { Notice, Occasion }
import ./person { HouseholdId, PersonId }
import ./verdict { is_invited }

pub data Entry { notice: Notice, names: List<Text> }

pub data Invitation {
  hosts: Text,
  addressees: List<Text>,
  entries: List<Entry>,
  // These are the paragraphs of a changed card's note. They're words and not facts, so that a link
  // reads as the paper does in any browser.
  note: List<Text>? = none,
}

pub Invitation is Json

pub type Audience = household(HouseholdId) | individual(PersonId)

pub data Recipient { audience: Audience, names: List<Text> }

pub fn Audience.includes(self, guest: Guest) -> Bool {
  claim result
    == (self == :household(guest.person.household) or self == :individual(guest.person.id))

  match self {
    :household(id) => guest.person.household == id
    :individual(id) => guest.person.id == id
  }
}

pub fn recipients(guests: [Guest], is_by_household: Bool) -> List<Recipient> {
  // Each guest has a recipient, and nobody has two.
  claim every guest in guests {
    any recipient in result { recipient.audience.includes(guest) }
  }

  claim every guest in guests {
    every later in 0..result.size {
      every earlier in 0..later {
        not (result[earlier].audience.includes(guest) and result[later].audience.includes(guest))
      }
    }
  }

  // A recipient is a whole household or a single guest, as was asked, and has just their names.
  claim every recipient in result {
    (recipient.audience is :household(_)) == is_by_household
      and not recipient.names.is_empty()
      and recipient.names == names_in(guests, recipient.audience)
  }

  var members = Map<Audience, List<Text>>()
  for done, guest in guests {
    invariant every audience, _ in members { (audience is :household(_)) == is_by_household }
    invariant every _, names in members { not names.is_empty() }
    invariant every audience: Audience {
      if (audience is :household(_)) == is_by_household {
        (members.get(audience) else []) == names_in(guests[..done], audience)
      }
    }

    invariant every it in guests[..done] {
      members.has(
        if is_by_household {
          Audience.household(it.person.household)
        } else {
          :individual(it.person.id)
        }
      )
    }

    audience: Audience = if is_by_household {
      :household(guest.person.household)
    } else {
      :individual(guest.person.id)
    }

    members.get_or_insert(audience, []).push(guest.person.name)
  }

  members.map((audience, names) => Recipient { audience, names })
}

pub fn invitation_for(
  hosts: Str,
  guests: [Guest],
  occasions: [Occasion],
  audience: Audience,
) -> Invitation {
  // It never mentions an occasion that nobody in its audience may attend.
  claim every entry in result.entries {
    any occasion in occasions {
      entry.notice == occasion.notice
        and entry.names == attending(guests, occasion, audience)
        and may_any_attend(guests, occasion, audience)
    }
  }

  // Nor does it miss one that any of them may.
  claim every occasion in occasions {
    if may_any_attend(guests, occasion, audience) {
      any entry in result.entries { entry.notice == occasion.notice }
    }
  }

  // It's addressed only to members of its audience who are invited to something.
  claim every name in result.addressees {
    any occasion in occasions { attending(guests, occasion, audience).has(name) }
  }

  // And it's addressed to every one of those, once, so a card with an entry is never to nobody.
  claim every guest in guests {
    if audience.includes(guest) and may_attend_any(guests, occasions, guest) {
      result.addressees.has(guest.person.name)
    }
  }

  claim result.addressees.size
    == guests.count(it => audience.includes(it) and may_attend_any(guests, occasions, it))
  claim result.addressees.is_empty() == result.entries.is_empty()
  claim every entry in result.entries {
    every name in entry.names { result.addressees.has(name) }
  }

  // It has each such occasion once, even if two have the same notice.
  claim result.entries.size == occasions.count(it => may_any_attend(guests, it, audience))
  claim result.hosts == hosts and result.note is none

  // This step keeps the proof of the count quick.
  prove occasions.count(it => not attending(guests, it, audience).is_empty())
    == occasions.count(it => may_any_attend(guests, it, audience))

  addressees = addressees_of(guests, occasions, audience).map(it => it.person.name)
  entries = occasions
    .map(it => Entry { notice: it.notice, names: attending(guests, it, audience) })
    .filter(entry => not entry.names.is_empty())
  Invitation { hosts, addressees, entries }
}

pub fn addressees_of(guests: [Guest], occasions: [Occasion], audience: Audience) -> List<Guest> {
  guests
    .filter(it => audience.includes(it))
    .filter(it => occasions.any(occasion => is_invited(guests, occasion, it)))
}

// The addressees' email addresses. Two that differ only in case are the same.
pub fn emails_for(guests: [Guest], occasions: [Occasion], audience: Audience) -> List<Text> {
  // Nobody is written to who isn't on the card, and nobody who is, is missed.
  claim every email in result {
    any guest in guests {
      guest.person.email == email
        and audience.includes(guest)
        and may_attend_any(guests, occasions, guest)
    }
  }

  claim every guest in guests {
    if audience.includes(guest) and may_attend_any(guests, occasions, guest) {
      guest.person.email.is_empty()
        or result.any(it => unicode.lower(it) == unicode.lower(guest.person.email))
    }
  }

  claim result.all_distinct(it => unicode.lower(it)) and not result.has("")

  var emails = List<Text>()
  for addressee in addressees_of(guests, occasions, audience) {
    email = addressee.person.email
    is_listed = emails.any(it => unicode.lower(it) == unicode.lower(email))
    if not email.is_empty() and not is_listed { emails.push(email) }
  }

  emails
}

fn attending(guests: [Guest], occasion: Occasion, audience: Audience) -> List<Text> {
  claim result.is_empty() != may_any_attend(guests, occasion, audience)
  claim result.size
    == guests.count(it => audience.includes(it) and is_invited(guests, occasion, it))
  claim every guest in guests {
    if audience.includes(guest) and is_invited(guests, occasion, guest) {
      result.has(guest.person.name)
    }
  }

  claim every name in result {
    any guest in guests {
      guest.person.name == name and audience.includes(guest) and is_invited(guests, occasion, guest)
    }
  }

  guests
    .filter(it => audience.includes(it) and is_invited(guests, occasion, it))
    .map(it => it.person.name)
}

pub spec fn may_any_attend(guests: [Guest], occasion: Occasion, audience: Audience) -> Bool {
  any guest in guests {
    audience.includes(guest) and is_invited(guests, occasion, guest)
  }
}

spec fn may_attend_any(guests: [Guest], occasions: [Occasion], guest: Guest) -> Bool {
  any occasion in occasions { is_invited(guests, occasion, guest) }
}

spec fn names_in(guests: [Guest], audience: Audience) -> [Text] {
  guests.filter(it => audience.includes(it)).map(it => it.person.name)
}
