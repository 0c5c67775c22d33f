// What the guests on a card are to be told, since it differs from what they hold.
import unicode
import ./guests { Guest }
import ./holdings { Holdings }
import ./invitation { Audience, may_any_attend }
import ./occasion { Notice, Occasion }
import ./person { PersonId }
import ./verdict { is_invited }

// The news of one occasion, of which there may be none. The notice is as it reads now.
pub data Update {
  notice: Notice,
  gained: List<PersonId> = [],
  lost: List<PersonId> = [],
  old_names: List<Text> = [],
  has_new_date: Bool = false,
  has_new_time: Bool = false,
  has_new_place: Bool = false,
}

// There's an update for each occasion on the card. One that's gone from it has none, since a card
// never mentions an occasion that none of its people may attend. `is_any_gone` is all that's told
// of those.
pub data News { updates: List<Update>, is_any_gone: Bool }

pub fn news_for(
  holdings: Holdings,
  guests: [Guest],
  occasions: [Occasion],
  audience: Audience,
) -> News {
  spec on_card = guests.filter(it => audience.includes(it))

  // All that's said is true, and is about an occasion that one of them may attend.
  claim every update in result.updates {
    any occasion in occasions {
      may_any_attend(guests, occasion, audience)
        and is_news_for(update, holdings, guests, on_card, occasion)
    }
  }

  // No such occasion is missed, or has two updates.
  claim every occasion in occasions {
    if may_any_attend(guests, occasion, audience) {
      any update in result.updates { is_news_for(update, holdings, guests, on_card, occasion) }
    }
  }

  claim result.updates.size == occasions.count(it => may_any_attend(guests, it, audience))

  // Nobody hears of someone who isn't a guest, or is on another card.
  claim every update in result.updates {
    every id: PersonId {
      if update.gained.has(id) or update.lost.has(id) {
        any guest in guests { guest.person.id == id and audience.includes(guest) }
      }
    }
  }

  claim result.is_any_gone == holds_what_is_gone(holdings, guests, occasions, audience)

  members = guests.filter(it => audience.includes(it))
  listed = occasions.filter(occasion => members.any(it => is_invited(guests, occasion, it)))
  prove listed == occasions.filter(it => may_any_attend(guests, it, audience))
  News {
    updates: listed.map(occasion => update_for(holdings, guests, members, occasion)),
    is_any_gone: hold_any_but(holdings, members, listed),
  }
}

fn hold_any_but(holdings: Holdings, members: [Guest], listed: [Occasion]) -> Bool {
  claim result == any member in members {
    any id: Int {
      holdings.notice(member.person.id, id) is not none and listed.all(it => it.id != id)
    }
  }

  members.any(member => {
    holdings.held_by(member.person.id).any((id, _) => listed.all(it => it.id != id))
  })
}

fn update_for(holdings: Holdings, guests: [Guest], members: [Guest], occasion: Occasion) -> Update {
  claim result.notice == occasion.notice
  claim has_the_people(result, holdings, guests, members, occasion)
  claim are_the_old_names(result.old_names, holdings, members, occasion)
  claim has_the_details(result, holdings, guests, members, occasion)

  now = occasion.notice
  var update = Update { notice: now, old_names: old_names_of(holdings, members, occasion) }
  for member in members {
    id = member.person.id
    match (holdings.notice(id, occasion.id), is_invited(guests, occasion, member)) {
      (none, false) => {}
      (none, true) => update.gained.push(id)
      (some(_), false) => update.lost.push(id)
      (some(held), true) => {
        if held.date != now.date { update.has_new_date = true }
        if held.starts != now.starts { update.has_new_time = true }
        if unicode.trim(held.place) != unicode.trim(now.place) { update.has_new_place = true }
      }
    }
  }

  update
}

// Someone who has lost the occasion needs its old name too, to know which one is meant.
fn old_names_of(holdings: Holdings, members: [Guest], occasion: Occasion) -> List<Text> {
  claim are_the_old_names(result, holdings, members, occasion)

  var names = List<Text>()
  for member in members {
    held = holdings.notice(member.person.id, occasion.id) else continue
    name = unicode.trim(held.name)
    if name != unicode.trim(occasion.notice.name) and not names.has(name) { names.push(name) }
  }

  names
}

// One of the card's guests holds an occasion that's been removed, or that none of them may attend.
pub spec fn holds_what_is_gone(
  holdings: Holdings,
  guests: [Guest],
  occasions: [Occasion],
  audience: Audience,
) -> Bool {
  any guest in guests {
    audience.includes(guest) and any id: Int {
      holdings.notice(guest.person.id, id) is not none and every occasion in occasions {
        occasion.id != id or not may_any_attend(guests, occasion, audience)
      }
    }
  }
}

// The update has all that differs between what these members hold and what's true, and no more.
spec fn is_news_for(
  update: Update,
  holdings: Holdings,
  guests: [Guest],
  members: [Guest],
  occasion: Occasion,
) -> Bool {
  update.notice == occasion.notice
    and has_the_people(update, holdings, guests, members, occasion)
    and are_the_old_names(update.old_names, holdings, members, occasion)
    and has_the_details(update, holdings, guests, members, occasion)
}

spec fn has_the_people(
  update: Update,
  holdings: Holdings,
  guests: [Guest],
  members: [Guest],
  occasion: Occasion,
) -> Bool {
  has_the_gains = every id: PersonId {
    update.gained.has(id) == any member in members {
      member.person.id == id
        and is_invited(guests, occasion, member)
        and holdings.notice(id, occasion.id) is none
    }
  }

  has_the_gains and every id: PersonId {
    update.lost.has(id) == any member in members {
      member.person.id == id
        and not is_invited(guests, occasion, member)
        and holdings.notice(id, occasion.id) is not none
    }
  }
}

spec fn are_the_old_names(
  names: [Text],
  holdings: Holdings,
  members: [Guest],
  occasion: Occasion,
) -> Bool {
  names.all_distinct(it => it) and every name: Text {
    names.has(name) == any member in members {
      holdings.notice(member.person.id, occasion.id) is some(held)
        and name == unicode.trim(held.name)
        and name != unicode.trim(occasion.notice.name)
    }
  }
}

spec fn has_the_details(
  update: Update,
  holdings: Holdings,
  guests: [Guest],
  members: [Guest],
  occasion: Occasion,
) -> Bool {
  now = occasion.notice
  is_date_new = any member in members {
    is_invited(guests, occasion, member)
      and holdings.notice(member.person.id, occasion.id) is some(held)
      and held.date != now.date
  }

  is_time_new = any member in members {
    is_invited(guests, occasion, member)
      and holdings.notice(member.person.id, occasion.id) is some(held)
      and held.starts != now.starts
  }

  is_place_new = any member in members {
    is_invited(guests, occasion, member)
      and holdings.notice(member.person.id, occasion.id) is some(held)
      and unicode.trim(held.place) != unicode.trim(now.place)
  }

  update.has_new_date == is_date_new
    and update.has_new_time == is_time_new
    and update.has_new_place == is_place_new
}
