// What the guests on a card are to be told, since it differs from what they hold.
import unicode
import ./guests { Guest }
import ./holdings { Holdings }
import ./invitation { Audience }
import ./occasion { Notice, Occasion }
import ./person { PersonId }
import ./verdict { is_invited }

// The news of one occasion, of which there may be none. The notice is as it reads now.
pub data Update {
  notice: Notice,
  gained: List<PersonId> = [],
  lost: List<PersonId> = [],
  old_names: List<Text> = [],
  has_new_date: Bool = false,
  has_new_time: Bool = false,
  has_new_place: Bool = false,
}

// There's an update for each occasion on the card. One that they've all lost has none, since a card
// never mentions an occasion that none of its people may attend.
pub fn updates_for(
  holdings: Holdings,
  guests: [Guest],
  occasions: [Occasion],
  audience: Audience,
) -> List<Update> {
  members = guests.filter(it => audience.includes(it))
  occasions
    .filter(occasion => members.any(it => is_invited(guests, occasion, it)))
    .map(occasion => update_for(holdings, guests, members, occasion))
}

fn update_for(holdings: Holdings, guests: [Guest], members: [Guest], occasion: Occasion) -> Update {
  invited = members.filter(it => is_invited(guests, occasion, it)).map(it => it.person.id)
  uninvited = members.filter(it => not is_invited(guests, occasion, it)).map(it => it.person.id)
  still_held = invited.filter_map(id => holdings.notice(id, occasion.id))

  // Someone who has lost the occasion needs its old name too, to know which one is meant.
  names = members.filter_map(it => holdings.notice(it.person.id, occasion.id))
    .map(it => Text(unicode.trim(it.name)))
  now = occasion.notice
  Update {
    notice: now,
    gained: invited.filter(id => holdings.notice(id, occasion.id) is none),
    lost: uninvited.filter(id => holdings.notice(id, occasion.id) is not none),
    old_names: Set.of(names).keys().filter(it => it != unicode.trim(now.name)),
    has_new_date: still_held.any(it => it.date != now.date),
    has_new_time: still_held.any(it => it.starts != now.starts),
    has_new_place: still_held.any(it => unicode.trim(it.place) != unicode.trim(now.place)),
  }
}
