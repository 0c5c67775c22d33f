// Marks cards as sent, and compares what their people hold with what's true now.
import ./dropped { is_dropped }
import ./family { Family }
import ./guests { Guest, guests_of, has_no_repeats }
import ./head_count { is_on_list }
import ./holdings { Notices }
import ./invitation { Audience, addressees_of, invitation_for }
import ./occasion { Notice, Occasion }
import ./person { PersonId }
import ./plan { Plan }
import ./verdict { is_invited }

pub table Status | label: Str {
  not_sent       | "Not sent"
  sent           | "Sent"
  changed        | "Changed"
}

// An altered occasion is one whose name, date, time or place has changed.
pub type Shift = gained | lost | altered

// The notice is the one that's due, or for a lost occasion, the one that's held.
pub data Difference { shift: Shift, person: PersonId, occasion_id: Int, notice: Notice }

// A household's card is for all who live there, even someone who's now only on the tree.
fn people_of(family: Family, audience: Audience) -> List<PersonId> {
  claim every id: PersonId { result.has(id) == is_for(family, audience, id) }

  family.people
    .filter(it => audience == :household(it.household) or audience == :individual(it.id))
    .map(it => it.id)
}

// Someone who's been removed, or is only on the tree, is invited to nothing.
fn notices_due(guests: [Guest], occasions: [Occasion], id: PersonId) -> Notices {
  claim if have_own_ids(guests, occasions) { are_true(result, guests, occasions, id) }

  guest = guests.first_where(it => it.person.id == id) else return Map()
  Map.of(occasions.filter(it => is_invited(guests, it, guest)), it => (it.id, it.notice))
}

pub fn mark_as_sent(edit plan: Plan, audiences: [Audience]) {
  // Invitations, head counts and all of a card but its note come from the rest of the plan.
  claim identical(plan, Plan { ..old plan, holdings: plan.holdings })

  // The cards' people hold just what's true for them, and the rest hold what they did.
  claim every id: PersonId {
    if audiences.any(it => is_for(plan.family, it, id)) {
      if have_own_ids(guests_of(plan.family), plan.occasions) {
        are_true(plan.holdings.held_by(id), guests_of(plan.family), plan.occasions, id)
      }
    } else {
      identical(plan.holdings.held_by(id), old plan.holdings.held_by(id))
    }
  }

  guests = guests_of(plan.family)
  people = audiences.flat_map(it => people_of(plan.family, it))
  for done, id in people {
    invariant identical(plan, Plan { ..old plan, holdings: plan.holdings })
    invariant every someone: PersonId {
      if people[..done].has(someone) {
        if have_own_ids(guests, plan.occasions) {
          are_true(plan.holdings.held_by(someone), guests, plan.occasions, someone)
        }
      } else {
        identical(plan.holdings.held_by(someone), old plan.holdings.held_by(someone))
      }
    }

    plan.holdings.replace(id, notices_due(guests, plan.occasions, id))
  }
}

pub fn mark_as_not_sent(edit plan: Plan, audience: Audience) {
  claim identical(plan, Plan { ..old plan, holdings: plan.holdings })
  claim every id: PersonId {
    if is_for(plan.family, audience, id) {
      plan.holdings.held_by(id).is_empty()
    } else {
      identical(plan.holdings.held_by(id), old plan.holdings.held_by(id))
    }
  }

  for id in people_of(plan.family, audience) { plan.holdings.replace(id, Map()) }
}

// Returns none if there's no card. The guests are passed in, since they're slow to work out.
pub fn status_of(plan: Plan, guests: [Guest], audience: Audience) -> Status? {
  spec holds_nothing = every id: PersonId {
    if is_for(plan.family, audience, id) { plan.holdings.held_by(id).is_empty() }
  }

  claim (result is none) == invitation_for("", guests, plan.occasions, audience).entries.is_empty()
  claim if result is some(status) and have_own_ids(guests, plan.occasions) {
    match status {
      :not_sent => holds_nothing
      :sent => holds_the_truth(plan, guests, audience) and not holds_nothing
      :changed => not holds_the_truth(plan, guests, audience) and not holds_nothing
    }
  }

  if addressees_of(guests, plan.occasions, audience).is_empty() { return none }
  people = people_of(plan.family, audience)
  if people.all(id => plan.holdings.held_by(id).is_empty()) { return :not_sent }
  if differences_for(plan, guests, audience).is_empty() { :sent } else { :changed }
}

pub fn differences_for(plan: Plan, guests: [Guest], audience: Audience) -> List<Difference> {
  claim if have_own_ids(guests, plan.occasions) {
    result.is_empty() == holds_the_truth(plan, guests, audience)
  }

  people_of(plan.family, audience)
    .flat_map(id => compare(id, plan.holdings.held_by(id), notices_due(guests, plan.occasions, id)))
}

fn compare(person: PersonId, held: Notices, due: Notices) -> List<Difference> {
  claim result.is_empty() == every id: Int { held.get(id) == due.get(id) }

  (due.keys() + held.keys().filter(id => not due.has(id))).filter_map(occasion_id => {
    match (held.get(occasion_id), due.get(occasion_id)) {
      (none, some(notice)) => Difference { shift: :gained, person, occasion_id, notice }
      (some(notice), none) => Difference { shift: :lost, person, occasion_id, notice }
      (some(was), some(notice)) if was != notice => Difference {
        shift: :altered,
        person,
        occasion_id,
        notice,
      }
      else => none
    }
  })
}

// The couple will write no more to a card that says Sent. So nobody it's for may be expecting to
// come to something that they aren't invited to, and all that's on it has to have reached them.
pub proof fn sent_needs_no_more_said(plan: Plan, guests: [Guest], audience: Audience) {
  require have_own_ids(guests, plan.occasions) and status_of(plan, guests, audience) == :sent
  require every guest in guests { plan.family.people.has(guest.person) }
  claim every id: PersonId {
    every occasion_id: Int {
      not (is_for(plan.family, audience, id) and is_dropped(plan, guests, id, occasion_id))
    }
  }

  claim every entry in invitation_for("", guests, plan.occasions, audience).entries {
    any guest in guests {
      is_for(plan.family, audience, guest.person.id) and any occasion in plan.occasions {
        plan.holdings.notice(guest.person.id, occasion.id) == entry.notice
      }
    }
  }
}

spec fn is_for(family: Family, audience: Audience, id: PersonId) -> Bool {
  any someone in family.people {
    someone.id == id and match audience {
      :household(home) => someone.household == home
      :individual(only) => id == only
    }
  }
}

spec fn holds_the_truth(plan: Plan, guests: [Guest], audience: Audience) -> Bool {
  every id: PersonId {
    if is_for(plan.family, audience, id) {
      are_true(plan.holdings.held_by(id), guests, plan.occasions, id)
    }
  }
}

// These are the notices of just the occasions that this person is invited to, as they read now.
spec fn are_true(held: Notices, guests: [Guest], occasions: [Occasion], id: PersonId) -> Bool {
  lacks_none = every occasion in occasions {
    if is_on_list(guests, occasion, id) { held.get(occasion.id) == occasion.notice }
  }

  lacks_none and every occasion_id, _ in held {
    any occasion in occasions {
      occasion.id == occasion_id and is_on_list(guests, occasion, id)
    }
  }
}

// `guests_of` proves this of the guests. For the occasions, `read_plan` checks it and
// `add_occasion` keeps it.
spec fn have_own_ids(guests: [Guest], occasions: [Occasion]) -> Bool {
  has_no_repeats(guests) and occasions.all_distinct(it => it.id)
}
