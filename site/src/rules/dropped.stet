// Finds the people who hold an invitation that no longer stands.
import ./guests { Guest, has_no_repeats }
import ./head_count { is_on_list }
import ./occasion { Notice }
import ./person { PersonId }
import ./plan { Plan }
import ./verdict { is_invited }

// The person or the occasion may have been removed. The notice is the one that's held.
pub data Dropped { person: PersonId, occasion_id: Int, notice: Notice }

pub fn dropped_from(plan: Plan, guests: [Guest], occasion_id: Int) -> List<Dropped> {
  // Everyone who's been dropped is flagged, whatever the cause, and nobody else is.
  claim if has_no_repeats(guests) {
    every person: PersonId {
      result.any(it => it.person == person) == is_dropped(plan, guests, person, occasion_id)
    }
  }

  claim every flag in result {
    flag.occasion_id == occasion_id
      and plan.holdings.notice(flag.person, occasion_id) == flag.notice
  }

  plan.holdings.notices.keys().sorted_by(it => Int(it)).filter_map(person => {
    notice = try plan.holdings.notice(person, occasion_id)
    if is_still_invited(plan, guests, person, occasion_id) { return none }
    Dropped { person, occasion_id, notice }
  })
}

// The occasions are in the order that they happen, and then come those that have been removed.
pub fn all_dropped(plan: Plan, guests: [Guest]) -> List<Dropped> {
  claim if has_no_repeats(guests) {
    every person: PersonId {
      every occasion_id: Int {
        result.any(it => it.person == person and it.occasion_id == occasion_id)
          == is_dropped(plan, guests, person, occasion_id)
      }
    }
  }

  (schedule, held) = (plan.schedule(), plan.holdings.occasion_ids())
  ids = held.keys().sorted_by(id => (schedule.find_where(it => it.id == id) else schedule.size, id))
  prove every id: Int { ids.has(id) == held.has(id) }
  flags = ids.flat_map(id => dropped_from(plan, guests, id))
  prove every id in ids {
    every flag in dropped_from(plan, guests, id) { flags.has(flag) }
  }

  flags
}

fn is_still_invited(plan: Plan, guests: [Guest], person: PersonId, occasion_id: Int) -> Bool {
  claim if has_no_repeats(guests) {
    result == any occasion in plan.occasions {
      occasion.id == occasion_id and is_on_list(guests, occasion, person)
    }
  }

  guest = guests.first_where(it => it.person.id == person) else return false
  plan.occasions.any(it => it.id == occasion_id and is_invited(guests, it, guest))
}

pub spec fn is_dropped(plan: Plan, guests: [Guest], person: PersonId, occasion_id: Int) -> Bool {
  plan.holdings.notice(person, occasion_id) is not none and every occasion in plan.occasions {
    occasion.id != occasion_id or not is_on_list(guests, occasion, person)
  }
}

pub fn mark_as_told(edit plan: Plan, person: PersonId, occasion_id: Int) {
  claim identical(plan, Plan { ..old plan, holdings: plan.holdings })
  claim every someone: PersonId {
    every id: Int {
      plan.holdings.notice(someone, id)
        == if someone == person and id == occasion_id {
          none
        } else {
          old plan.holdings.notice(someone, id)
        }
    }
  }

  var held = plan.holdings.held_by(person)
  held.retain((id, _) => id != occasion_id)
  plan.holdings.replace(person, held)
}
