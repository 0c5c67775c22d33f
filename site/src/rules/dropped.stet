// Finds the people who hold an invitation that no longer stands.
import ./guests { Guest }
import ./occasion { Notice }
import ./person { PersonId }
import ./plan { Plan }
import ./verdict { is_invited }

// The person or the occasion may have been removed. The notice is the one that's held.
pub data Dropped { person: PersonId, occasion_id: Int, notice: Notice }

pub fn dropped_from(plan: Plan, guests: [Guest], occasion_id: Int) -> List<Dropped> {
  var flags = List<Dropped>()
  for person, held in plan.holdings.notices {
    notice = held.get(occasion_id) else continue
    if not is_still_invited(plan, guests, person, occasion_id) {
      flags.push(Dropped { person, occasion_id, notice })
    }
  }

  flags.sorted_by(it => Int(it.person))
}

// The occasions are in the order that they happen, and then come those that have been removed.
pub fn all_dropped(plan: Plan, guests: [Guest]) -> List<Dropped> {
  schedule = plan.schedule()
  plan.holdings
    .occasion_ids()
    .keys()
    .sorted_by(id => (schedule.find_where(it => it.id == id) else schedule.size, id))
    .flat_map(id => dropped_from(plan, guests, id))
}

fn is_still_invited(plan: Plan, guests: [Guest], person: PersonId, occasion_id: Int) -> Bool {
  guest = guests.first_where(it => it.person.id == person) else return false
  plan.occasions.any(it => it.id == occasion_id and is_invited(guests, it, guest))
}

pub fn mark_as_told(edit plan: Plan, person: PersonId, occasion_id: Int) {
  var held = plan.holdings.held_by(person)
  held.retain((id, _) => id != occasion_id)
  plan.holdings.replace(person, held)
}
