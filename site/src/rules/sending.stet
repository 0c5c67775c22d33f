// Marks cards as sent, and compares what their people hold with what's true now.
import ./family { Family }
import ./guests { Guest, guests_of }
import ./holdings { Notices }
import ./invitation { Audience, addressees_of }
import ./occasion { Notice, Occasion }
import ./person { PersonId }
import ./plan { Plan }
import ./verdict { is_invited }

pub table Status | label: Str {
  not_sent       | "Not sent"
  sent           | "Sent"
  changed        | "Changed"
}

// An altered occasion is one whose name, date, time or place has changed.
pub type Shift = gained | lost | altered

// The notice is the one that's due, or for a lost occasion, the one that's held.
pub data Difference { shift: Shift, person: PersonId, occasion_id: Int, notice: Notice }

// A household's card is for all who live there, even someone who's now only on the tree.
pub fn people_of(family: Family, audience: Audience) -> List<PersonId> {
  family.people
    .filter(it => audience == :household(it.household) or audience == :individual(it.id))
    .map(it => it.id)
}

// Someone who's been removed, or is only on the tree, is invited to nothing.
pub fn notices_due(guests: [Guest], occasions: [Occasion], id: PersonId) -> Notices {
  guest = guests.first_where(it => it.person.id == id) else return Map()
  Map.of(occasions.filter(it => is_invited(guests, it, guest)), it => (it.id, it.notice))
}

pub fn mark_as_sent(edit plan: Plan, audiences: [Audience]) {
  guests = guests_of(plan.family)
  for id in audiences.flat_map(it => people_of(plan.family, it)) {
    plan.holdings.replace(id, notices_due(guests, plan.occasions, id))
  }
}

pub fn mark_as_not_sent(edit plan: Plan, audience: Audience) {
  for id in people_of(plan.family, audience) { plan.holdings.replace(id, Map()) }
}

// Returns none if there's no card. The guests are passed in, since they're slow to work out.
pub fn status_of(plan: Plan, guests: [Guest], audience: Audience) -> Status? {
  if addressees_of(guests, plan.occasions, audience).is_empty() { return none }
  people = people_of(plan.family, audience)
  if people.all(id => plan.holdings.held_by(id).is_empty()) { return :not_sent }
  if differences_for(plan, guests, audience).is_empty() { :sent } else { :changed }
}

pub fn differences_for(plan: Plan, guests: [Guest], audience: Audience) -> List<Difference> {
  people_of(plan.family, audience)
    .flat_map(id => compare(id, plan.holdings.held_by(id), notices_due(guests, plan.occasions, id)))
}

fn compare(person: PersonId, held: Notices, due: Notices) -> List<Difference> {
  var found = List<Difference>()
  for occasion_id, notice in due {
    if held.get(occasion_id) == notice { continue }
    shift: Shift = if held.has(occasion_id) { :altered } else { :gained }
    found.push(Difference { shift, person, occasion_id, notice })
  }

  for occasion_id, notice in held {
    if not due.has(occasion_id) {
      found.push(Difference { shift: :lost, person, occasion_id, notice })
    }
  }

  found
}
