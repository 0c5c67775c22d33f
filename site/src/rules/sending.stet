// Marks cards as sent, and compares what their people hold with what's true now.
import ./family { Family }
import ./guests { Guest, guests_of }
import ./holdings { Notices }
import ./invitation { Audience }
import ./occasion { Occasion }
import ./person { PersonId }
import ./plan { Plan }
import ./verdict { is_invited }

// A household's card is for all who live there, even someone who's now only on the tree.
pub fn people_of(family: Family, audience: Audience) -> List<PersonId> {
  family.people
    .filter(it => audience == :household(it.household) or audience == :individual(it.id))
    .map(it => it.id)
}

// Someone who's been removed, or is only on the tree, is invited to nothing.
pub fn notices_due(guests: [Guest], occasions: [Occasion], id: PersonId) -> Notices {
  guest = guests.first_where(it => it.person.id == id) else return Map()
  Map.of(occasions.filter(it => is_invited(guests, it, guest)), it => (it.id, it.notice))
}

pub fn mark_as_sent(edit plan: Plan, audiences: [Audience]) {
  guests = guests_of(plan.family)
  for id in audiences.flat_map(it => people_of(plan.family, it)) {
    plan.holdings.replace(id, notices_due(guests, plan.occasions, id))
  }
}

pub fn mark_as_not_sent(edit plan: Plan, audience: Audience) {
  for id in people_of(plan.family, audience) { plan.holdings.replace(id, Map()) }
}
