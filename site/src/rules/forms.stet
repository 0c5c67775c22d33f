// Saves the forms. Each may be refused, most often because another tab has changed the wedding
// while it was open, and then it changes nothing.
import ./family { Details }
import ./groups { spell_groups }
import ./newcomer { Newcomer, is_meant }
import ./occasion { Capacity, Notice, Occasion }
import ./occasion_names { has_no_new_namesakes, is_name_taken }
import ./pasted_names { add_households }
import ./person { PersonId }
import ./plan { Plan }
import ./revision { revised }

// It's refused if another tab has changed whom the form means.
pub fn try_add_person(edit plan: Plan, newcomer: Newcomer) {
  claim identical(plan.holdings, old plan.holdings)
    and identical(plan.occasions, old plan.occasions)
  claim if newcomer.is_outdated(old plan.family) {
    identical(plan, old plan)
  } else {
    plan.family.people.size == old plan.family.people.size + 1
  }

  // They're given no parent, partner, home or child but one that was meant.
  spec draft = newcomer.draft
  spec earlier = old plan.family
  spec next = earlier.people.size
  claim if plan.family.people.get(next) is some(added) {
    every was in earlier.people {
      if added.parents.has(was.id) {
        is_meant(draft.parent, was) or is_meant(draft.other_parent, was)
      }
    }
  }

  claim if plan.family.people.get(next) is some(added) and earlier.partner_of(added.id) is none {
    every was in earlier.people {
      if plan.family.partner_of(added.id) == was.id { is_meant(draft.partner, was) }
    }
  }

  claim if plan.family.people.get(next) is some(added)
      and earlier.people.any(it => it.household == added.household) {
    any was in earlier.people {
      was.household == added.household and is_meant(draft.housemate(), was)
    }
  }

  claim every at, was in earlier.people {
    plan.family.people[at] == was or is_meant(newcomer.child(), was)
  }

  if newcomer.is_outdated(plan.family) { return }
  id = plan.add_person(newcomer.draft.details())
  if newcomer.child() is some(child) { plan.family.add_parent(id, child.id) }
}

// Saves what was changed in the form. It's refused if the person has been removed or renamed since.
pub fn try_edit_person(edit plan: Plan, id: PersonId, opened: Details, entered: Details) {
  claim identical(plan.holdings, old plan.holdings)
  claim identical(plan.occasions, old plan.occasions)
    and plan.family.changes_nobody_but(old plan.family, id)
  claim plan.family.changes_no_pair_but(old plan.family, id, entered.partner)

  // However old the form is, leaving its partner alone parts no pair.
  claim if entered.partner == opened.partner {
    every one: PersonId {
      plan.family.partner_of(one) == (old plan.family).partner_of(one)
    }
  }

  // And leaving its housemate alone moves nobody.
  claim if entered.lives_with == opened.lives_with {
    every one in 0..plan.family.people.size {
      every other in 0..plan.family.people.size {
        (plan.family.people[one].household == plan.family.people[other].household)
          == (old plan.family.people[one].household == old plan.family.people[other].household)
      }
    }
  }

  claim if entered.lives_with != opened.lives_with
      and (old plan.family).still_has(id, opened.name) {
    plan.family.houses_with(old plan.family, id, entered.lives_with)
  }

  if not plan.family.still_has(id, opened.name) { return }
  details =
    (plan.family.details(id) else panic("they're still there")).with_changes(opened, entered)

  // Their own spelling doesn't count, so a group's only member can correct it.
  others = plan.family.people.filter(it => it.id != id)
  groups = spell_groups(details.groups, others, plan.groups_in_clauses())
  plan.family.update(id, Details { ..details, groups })
}

// It's refused if a full name could mean several people.
pub fn try_add_friends(edit plan: Plan, households: [List<Text>], groups: [Text]) {
  claim identical(plan.holdings, old plan.holdings)
  claim identical(plan.occasions, old plan.occasions) and plan.family.keeps(old plan.family)

  in_clauses = plan.groups_in_clauses()
  add_households(edit plan.family, households, groups, in_clauses)
}

// The choices by name are copied with the clauses, or someone who's excluded would be let back in.
// It's refused if the name is taken, or if the chosen occasion has since been removed or renamed.
pub fn try_add_occasion(edit plan: Plan, chosen: Occasion?, notice: Notice, capacity: Capacity?) {
  spec is_free = every was in old plan.occasions { was.notice.name_key() != notice.name_key() }
  spec is_added = is_free and if chosen is some(meant) { (old plan).still_has(meant) }
  claim has_no_new_namesakes(plan, old plan)
  claim if is_added {
    plan.occasions.size == old plan.occasions.size + 1
  } else {
    identical(plan, old plan)
  }

  claim every at, was in old plan.occasions { identical(plan.occasions[at], was) }
  claim if is_added
      and old plan.occasions.first_where(it => it.id == chosen?.id) is some(original) {
    plan.occasions.last() is some(added) and identical(added.choices, original.choices)
  }

  // But nobody holds it.
  claim identical(plan.holdings, old plan.holdings)
  claim if is_added {
    plan.occasions.last() is some(added)
      and every someone: PersonId { plan.holdings.notice(someone, added.id) is none }
  }

  if is_name_taken(plan, none, notice) { return }
  if chosen is some(meant) and not plan.still_has(meant) { return }
  model = copy plan.occasions.first_where(it => it.id == chosen?.id)
  id = plan.add_occasion(notice, capacity, model?.clauses else [])
  plan.change_occasion(id, it => it.choices = model?.choices else Map())
}

// Saves what was changed in the form. It's refused if the occasion has been removed or renamed
// since, or if its new name is taken.
pub fn try_edit_occasion(edit plan: Plan, opened: Occasion, notice: Notice, capacity: Capacity?) {
  claim has_no_new_namesakes(plan, old plan)
  claim identical(plan.holdings, old plan.holdings)
  claim plan.occasions.size == old plan.occasions.size
  claim every at, was in old plan.occasions {
    identical(plan.occasions[at].clauses, was.clauses)
      and identical(plan.occasions[at].choices, was.choices)
  }

  if not plan.still_has(opened) or is_name_taken(plan, opened, notice) { return }
  plan.change_occasion(opened.id, it => {
    it.notice = it.notice.with_changes(opened.notice, notice)
    it.capacity = revised(it.capacity, opened.capacity, capacity)
  })
}
