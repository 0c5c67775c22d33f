// Works out who's invited as a person with a pencil would, from README.md alone. It reads the
// people, their partners and the clauses, and calls nothing else of the code that it checks.
import ./clause { Clause }
import ./family { Family }
import ./kinship { Relation }
import ./occasion { Occasion }
import ./person { Person, PersonId }

// Someone's parents are one generation above them, and their grandparents two.
fn above(family: Family, id: PersonId, generations: Int) -> List<PersonId> {
  var ids: List<PersonId> = [id]
  for _ in 0..generations {
    ids = family.people.filter(it => ids.has(it.id)).flat_map(it => it.parents)
  }

  ids
}

// The nearest come first. Nobody here has more than five generations above them.
pub fn relation_by_hand(family: Family, host: PersonId, id: PersonId) -> Relation? {
  hosts = List.filled_by(6, generations => above(family, host, generations))
  theirs = List.filled_by(6, generations => above(family, id, generations))
  if hosts[1].has(id) { return :parent }
  if theirs[1].has(host) { return :child }
  if hosts[2].has(id) { return :grandparent }
  if theirs[2].has(host) { return :grandchild }
  if share(hosts[1], theirs[1]) { return :sibling }
  if hosts[3].has(id) { return :other }
  if share(hosts[2], theirs[1]) { return :aunt_or_uncle }
  if share(hosts[1], theirs[2]) { return :niece_or_nephew }
  if share(hosts[2], theirs[2]) { return :first_cousin }
  if share(hosts[3], theirs[1]) { return :great_aunt_or_uncle }
  if share(hosts[2], theirs[3]) { return :cousins_child }
  if share(hosts[3], theirs[2]) { return :parents_cousin }
  if share(hosts[3], theirs[3]) { return :second_cousin }
  if share(hosts.flat_map(it => it), theirs.flat_map(it => it)) { :other } else { none }
}

pub fn share(some_ids: [PersonId], others: [PersonId]) -> Bool {
  some_ids.any(it => others.has(it))
}

pub fn guests_by_hand(family: Family) -> List<Person> {
  family.people[2..].filter(it => not it.is_tree_only)
}

fn is_right_age(clause: Clause, someone: Person) -> Bool {
  is_young = (someone.age else 1000) < clause.age_limit
  clause.ages == :all_ages or is_young == (clause.ages == :under)
}

fn is_named(family: Family, clause: Clause, someone: Person) -> Bool {
  hosts: List<Int> = match clause.side {
    none => [0, 1]
    some(:first) => [0]
    some(:second) => [1]
  }

  relations = hosts.filter_map(at => relation_by_hand(family, family.people[at].id, someone.id))
  is_right_age(clause, someone) and match clause.circle {
    :everyone => true
    :all_relatives => relations.size > 0
    :close_family => [Relation.parent, :grandparent, :sibling, :child].any(it => relations.has(it))
    :relatives(relation) => relations.has(relation)
    :all_friends => someone.groups.size > 0
    :group(name) => someone.groups.has(name)
  }
}

// Goes down the clauses twice, writing names in and crossing them out. The first time finds who's
// invited in their own right, and the second time those bring others.
pub fn invited_by_hand(family: Family, occasion: Occasion) -> List<Person> {
  everyone = guests_by_hand(family)
  var bringers = Set<PersonId>(), invited = Set<PersonId>()
  for _ in 0..2 {
    invited = Set()
    for clause in occasion.clauses {
      named = everyone.filter(it => is_named(family, clause, it))
      for someone in named { mark(edit invited, someone.id, clause.effect == :invite) }
      if clause.effect == :leave_out or clause.reach == :alone { continue }
      for bringer in named.filter(it => bringers.has(it.id)) {
        for other in everyone.filter(it => is_right_age(clause, it)) {
          is_housemate = clause.reach == :household and other.household == bringer.household
          if is_housemate or family.partner_of(bringer.id) == other.id { _ = invited.add(other.id) }
        }
      }
    }

    for bringer in everyone.filter(it => bringers.has(it.id)) {
      partner = family.partner_of(bringer.id) else continue
      if occasion.choices.get(bringer.id) == :invite_with_partner { _ = invited.add(partner) }
    }

    for id, choice in occasion.choices { mark(edit invited, id, choice != :exclude) }
    bringers = copy invited
  }

  everyone.filter(it => invited.has(it.id))
}

fn mark(edit list: Set<PersonId>, id: PersonId, is_on: Bool) {
  if is_on { _ = list.add(id) } else { _ = list.swap_remove(id) }
}
