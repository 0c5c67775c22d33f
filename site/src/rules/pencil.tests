// Works out who's invited as a person with a pencil would, from README.md alone. It reads the
// people, their partners and the clauses, and calls nothing else of the code that it checks.
import ./clause { Clause }
import ./family { Family }
import ./kinship { Relation }
import ./occasion { Occasion }
import ./person { Person, PersonId }

// Someone's parents are one generation above them, and their grandparents two.
fn above(family: Family, id: PersonId, generations: Int) -> List<PersonId> {
  var ids: List<PersonId> = [id]
  for _ in 0..generations {
    ids = family.people.filter(it => ids.has(it.id)).flat_map(it => it.parents)
  }

  ids
}

// The nearest come first. Nobody here has more than five generations above them.
pub fn relation_by_hand(family: Family, host: PersonId, id: PersonId) -> Relation? {
  hosts = List.filled_by(6, generations => above(family, host, generations))
  theirs = List.filled_by(6, generations => above(family, id, generations))
  if hosts[1].has(id) { return :parent }
  if theirs[1].has(host) { return :child }
  if hosts[2].has(id) { return :grandparent }
  if theirs[2].has(host) { return :grandchild }
  if share(hosts[1], theirs[1]) { return :sibling }
  if hosts[3].has(id) { return :other }
  if share(hosts[2], theirs[1]) { return :aunt_or_uncle }
  if share(hosts[1], theirs[2]) { return :niece_or_nephew }
  if share(hosts[2], theirs[2]) { return :first_cousin }
  if share(hosts[3], theirs[1]) { return :great_aunt_or_uncle }
  if share(hosts[2], theirs[3]) { return :cousins_child }
  if share(hosts[3], theirs[2]) { return :parents_cousin }
  if share(hosts[3], theirs[3]) { return :second_cousin }
  if share(hosts.flat_map(it => it), theirs.flat_map(it => it)) { :other } else { none }
}

pub fn share(some_ids: [PersonId], others: [PersonId]) -> Bool {
  some_ids.any(it => others.has(it))
}

pub fn guests_by_hand(family: Family) -> List<Person> {
  family.people[2..].filter(it => not it.is_tree_only)
}

fn is_right_age(clause: Clause, someone: Person) -> Bool {
  is_young = (someone.age else 1000) < clause.age_limit
  clause.ages == :all_ages or is_young == (clause.ages == :under)
}

fn is_named(family: Family, clause: Clause, someone: Person) -> Bool {
  hosts: List<Int> = match clause.side {
    none => [0, 1]
    some(:first) => [0]
    some(:second) => [1]
  }

  relations = hosts.filter_map(at => relation_by_hand(family, family.people[at].id, someone.id))
  is_right_age(clause, someone) and match clause.circle {
    :everyone => true
    :all_relatives => relations.size > 0
    :close_family => [Relation.parent, :grandparent, :sibling, :child].any(it => relations.has(it))
    :relatives(relation) => relations.has(relation)
    :all_friends => someone.groups.size > 0
    :group(name) => someone.groups.has(name)
  }
}

pub fn invited_by_hand(family: Family, occasion: Occasion) -> List<Person> {
  everyone = guests_by_hand(family)
  lines = write_out(family, occasion, everyone)
  everyone.filter(it => lines.any(line => line.0 == it.id))
}

// Each guest who isn't invited, and would be if those who are only on the tree were guests, with
// all who would then bring them.
pub fn stranded_by_hand(family: Family, occasion: Occasion) -> List<(Person, List<PersonId>)> {
  invited = invited_by_hand(family, occasion)
  lines = write_out(family, occasion, family.people[2..])
  guests_by_hand(family)
    .filter(it => not invited.has(it) and lines.any(line => line.0 == it.id))
    .map(it => (it, lines.filter(line => line.0 == it.id).map(line => line.1)))
}

// Goes down the clauses, writing each name beside that of whoever brought them, which may be their
// own. To leave someone out is to cross out every line so far that has their name.
fn write_out(family: Family, occasion: Occasion, everyone: [Person]) -> List<(PersonId, PersonId)> {
  var lines = List<(PersonId, PersonId)>()
  for clause in occasion.clauses {
    for named in everyone.filter(it => is_named(family, clause, it)) {
      if clause.effect == :leave_out {
        cross_out(edit lines, named.id)
        continue
      }

      lines.push((named.id, named.id))
      for other in everyone.filter(it => is_right_age(clause, it)) {
        is_partner = clause.reach != :alone and family.partner_of(named.id) == other.id
        is_housemate = clause.reach == :household and other.household == named.household
        if is_partner or is_housemate { lines.push((other.id, named.id)) }
      }
    }
  }

  for chosen in everyone {
    choice = occasion.choices.get(chosen.id) else continue
    lines.push((chosen.id, chosen.id))
    partner = family.partner_of(chosen.id) else continue
    if choice == :invite_with_partner { lines.push((partner, chosen.id)) }
  }

  for id, choice in occasion.choices {
    if choice == :exclude { cross_out(edit lines, id) }
  }

  lines
}

fn cross_out(edit lines: List<(PersonId, PersonId)>, id: PersonId) {
  lines.retain(line => line.0 != id and line.1 != id)
}
