// Says where each person goes in a family tree. Distances are in columns, and a person takes one.
import ../rules/family { Family }
import ../rules/person { PersonId }
import ./generations { Unit, generations_of }

const settling_rounds = 120

pub data Spot { key id: PersonId, x: F64, row: Int }

// Parents and the children that they share. Branches that would overlap get different lanes.
pub data Branch { parents: List<PersonId>, children: List<PersonId>, lane: Int = 0 }

pub data Tree { spots: Map<PersonId, Spot> = Map(), branches: List<Branch> = [], rows: Int }

pub fn lay_out(family: Family, host: PersonId) -> Tree {
  rows = generations_of(family, host)
  var tree = Tree { rows: rows.size }
  for row, units in rows {
    people = units.flat_map(unit => unit)
    for at, id in people {
      tree.spots[id] = Spot { id, x: F64(at) - F64(people.size) / 2.0, row }
    }
  }

  tree.find_branches(family)
  for _ in 0..settling_rounds {
    pulls = tree.pulls()
    for units in rows { tree.settle(units, pulls) }
  }

  left = tree.span(tree.spots.keys()).0
  for _, edit spot in tree.spots { spot.x -= left }
  tree.assign_lanes()
  tree
}

pub fn Tree.spot(self, id: PersonId) -> Spot {
  @spots.get(id) else panic("they aren't in this tree")
}

pub fn Tree.columns(self) -> F64 { @span(@spots.keys()).1 + 1.0 }

pub fn Tree.middle(self, people: [PersonId]) -> F64 {
  (left, right) = @span(people)
  (left + right) / 2.0
}

fn Tree.span(self, people: [PersonId]) -> (F64, F64) {
  var left = @spot(people[0]).x
  var right = left
  for id in people {
    (left, right) = (min(left, @spot(id).x), max(right, @spot(id).x))
  }

  (left, right)
}

fn Tree.find_branches(edit self, family: Family) {
  var children_of = Map<List<PersonId>, List<PersonId>>()
  for id, _ in @spots {
    parents = family.parents_of(id).filter(it => @spots.has(it)).sorted_by(it => Int(it))
    if not parents.is_empty() { children_of.get_or_insert(parents, []).push(id) }
  }

  @branches = children_of.map((parents, children) => Branch { parents, children })
}

// Parents and their children pull on each other, until the parents are over the middle.
fn Tree.pulls(self) -> Map<PersonId, F64> {
  var pulls = Map<PersonId, F64>()
  for branch in @branches {
    pull = (@middle(branch.children) - @middle(branch.parents)) / 3.0
    for id in branch.parents { pulls.get_or_insert(id, 0.0) += pull }
    for id in branch.children { pulls.get_or_insert(id, 0.0) -= pull }
  }

  pulls
}

// Moves a row's units toward where they're pulled, without letting them overlap or change places.
fn Tree.settle(edit self, units: [Unit], pulls: Map<PersonId, F64>) {
  // With the width of those before it taken off, no unit may start left of the one before.
  var wanted = List<F64>(), taken = 0
  for unit in units {
    pull = unit.sum(id => pulls.get(id) else 0.0) / F64(unit.size)
    wanted.push(@spot(unit[0]).x + pull.clamp(-1.0, 1.0) - F64(taken))
    taken += unit.size
  }

  taken = 0
  for at, start in nearest_rising(wanted) {
    for id in units[at] {
      @spots[id] = Spot { ..@spot(id), x: start + F64(taken) }
      taken += 1
    }
  }
}

// The closest list that never falls, found by averaging each run that does.
fn nearest_rising(values: [F64]) -> List<F64> {
  var runs = List<(F64, Size)>()
  for next in values {
    var mean = next, length: Size = 1
    while runs.last() is some((earlier, earlier_length)) and earlier > mean {
      mean = (earlier * F64(earlier_length) + mean * F64(length)) / F64(earlier_length + length)
      length += earlier_length
      _ = runs.pop()
    }

    runs.push((mean, length))
  }

  runs.flat_map(((mean, length)) => List.filled(length, mean))
}

fn Tree.assign_lanes(edit self) {
  for at in 0..@branches.size {
    used = @branches[..at].filter(it => @overlap(it, @branches[at])).map(it => it.lane)
    while used.has(@branches[at].lane) { @branches[at].lane += 1 }
  }
}

fn Tree.overlap(self, one: Branch, other: Branch) -> Bool {
  (left, right) = @span(one.parents + one.children)
  (other_left, other_right) = @span(other.parents + other.children)
  @spot(one.children[0]).row == @spot(other.children[0]).row
    and left <= other_right
    and other_left <= right
}
