// Works out how people are related to the hosts, from nothing but who their parents are.
import ./ancestry { ancestry_of, is_above }
import ./family { Family, Side }
import ./person { PersonId }

pub table Relation    | singular: Str         | plural: Str {
  parent              | "parent"              | "parents"
  sibling             | "sibling"             | "siblings"
  child               | "child"               | "children"
  grandparent         | "grandparent"         | "grandparents"
  grandchild          | "grandchild"          | "grandchildren"
  aunt_or_uncle       | "aunt or uncle"       | "aunts and uncles"
  niece_or_nephew     | "niece or nephew"     | "nieces and nephews"
  first_cousin        | "first cousin"        | "first cousins"
  cousins_child       | "cousin’s child"      | "cousins’ children"
  great_aunt_or_uncle | "great-aunt or uncle" | "great-aunts and uncles"
  parents_cousin      | "parent’s cousin"     | "parents’ cousins"
  second_cousin       | "second cousin"       | "second cousins"
  other               | "relative"            | "other relatives"
}

pub data Kin { side: Side, relation: Relation }

// The way from a host to a relative goes `up` to their nearest shared ancestor, and then `down`.
table relation_at(up: Int, down: Int) -> Relation {
  0 | 1 => :child
  0 | 2 => :grandchild
  1 | 0 => :parent
  1 | 1 => :sibling
  1 | 2 => :niece_or_nephew
  2 | 0 => :grandparent
  2 | 1 => :aunt_or_uncle
  2 | 2 => :first_cousin
  2 | 3 => :cousins_child
  3 | 1 => :great_aunt_or_uncle
  3 | 2 => :parents_cousin
  3 | 3 => :second_cousin
  _ | _ => :other
}

// Someone may be related to both hosts, as the couple's own child is.
pub fn kin_of(family: Family, id: PersonId) -> List<Kin> {
  claim every kin in result { is_related_as(family, kin.side.host, id, kin.relation) }
  claim every side: Side {
    result.count(kin => kin.side == side) == if are_related(family, side.host, id) { 1 } else { 0 }
  }

  Side.all.filter_map(side => Kin { side, relation: try relation_to(family, side.host, id) })
}

fn relation_to(family: Family, host: PersonId, id: PersonId) -> Relation? {
  claim (result is not none) == are_related(family, host, id)
  claim if result is some(relation) { is_related_as(family, host, id, relation) }

  hosts_ancestry = ancestry_of(family, host)
  var ways = List<(Int, Int)>()
  own_ancestry = ancestry_of(family, id)
  for ancestor, down in own_ancestry {
    // Each way is a real one, and each shared ancestor that's been seen has given theirs.
    invariant every way in ways { meet_at(family, host, id, way.0, way.1) }
    invariant every shared, below in own_ancestry {
      if not _rest.has(shared) and hosts_ancestry.get(shared) is some(above) {
        ways.has((above, below))
      }
    }

    if hosts_ancestry.get(ancestor) is some(up) { ways.push((up, down)) }
  }

  prove every up: Int {
    every down: Int {
      if meet_at(family, host, id, up, down) {
        any way in ways { way.0 <= up and way.1 <= down }
      }
    }
  }

  (up, down) = try ways.min_by(way => way.0 + way.1)
  prove meet_at(family, host, id, up, down) and relation_at(up, down).means(up, down)
  relation_at(up, down)
}

// The rest says what the relations mean, without the code above.

// Whether someone is both `up` generations above the host and `down` generations above `id`.
spec fn meet_at(family: Family, host: PersonId, id: PersonId, up: Int, down: Int) -> Bool {
  any shared: PersonId {
    is_above(family, shared, host, up) and is_above(family, shared, id, down)
  }
}

spec fn are_related(family: Family, host: PersonId, id: PersonId) -> Bool {
  any up: Int {
    any down: Int { meet_at(family, host, id, up, down) }
  }
}

// A brother shares the host's grandparents too, so only the shortest way between them counts.
spec fn is_related_as(family: Family, host: PersonId, id: PersonId, relation: Relation) -> Bool {
  any up: Int {
    any down: Int {
      meet_at(family, host, id, up, down) and relation.means(up, down) and every other_up: Int {
        every other_down: Int {
          if meet_at(family, host, id, other_up, other_down) { up + down <= other_up + other_down }
        }
      }
    }
  }
}

spec fn Relation.means(self, up: Int, down: Int) -> Bool {
  if self == :other {
    every named: Relation { named.way() != (up, down) }
  } else {
    @way() == (up, down)
  }
}

spec fn Relation.way(self) -> (Int, Int)? {
  match self {
    :parent => (1, 0)
    :grandparent => (2, 0)
    :child => (0, 1)
    :grandchild => (0, 2)
    :sibling => (1, 1)
    :first_cousin => (2, 2)
    :second_cousin => (3, 3)
    :aunt_or_uncle => (2, 1)
    :great_aunt_or_uncle => (3, 1)
    :niece_or_nephew => (1, 2)
    :cousins_child => (2, 3)
    :parents_cousin => (3, 2)
    :other => none
  }
}
