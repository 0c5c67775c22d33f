// Works out how people are related to the hosts, from nothing but who their parents are.
import ./family { Family, Side }
import ./person { PersonId }

pub table Relation    | singular: Str         | plural: Str {
  parent              | "parent"              | "parents"
  sibling             | "sibling"             | "siblings"
  child               | "child"               | "children"
  grandparent         | "grandparent"         | "grandparents"
  grandchild          | "grandchild"          | "grandchildren"
  aunt_or_uncle       | "aunt or uncle"       | "aunts and uncles"
  niece_or_nephew     | "niece or nephew"     | "nieces and nephews"
  first_cousin        | "first cousin"        | "first cousins"
  cousins_child       | "cousin’s child"      | "cousins’ children"
  great_aunt_or_uncle | "great-aunt or uncle" | "great-aunts and uncles"
  parents_cousin      | "parent’s cousin"     | "parents’ cousins"
  second_cousin       | "second cousin"       | "second cousins"
  other               | "relative"            | "other relatives"
}

pub data Kin { side: Side, relation: Relation }

// The way from a host to a relative goes `up` to their nearest shared ancestor, and then `down`.
table relation_at(up: Int, down: Int) -> Relation {
  0 | 1 => :child
  0 | 2 => :grandchild
  1 | 0 => :parent
  1 | 1 => :sibling
  1 | 2 => :niece_or_nephew
  2 | 0 => :grandparent
  2 | 1 => :aunt_or_uncle
  2 | 2 => :first_cousin
  2 | 3 => :cousins_child
  3 | 1 => :great_aunt_or_uncle
  3 | 2 => :parents_cousin
  3 | 3 => :second_cousin
  _ | _ => :other
}

// Someone may be related to both hosts, as the couple's own child is.
pub fn kin_of(family: Family, id: PersonId) -> List<Kin> {
  Side.all.filter_map(side => Kin { side, relation: try relation_to(family, side.host, id) })
}

fn relation_to(family: Family, host: PersonId, id: PersonId) -> Relation? {
  hosts_ancestry = family.ancestry(host)
  var ways = List<(Int, Int)>()
  for ancestor, down in family.ancestry(id) {
    if hosts_ancestry.get(ancestor) is some(up) { ways.push((up, down)) }
  }

  (up, down) = try ways.min_by(way => way.0 + way.1)
  relation_at(up, down)
}
