// Gathers the people who are drawn beside the trees: each group of friends, and then anyone else.
import ../rules/family { Family, Side }
import ../rules/person { Person }
import ./generations { Unit, generations_of }

pub data Cluster { title: Text, units: List<Unit> }

pub fn clusters_of(family: Family) -> List<Cluster> {
  var clusters = family.groups()
    .map(group => Cluster { title: group, units: units_where(family, it => it.groups.has(group)) })
  on_trees = Side.all.flat_map(side => generations_of(family, side.host)).flat_map(row => row)
  drawn = Set.of((on_trees + clusters.flat_map(it => it.units)).flat_map(unit => unit))
  others = units_where(family, it => not drawn.has(it.id))
  if not others.is_empty() {
    clusters.push(Cluster { title: "Everyone else", units: others })
  }

  clusters
}

fn units_where(family: Family, belongs: fn(Person) -> Bool) -> List<Unit> {
  var units = List<Unit>()
  for someone in family.people {
    if not belongs(someone) or units.any(unit => unit.has(someone.id)) { continue }
    var unit: Unit = [someone.id]
    if family.partner_of(someone.id) is some(partner) { unit.push(partner) }
    units.push(unit)
  }

  units
}
