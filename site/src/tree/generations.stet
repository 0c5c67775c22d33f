// Puts one host's family in rows. The host is in the middle, with one parent's relatives to the
// left and the other's to the right, so that lines seldom cross.
import ../rules/ancestry { ancestry_of }
import ../rules/family { Family }
import ../rules/person { PersonId }

// A couple or a single person, who are never drawn apart.
pub type Unit = List<PersonId>

type Direction = left | right

type Walk {
  ancestry: Map<PersonId, Int>,
  placed: Set<PersonId> = Set(),
  rows: Map<Int, List<Unit>> = Map(),
}

// The oldest generation comes first.
pub fn generations_of(family: Family, host: PersonId) -> List<List<Unit>> {
  var walk = Walk { ancestry: ancestry_of(family, host) }
  walk.descend(family, host, 0, :right)
  walk.climb(family, host, 0, none)
  walk.rows.keys().sorted().filter_map(generation => walk.rows.get(generation))
}

// Places someone's ancestors, and everyone who's descended from them.
fn Walk.climb(edit self, family: Family, id: PersonId, height: Int, toward: Direction?) {
  // An ancestor who can be reached in two ways is climbed to by the shorter, which also ends a
  // loop.
  parents = family.parents_of(id).filter(parent => @ancestry.get(parent) == height + 1)
  for at, parent in parents {
    @descend(family, parent, -height - 1, toward else outward(at))
  }

  for at, parent in parents { @climb(family, parent, height + 1, toward else outward(at)) }
}

fn outward(position: Int) -> Direction {
  if position == 0 { :left } else { :right }
}

// Places someone, their partner and their descendants at one end of their rows.
fn Walk.descend(edit self, family: Family, id: PersonId, generation: Int, toward: Direction) {
  if @placed.has(id) { return }
  var unit: Unit = [id]
  if family.partner_of(id) is some(partner) and not @placed.has(partner) {
    unit.insert(if toward == :left and not @ancestry.has(partner) { 0 } else { 1 }, partner)
  }

  for member in unit { _ = @placed.add(member) }
  var children = unit.flat_map(member => family.children_of(member))
  if toward == :left { children.reverse() }

  edit row = @rows.get_or_insert(generation, [])
  row.insert(if toward == :left { 0 } else { row.size }, unit)
  for child in children { @descend(family, child, generation + 1, toward) }
}
