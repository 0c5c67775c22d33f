import ./family { Details }

// Gives the first host a line of `up` ancestors, and returns the last of a line `down` from the
// top.
fn add_relative(edit family: Family, up: Int, down: Int) -> PersonId {
  var last = Side.first.host
  for _ in 0..up {
    parent = family.add(Details { name: "Ancestor" })
    family.add_parent(parent, last)
    last = parent
  }

  for _ in 0..down {
    last = family.add(Details { name: "Descendant", parents: [last] })
  }

  last
}

fn name_at(up: Int, down: Int) -> Text {
  var family = Family("Ada", "Bo")
  relative = add_relative(edit family, up, down)
  kin_of(family, relative).map(kin => "{kin.side.name}: {kin.relation.singular}").join(", ")
}

test "each relation has its usual name" {
  expect name_at(0, 1) == "first: child"
  expect name_at(0, 2) == "first: grandchild"
  expect name_at(1, 0) == "first: parent"
  expect name_at(1, 1) == "first: sibling"
  expect name_at(1, 2) == "first: niece or nephew"
  expect name_at(2, 0) == "first: grandparent"
  expect name_at(2, 1) == "first: aunt or uncle"
  expect name_at(2, 2) == "first: first cousin"
  expect name_at(2, 3) == "first: cousin’s child"
  expect name_at(3, 1) == "first: great-aunt or uncle"
  expect name_at(3, 2) == "first: parent’s cousin"
  expect name_at(3, 3) == "first: second cousin"
  expect name_at(4, 4) == "first: relative"
}

test "a half-sibling is a sibling, but their other parent is no relative" {
  var family = Family("Ada", "Bo")
  father = add_relative(edit family, 1, 0)
  stepmother = family.add(Details { name: "Cy", partner: father })
  half = family.add(Details { name: "Di", parents: [stepmother, father] })
  expect kin_of(family, half) == [Kin { side: :first, relation: :sibling }]
  expect kin_of(family, stepmother).is_empty()
}

test "the couple's child is on both sides" {
  var family = Family("Ada", "Bo")
  child = family.add(Details { name: "Cy", parents: [Side.first.host, Side.second.host] })
  expect kin_of(family, child).map(kin => kin.side) == [Side.first, :second]
}

test "someone who's related in two ways is the nearer, whichever parent comes first" {
  var family = Family("Ada", "Bo")
  niece = add_relative(edit family, 1, 2)
  father = family.parents_of(Side.first.host)[0]
  both = family.add(Details { name: "Cy", parents: each([niece, father], [father, niece]) })
  expect kin_of(family, both) == [Kin { side: :first, relation: :sibling }]
}
