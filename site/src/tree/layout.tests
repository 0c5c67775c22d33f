import ../rules/family { Details, Side }
import ../rules/fixtures { id_of, small_family }
import ../rules/kinship { kin_of }

expect nearest_rising([1.0, 5.0, 3.0, 1.0, 4.0]) == [1.0, 3.0, 3.0, 3.0, 4.0]

test "generations are in rows, with partners side by side and friends left off" {
  family = small_family()
  tree = lay_out(family, Side.first.host)
  rows = List.filled_by(tree.rows, row => {
    tree.spots.values().filter(it => it.row == row).map(it => family.short_name(it.id)).join(" ")
  })

  expect rows == ["Gran", "Aunt Mum", "Pat Cal Dot Eve Ada Bo", "Kit"]
}

test "parents are over the middle of their children" {
  tree = lay_out(small_family(), Side.first.host)
  expect tree.branches.any(
    it => it.parents == [id_of("Cal"), id_of("Pat")] and it.children == [id_of("Kit")]
  )
  for branch in tree.branches {
    expect (tree.middle(branch.parents) - tree.middle(branch.children)).abs() < 0.02
  }
}

type FewIds = Int where 0 <= it <= 9
data Links { id: FewIds, parents: List<FewIds>, partner: FewIds? }

test "however tangled a family is, every relative is drawn and none overlap" (links: List<Links>) {
  var family = Family("Ada", "Bo")
  for _ in 2..=9 { family.add(Details {}) }
  for link in links {
    parents = link.parents.map(it => PersonId(it))
    family.update(PersonId(link.id), Details {
      parents,
      partner: link.partner.map(it => PersonId(it)),
    })
  }

  tree = lay_out(family, Side.first.host)
  for someone in family.people {
    if kin_of(family, someone.id).any(it => it.side == :first) { expect tree.spots.has(someone.id) }
  }

  for _, spot in tree.spots {
    expect 0.0 <= spot.x < tree.columns()
    expect tree.spots.count((_, it) => it.row == spot.row and (it.x - spot.x).abs() < 0.999) == 1
  }
}
