import ./clause { Clause }
import ./family { Details, Family, Side }
import ./occasion { Choice, Notice, Occasion }
import ./person { PersonId }

// Ada's first cousins are Cal, Dot and Eve. Cal lives with his partner Pat and their child Kit, and
// the other two with Aunt. Flo is a friend, whose partner Gus lives with Hal.
pub fn small_family() -> Family {
  var family = Family("Ada", "Bo")
  gran = family.add(Details { name: "Gran", is_tree_only: true })
  mum = family.add(Details { name: "Mum", parents: [gran] })
  family.add_parent(mum, Side.first.host)
  aunt = family.add(Details { name: "Aunt", parents: [gran] })
  cal = family.add(Details { name: "Cal", parents: [aunt] })
  family.add(Details { name: "Dot", age: 12, parents: [aunt], lives_with: aunt })
  family.add(Details { name: "Eve", age: 11, parents: [aunt], lives_with: aunt })
  pat = family.add(Details { name: "Pat", partner: cal, lives_with: cal })
  family.add(Details { name: "Kit", age: 3, parents: [cal, pat], lives_with: cal })
  flo = family.add(Details { name: "Flo", age: 18, groups: ["Choir"] })
  gus = family.add(Details { name: "Gus", partner: flo })
  family.add(Details { name: "Hal", lives_with: gus })
  family
}

pub fn id_of(name: Str) -> PersonId {
  small_family().people.first_where(it => it.name == name)?.id else panic("nobody has that name")
}

pub fn party(clauses: [Clause], choices: [(Str, Choice)] = []) -> Occasion {
  var occasion = Occasion { id: 1, notice: Notice { name: "Party" } }
  for clause in clauses { occasion.add_clause(clause) }
  for (name, choice) in choices { occasion.choose(id_of(name), choice) }

  occasion
}

pub const cousins = Clause { circle: :relatives(:first_cousin) }
