test "a new partner leaves the old one single" {
  var family = Family("Ada", "Bo")
  cy = family.add(Details { name: "Cy" })
  di = family.add(Details { name: "Di", partner: cy })
  ed = family.add(Details { name: "Ed", partner: cy })
  expect family.partner_of(cy) == ed and family.partner_of(di) is none
}

test "nobody can become their own ancestor" {
  var family = Family("Ada", "Bo")
  gran = family.add(Details { name: "Gran" })
  dad = family.add(Details { name: "Dad", parents: [gran] })
  kid = family.add(Details { name: "Kid", parents: [dad] })
  family.update(gran, Details { name: "Gran", parents: [kid, gran] })
  expect family.parents_of(gran).is_empty()
}

test "moving out leaves the rest of a household together" {
  var family = Family("Ada", "Bo")
  cy = family.add(Details { name: "Cy" })
  di = family.add(Details { name: "Di", lives_with: cy })
  ed = family.add(Details { name: "Ed", lives_with: cy })
  family.update(cy, Details { name: "Cy" })
  expect family.details(cy)?.lives_with is none
  expect family.details(di)?.lives_with == ed
}

// Few ids are drawn, so that steps often name the same people, and sometimes nobody.
type FewIds = Int where 0 <= it <= 6
data Relatives { parents: List<FewIds>, partner: FewIds? }
type Step = add(Relatives) | update(FewIds, Relatives) | remove(FewIds)

fn Relatives.details(self) -> Details {
  Details { parents: @parents.map(it => PersonId(it)), partner: @partner.map(it => PersonId(it)) }
}

test "no edits part the hosts, make a loop or leave a link to nobody" (steps: List<Step>) {
  var family = Family("Ada", "Bo")
  for step in steps {
    match step {
      :add(relatives) => family.add(relatives.details())
      :update(id, relatives) => family.update(PersonId(id), relatives.details())
      :remove(id) => family.remove(PersonId(id))
    }
  }

  expect family.partner_of(Side.first.host) == Side.second.host
  for someone in family.people {
    expect someone.parents.size <= 2
    expect someone.parents.all(parent => family.can_be_parent(parent, someone.id))
    if family.partner_of(someone.id) is some(partner) { expect family.find(partner) is not none }
  }
}
