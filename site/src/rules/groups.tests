import ./clause { Clause }
import ./family { Details }
import ./forms { try_add_friends, try_edit_person }
import ./occasion { Notice }
import ./person { PersonId }
import ./plan { Plan }

test "a group has one spelling" {
  var plan = Plan("Ada", "Bo")
  plan.add_person(Details { name: "Cy", groups: ["Choir"] })
  di = plan.add_person(Details { name: "Di", groups: [" choir ", "CHOIR", " ", "Work", "work"] })
  expect plan.family.find(di)?.groups == ["Choir", "Work"]
  expect plan.family.groups() == ["Choir", "Work"]
}

test "a group is spelled as a clause has it, and either of two clauses' spellings is kept" {
  var plan = Plan("Ada", "Bo")
  clauses = ["Choir", "Work", "work"].map(name => Clause { circle: :group(name) })
  plan.add_occasion(Notice { name: "Tea" }, none, clauses)
  work = each("Work", "work")
  cy = plan.add_person(Details { name: "Cy", groups: [" CHOIR ", work, "Golf", " "] })
  expect plan.family.find(cy)?.groups == ["Choir", work, "Golf"]
}

test "a group's only member can respell it, and members' spelling comes before a clause's" {
  var plan = Plan("Ada", "Bo")
  cy = plan.add_person(Details { name: "Cy", groups: ["choir"] })
  opened = plan.family.details(cy) else panic("he was added")
  try_edit_person(edit plan, cy, opened, Details { ..opened, groups: ["Choir"] })
  expect plan.family.groups() == ["Choir"]
  expect spell_groups(["choir"], plan.family.people, ["CHOIR"]) == ["Choir"]
}

table Spelling | text: Str {
  blank        | ""
  other        | "other"
  shouted      | "OTHER"
  choir        | "Choir"
  quiet        | " choir"
}

type FewIds = Int where 2 <= it <= 4

type Step =
  | add(Spelling)
  | regroup(FewIds, Spelling)
  | paste(Spelling)
  | write_rules
  | empty_the_groups

fn take_step(edit plan: Plan, step: Step) {
  match step {
    :add(group) => plan.add_person(Details { groups: [group.text] })
    :regroup(id, group) => {
      opened = plan.family.details(PersonId(id)) else return
      try_edit_person(edit plan, PersonId(id), opened, Details { ..opened, groups: [group.text] })
    }
    :paste(group) => try_add_friends(edit plan, [["Guest"]], [group.text])
    :write_rules => {
      clauses = plan.family.groups().map(name => Clause { circle: :group(name) })
      plan.add_occasion(Notice { name: "Tea" }, none, clauses)
    }
    :empty_the_groups => for id in plan.family.people.map(it => it.id) { plan.remove_person(id) }
  }
}

test "however people get into a group, they and its rules spell it alike" (steps: List<Step>) {
  var plan = Plan("Ada", "Bo")
  for step in steps {
    take_step(edit plan, step)
    in_rules = plan.occasions
      .flat_map(it => it.clauses)
      .filter_map(it => if it.circle is :group(name) { copy name } else { none })
    spellings = Set.of(in_rules + plan.family.groups()).keys()
    expect Set.of(spellings.map(it => it.lower_ascii())).size == spellings.size
  }
}
