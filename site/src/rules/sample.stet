// The wedding that a first visit shows. It has a split couple and some slighted siblings on
// purpose.
import time
import ./clause { Clause }
import ./family { Details, Family, Side }
import ./occasion { Notice }
import ./person { Age, PersonId }
import ./plan { Plan }

pub fn sample_plan() -> Plan {
  var plan = Plan { family: Family("Priya Rao", "Theo Marsh"), is_sample: true }
  add_priyas_family(edit plan.family)
  add_theos_family(edit plan.family)
  add_friends(edit plan.family)
  add_occasions(edit plan)
  plan
}

fn add_priyas_family(edit family: Family) {
  dev = family.add(Details { name: "Dev Rao", is_tree_only: true })
  kamala = family.add(Details { name: "Kamala Rao", age: 86, partner: dev })
  leela = family.add(Details { name: "Leela Nair", age: 83 })
  raj = family.add(Details { name: "Raj Rao", parents: [dev, kamala], lives_with: kamala })
  meena = family.add(Details { name: "Meena Rao", parents: [leela], partner: raj, lives_with: raj })
  for parent in [raj, meena] { family.add_parent(parent, Side.first.host) }

  arjuns = add_couple(edit family, "Arjun Rao", "Chloe Rao", parents: [raj, meena])
  add_children(edit family, arjuns, [("Zoe Rao", 7), ("Kai Rao", 3)])
  sunils = add_couple(edit family, "Sunil Rao", "Anita Rao", parents: [dev, kamala])
  nikhils = add_couple(edit family, "Nikhil Rao", "Jess Rao", parents: sunils)
  add_children(edit family, nikhils, [("Mila Rao", 4)])
  add_couple(edit family, "Tara Rao", "Rex Dalton", parents: sunils)
  ushas = add_couple(edit family, "Usha Cole", "Martin Cole", parents: [leela])
  add_children(edit family, ushas, [("Isha Cole", 15), ("Rohan Cole", 10)])
}

fn add_theos_family(edit family: Family) {
  grandparents = add_couple(edit family, "Walter Marsh", "June Marsh")
  parents = add_couple(edit family, "Peter Marsh", "Helen Marsh", parents: grandparents)
  for parent in parents { family.add_parent(parent, Side.second.host) }

  alices = add_couple(edit family, "Alice Marsh", "Sam Okoye", parents: parents)
  add_children(edit family, alices, [("Finn Okoye", 5)])
  add_children(edit family, parents, [("Ben Marsh", 19)])
  ruths = add_couple(edit family, "Ruth Doyle", "Colin Doyle", parents: grandparents)
  owens = add_couple(edit family, "Owen Doyle", "Marco Doyle", parents: ruths)
  add_children(edit family, owens, [("Lucas Doyle", 13), ("Poppy Doyle", 9)])
  family.add(Details { name: "Freya Doyle", parents: ruths, groups: ["Choir"] })
}

fn add_friends(edit family: Family) {
  add_couple(edit family, "Nora Kim", "Eli Stern", groups: ["University"])
  dan = family.add(Details { name: "Dan Okafor", groups: ["University", "Choir"] })
  family.add(Details { name: "Sofia Reyes", groups: ["University"], lives_with: dan })
  family.add(Details { name: "Wendy Adams", groups: ["Choir"] })
  add_couple(edit family, "Grace Liu", "Hugo Brandt", groups: ["Work"])
}

fn add_occasions(edit plan: Plan) {
  close_family = Clause { circle: :close_family, reach: :household }
  plan.add_occasion(in_june("Welcome dinner", 11, 19, "The Boathouse"), 20, [close_family])
  plan.add_occasion(in_june("Ceremony", 12, 14, "The Walled Garden"), 60, [
    Clause { circle: :all_relatives, reach: :household },
    Clause { circle: :all_friends },
  ])
  reception = plan.add_occasion(in_june("Reception", 12, 18, "The Orangery"), 36, [
    close_family,
    Clause { circle: :relatives(:aunt_or_uncle) },
    Clause { circle: :relatives(:first_cousin), reach: :household, ages: :at_least, age_limit: 12 },
    Clause { circle: :group("University") },
  ])
  plan.add_occasion(in_june("Farewell brunch", 13, 11, "Raj and Meena’s garden"), 20, [
    close_family,
    Clause { circle: :group("University") },
  ])

  rex = plan.family.people.first_where(it => it.name == "Rex Dalton")?.id else panic("he was added")
  plan.change_occasion(reception, it => it.choose(rex, :exclude))
}

fn in_june(name: Str, day: Int, hour: Int, place: Str) -> Notice {
  Notice { name, date: time.Date.of(2027, 6, day), starts: time.TimeOfDay.of(hour, 0, 0), place }
}

// The parents and the groups are those of the first of the two.
fn add_couple(
  edit family: Family,
  name: Str,
  partner: Str,
  parents: [PersonId] = [],
  groups: [Text] = [],
) -> ignorable List<PersonId> {
  id = family.add(Details { name, parents, groups })
  [id, family.add(Details { name: partner, partner: id, lives_with: id })]
}

fn add_children(edit family: Family, parents: [PersonId], children: [(Str, Age)]) {
  for (name, age) in children {
    family.add(Details { name, age, parents: copy parents, lives_with: parents.first() })
  }
}
