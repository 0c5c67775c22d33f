import ./person { Person }

// Few names are drawn, so that a paste often repeats one, or meets it in the family. Names that
// mean the same person have the same `meaning`, and a single word has none.
table Name  | spelling: Str       | meaning: Str? {
  host      | "ADA KING"          | "ada"
  ancestor  | "Dev Rao"           | "dev"
  widow     | "Kam Rao"           | "kam"
  cy        | "Cy Young"          | "cy"
  cy_spaced | "cy \t\u{a0}YOUNG"  | "cy"
  zoe       | "Zoë de Wit"        | "zoe"
  zoe_upper | "ZOE\u{308} DE WIT" | "zoe"
  di        | "Di Fox"            | "di"
  john      | "John"              | none
}

table Group | spelling: Str {
  choir     | "Choir"
  shouted   | " CHOIR"
  work      | "Work"
  blank     | " "
}

type FewIds = Int where 0 <= it <= 6
data Resident { name: Name, is_child: Bool, partner: FewIds?, lives_with: FewIds?, group: Group }
type Residents = List<Resident> where it.size <= 3
type Line = List<Name> where it.size <= 4
type Lines = List<Line> where it.size <= 4
type Groups = List<Group> where it.size <= 2
data Trial { residents: Residents, lines: Lines, groups: Groups }

fn Trial.before(self) -> Family {
  var family = Family("Ada King", "Bo Lund")
  dev = family.add(Details { name: "Dev Rao", is_tree_only: true })
  family.add(Details { name: "Kam Rao", partner: dev })
  for each in @residents {
    family.add(Details {
      name: each.name.spelling,
      age: if each.is_child { 9 } else { none },
      parents: if each.is_child { [dev] } else { [] },
      partner: each.partner.map(it => PersonId(it)),
      lives_with: each.lives_with.map(it => PersonId(it)),
      groups: [each.group.spelling],
    })
  }

  family
}

fn Trial.households(self) -> List<List<Text>> {
  read_households(@lines.map(line => line.map(it => it.spelling).join(" & ")).join("\n"))
}

fn Trial.after(self) -> Family {
  var family = @before()
  add_households(edit family, @households(), @groups.map(it => Text(it.spelling)))
  family
}

fn meaning_of(someone: Person) -> Str? {
  if someone.name == "Ada King" { return "ada" }
  Name.all.first_where(it => it.spelling == someone.name)?.meaning
}

fn bearers(people: [Person], name: Name) -> List<Person> {
  people.filter(it => name.meaning is not none and meaning_of(it) == name.meaning)
}

test "no paste makes a second person with a full name" (trial: Trial) {
  (before, after) = (trial.before(), trial.after())
  for name in Name.all {
    expect bearers(after.people, name).size <= max(1, bearers(before.people, name).size)
  }
}

test "no paste takes anything from someone who's there, or moves them" (trial: Trial) {
  (before, after) = (trial.before(), trial.after())
  for at, was in before.people {
    now = after.people[at]
    expect now == Person { ..was, groups: now.groups } and was.groups.all(it => now.groups.has(it))
    if before.partner_of(was.id) is some(partner) { expect after.partner_of(was.id) == partner }
  }
}
