import ./guests { guests_of }

// Few names are drawn, so that a paste often repeats one, or meets it in the family. Names that
// mean the same person have the same `meaning`, and a single word has none.
table Name  | spelling: Str       | meaning: Str? {
  host      | "ADA KING"          | "ada"
  ancestor  | "Dev Rao"           | "dev"
  widow     | "Kam Rao"           | "kam"
  cy        | "Cy Young"          | "cy"
  cy_spaced | "cy \t\u{a0}YOUNG"  | "cy"
  zoe       | "Zoë de Wit"        | "zoe"
  zoe_upper | "ZOE\u{308} DE WIT" | "zoe"
  di        | "Di Fox"            | "di"
  john      | "John"              | none
}

table Group | spelling: Str {
  choir     | "Choir"
  shouted   | " CHOIR"
  work      | "Work"
  blank     | " "
}

type FewIds = Int where 0 <= it <= 6
data Resident { name: Name, is_child: Bool, partner: FewIds?, lives_with: FewIds?, group: Group }
type Residents = List<Resident> where it.size <= 3
type Line = List<Name> where it.size <= 4
type Lines = List<Line> where it.size <= 4
type Groups = List<Group> where it.size <= 2
data Trial { residents: Residents, lines: Lines, groups: Groups }

fn Trial.before(self) -> Family {
  var family = Family("Ada King", "Bo Lund")
  dev = family.add(Details { name: "Dev Rao", is_tree_only: true })
  family.add(Details { name: "Kam Rao", partner: dev })
  for each in @residents {
    family.add(Details {
      name: each.name.spelling,
      age: if each.is_child { 9 } else { none },
      parents: if each.is_child { [dev] } else { [] },
      partner: each.partner.map(it => PersonId(it)),
      lives_with: each.lives_with.map(it => PersonId(it)),
      groups: [each.group.spelling],
    })
  }

  family
}

fn Trial.households(self) -> List<List<Text>> {
  read_households(@lines.map(line => line.map(it => it.spelling).join(" & ")).join("\n"))
}

fn Trial.after(self) -> Family {
  var family = @before()
  add_households(edit family, @households(), @groups.map(it => Text(it.spelling)))
  family
}

fn meaning_of(spelling: Str) -> Str? {
  if spelling == "Ada King" { return "ada" }
  Name.all.first_where(it => it.spelling == spelling)?.meaning
}

fn bearers(people: [Person], name: Name) -> List<Person> {
  people.filter(it => name.meaning is not none and meaning_of(it.name) == name.meaning)
}

test "no paste makes a second person with a full name" (trial: Trial) {
  (before, after) = (trial.before(), trial.after())
  for name in Name.all {
    expect bearers(after.people, name).size <= max(1, bearers(before.people, name).size)
  }
}

test "no paste takes anything from someone who's there, or moves them" (trial: Trial) {
  (before, after) = (trial.before(), trial.after())
  for at, was in before.people {
    now = after.people[at]
    expect now == Person { ..was, groups: now.groups } and was.groups.all(it => now.groups.has(it))
    if before.partner_of(was.id) is some(partner) { expect after.partner_of(was.id) == partner }
  }
}

// A person as a list on paper would have them. `home` is the first person in their household.
data Row { name: Text, home: Int, partner: Int?, groups: List<Text>, is_guest: Bool }

fn rows_of(family: Family) -> List<Row> {
  family.people.map(it => Row {
    name: it.name,
    home: family.people.find_where(other => other.household == it.household) else panic("they are"),
    partner: family.partner_of(it.id).map(id => Int(id)),
    groups: it.groups.map(group => group.lower_ascii()),
    is_guest: Int(it.id) > 1 and not it.is_tree_only,
  })
}

fn row_called(rows: [Row], name: Name) -> Int? {
  rows.find_where(it => name.meaning is not none and meaning_of(it.name) == name.meaning)
}

// Follows README.md's rules for pasting, one at a time.
fn Trial.by_hand(self) -> List<Row> {
  before = @before()
  var rows = rows_of(before)
  if @lines.any(line => line.any(name => bearers(before.people, name).size > 1)) { return rows }
  chosen = @groups.filter(it => it != :blank).map(it => it.spelling.trim().lower_ascii())
  for line in @lines {
    first_guest =
      line.filter_map(name => row_called(rows, name)).first_where(at => rows[at].is_guest)
    home = first_guest.map(at => rows[at].home) else rows.size
    var members = List<Int>()
    for name in line {
      at = row_called(rows, name) else rows.size
      if at == rows.size {
        groups: List<Text> = if chosen.is_empty() { ["other"] } else { [] }
        rows.push(Row { name: name.spelling, home, partner: none, groups, is_guest: true })
      }

      for group in chosen {
        if rows[at].is_guest and not rows[at].groups.has(group) { rows[at].groups.push(group) }
      }

      members.push(at)
    }

    [one, other, ..] = members else continue
    if one != other and [one, other].all(at => rows[at].is_guest and rows[at].partner is none) {
      rows[one].partner = other
      rows[other].partner = one
    }
  }

  rows
}

test "any paste gives the same people, homes, pairs and groups as it does by hand" (trial: Trial) {
  expect rows_of(trial.after()) == trial.by_hand()
}

test "every line of three names is pasted as it is by hand" {
  cy = Resident { name: :cy, is_child: false, partner: none, lives_with: none, group: :work }
  for first in Name.all {
    for second in Name.all {
      for third in Name.all {
        trial = Trial { residents: [cy], lines: [[:di], [first, second, third]], groups: [:choir] }
        expect rows_of(trial.after()) == trial.by_hand()
      }
    }
  }
}

test "a preview says what the paste then does" (trial: Trial) {
  (before, after) = (trial.before(), trial.after())
  expected = preview(before, trial.households())
  pasted = trial.lines.flat_map(line => line)
  known = pasted.map(name => bearers(before.people, name))
  expect expected.recognized == Set.of(known.filter(it => it.size == 1).map(it => it[0].name))
  expect expected.ambiguous == Set.of(known.filter(it => it.size > 1).map(it => it[0].name))
  if not expected.ambiguous.is_empty() { return }

  added = after.people[before.people.size..]
  repeated = added.filter(it => pasted.sum(name => bearers([it], name).size) > 1)
  expect expected.newcomers == added.size
  expect expected.repeated == Set.of(repeated.map(it => it.name))
}

test "everyone whom a paste adds is among all friends" (trial: Trial) {
  (before, after) = (trial.before(), trial.after())
  all_friends = Clause { circle: :all_friends }
  friends = guests_of(after).filter(it => all_friends.names(it)).map(it => it.person)
  for added in after.people[before.people.size..] { expect friends.has(added) }
}
