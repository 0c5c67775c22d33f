import ./guests { guests_of }
import ./person { PersonId }

// Few names are drawn, so that a paste often repeats one, or meets it in the family. Names that
// mean the same person have the same `meaning`, and a single word has none.
table Name  | spelling: Str       | meaning: Str? {
  host      | "ADA KING"          | "ada"
  ancestor  | "Dev Rao"           | "dev"
  widow     | "Kam Rao"           | "kam"
  cy        | "Cy Young"          | "cy"
  cy_spaced | "cy \t\u{a0}YOUNG"  | "cy"
  zoe       | "Zoë de Wit"        | "zoe"
  zoe_upper | "ZOE\u{308} DE WIT" | "zoe"
  di        | "Di Fox"            | "di"
  john      | "John"              | none
  plus_one  | "Plus One"          | "plus one"
  plus_wide | "plus \u{a0}ONE"    | "plus one"
  plus_sign | "+ 1"               | "+ 1"
}

fn Name.stands_in(self) -> Bool { self is :plus_one | :plus_wide | :plus_sign }

table Group | spelling: Str {
  choir     | "Choir"
  shouted   | " CHOIR"
  work      | "Work"
  blank     | " "
}

type FewIds = Int where 0 <= it <= 6
data Resident { name: Name, is_child: Bool, partner: FewIds?, lives_with: FewIds?, group: Group }
type Residents = List<Resident> where it.size <= 3
type Line = List<Name> where it.size <= 4
type Lines = List<Line> where it.size <= 4
type Groups = List<Group> where it.size <= 2
data Trial { residents: Residents, lines: Lines, groups: Groups }

fn Trial.before(self) -> Family {
  var family = Family("Ada King", "Bo Lund")
  dev = family.add(Details { name: "Dev Rao", is_tree_only: true })
  family.add(Details { name: "Kam Rao", partner: dev })
  for each in @residents {
    family.add(Details {
      name: each.name.spelling,
      age: if each.is_child { 9 } else { none },
      parents: if each.is_child { [dev] } else { [] },
      partner: each.partner.map(it => PersonId(it)),
      lives_with: each.lives_with.map(it => PersonId(it)),
      groups: spell_groups([each.group.spelling], family.people, []),
    })
  }

  family
}

fn Trial.households(self) -> List<List<Text>> {
  read_households(@lines.map(line => line.map(it => it.spelling).join(" & ")).join("\n"))
}

fn Trial.after(self) -> Family { @pasted_into(@before()) }

fn Trial.pasted_into(self, take family: Family) -> Family {
  add_households(edit family, @households(), @groups.map(it => Text(it.spelling)), [])
  family
}

fn meaning_of(spelling: Str) -> Str? {
  if spelling == "Ada King" { return "ada" }
  Name.all.first_where(it => it.spelling == spelling)?.meaning
}

fn bearers(people: [Person], name: Name) -> List<Person> {
  people.filter(it => name.meaning is not none and meaning_of(it.name) == name.meaning)
}

test "no paste makes a second person with a full name, or in one home with a placeholder" (
  trial: Trial,
) {
  (before, after) = (trial.before(), trial.after())
  for added in after.people[before.people.size..] {
    for name in Name.all.filter(it => not bearers([added], it).is_empty()) {
      rivals = after.people.filter(it => not name.stands_in() or it.household == added.household)
      expect bearers(rivals, name) == [added]
    }
  }
}

// Each person's name and the names of their housemates, leaving out those with a placeholder.
fn named_homes(family: Family) -> List<(Text, List<Text>)> {
  named = family.people.filter(
    someone => not Name.all.any(it => it.stands_in() and it.spelling == someone.name)
  )
  named.map(one => (one.name, named.filter(it => it.household == one.household).map(it => it.name)))
}

// Drawn pastes seldom have a placeholder on two lines, or in a home that's already there.
fn pairs_of_lines() -> List<Trial> {
  kams = Resident { name: :plus_one, is_child: false, partner: none, lives_with: 3, group: :work }
  lines: List<Line> = Name.all.flat_map(it => [[it, :plus_one], [:plus_wide, it]])
  lines.flat_map(first => {
    lines.map(second => Trial { residents: [kams], lines: [first, second], groups: [:choir] })
  })
}

fn Trial.check_homes(self) {
  var plain = copy self
  for edit line in plain.lines { line.retain(it => not it.stands_in()) }
  expect named_homes(@after()) == named_homes(plain.after())
}

test "placeholders make no difference to who else is added, or who shares a card" (trial: Trial) {
  trial.check_homes()
}

fn Trial.check_second_paste(self) {
  guests: List<Name> = [:widow, :cy, :cy_spaced, :zoe, :zoe_upper, :di]
  var named = copy self
  for edit line in named.lines { line.retain(it => it != :john) }
  named.lines.retain(line => line.any(it => guests.has(it)))
  once = named.after()
  expect named.pasted_into(once).people.size == once.people.size
}

test "pasting guests' full names again, with any placeholders, adds nobody" (trial: Trial) {
  trial.check_second_paste()
}

test "no paste takes anything from someone who's there, or moves them" (trial: Trial) {
  (before, after) = (trial.before(), trial.after())
  for at, was in before.people {
    now = after.people[at]
    expect now == Person { ..was, groups: now.groups } and was.groups.all(it => now.groups.has(it))
    if before.partner_of(was.id) is some(partner) { expect after.partner_of(was.id) == partner }
  }
}

// A person as a list on paper would have them. `home` is the first person in their household.
data Row { name: Text, home: Int, partner: Int?, groups: List<Text>, is_guest: Bool }

fn rows_of(family: Family) -> List<Row> {
  family.people.map(it => Row {
    name: it.name,
    home: family.people.find_where(other => other.household == it.household) else panic("they are"),
    partner: family.partner_of(it.id).map(id => Int(id)),
    groups: it.groups.map(group => group.lower_ascii()),
    is_guest: Int(it.id) > 1 and not it.is_tree_only,
  })
}

// A placeholder is looked for only in the line's home, once that's known.
fn row_called(rows: [Row], name: Name, home: Int?) -> Int? {
  if name.meaning is none { return none }
  rows.find_where(
    it => meaning_of(it.name) == name.meaning and (not name.stands_in() or it.home == home)
  )
}

fn Trial.shared_names(self) -> List<Text> {
  people = @before().people
  names = @lines.flat_map(line => line).filter(it => not it.stands_in())
  names.map(it => bearers(people, it)).filter(it => it.size > 1).map(it => it[0].name)
}

// `mentions` has the row that each pasted name was taken for.
data Paper { rows: List<Row>, mentions: List<Int> = [] }

// Follows README.md's rules for pasting, one at a time.
fn Trial.by_hand(self) -> Paper {
  var rows = rows_of(@before()), mentions = List<Int>()
  if not @shared_names().is_empty() { return Paper { rows } }
  chosen = @groups.filter(it => it != :blank).map(it => it.spelling.trim().lower_ascii())
  for line in @lines {
    first_guest =
      line.filter_map(name => row_called(rows, name, none)).first_where(at => rows[at].is_guest)
    home = first_guest.map(at => rows[at].home) else rows.size
    var members = List<Int>()
    for name in line {
      at = row_called(rows, name, home) else rows.size
      if at == rows.size {
        groups: List<Text> = if chosen.is_empty() { ["other"] } else { [] }
        rows.push(Row { name: name.spelling, home, partner: none, groups, is_guest: true })
      }

      for group in chosen {
        if rows[at].is_guest and not rows[at].groups.has(group) { rows[at].groups.push(group) }
      }

      members.push(at)
    }

    mentions += members
    [one, other, ..] = members else continue
    if one != other and [one, other].all(at => rows[at].is_guest and rows[at].partner is none) {
      rows[one].partner = other
      rows[other].partner = one
    }
  }

  Paper { rows, mentions }
}

test "any paste gives the same people, homes, pairs and groups as it does by hand" (trial: Trial) {
  expect rows_of(trial.after()) == trial.by_hand().rows
}

test "every line of three names is pasted as it is by hand" {
  cy = Resident { name: :cy, is_child: false, partner: none, lives_with: none, group: :work }
  for first in Name.all {
    for second in Name.all {
      for third in Name.all {
        trial = Trial { residents: [cy], lines: [[:di], [first, second, third]], groups: [:choir] }
        expect rows_of(trial.after()) == trial.by_hand().rows
      }
    }
  }
}

fn Trial.check_preview(self) {
  (before, after) = (@before(), @after())
  expected = preview(before, @households())
  full_names = @lines.flat_map(line => line).filter(it => not it.stands_in())
  known = full_names.map(name => bearers(before.people, name))
  expect Set.of(
    expected.recognized.keys().filter(it => meaning_of(it) is not some("plus one" | "+ 1"))
  ) == Set.of(known.filter(it => it.size == 1).map(it => it[0].name))
  expect expected.ambiguous == Set.of(@shared_names())
  if not expected.ambiguous.is_empty() { return }

  (mentions, old_size) = (@by_hand().mentions, before.people.size)
  recognized = mentions.filter(at => at < old_size)
  repeated = mentions.filter(at => at >= old_size and mentions.count(it => it == at) > 1)
  expect expected.newcomers == after.people.size - old_size
  expect expected.recognized == Set.of(recognized.map(at => after.people[at].name))
  expect expected.repeated == Set.of(repeated.map(at => after.people[at].name))
}

test "a preview says what the paste then does" (trial: Trial) { trial.check_preview() }

test "every two lines of a name and a placeholder pass the same checks" {
  for trial in pairs_of_lines() {
    trial.check_homes()
    trial.check_second_paste()
    trial.check_preview()
    expect rows_of(trial.after()) == trial.by_hand().rows
  }
}

test "everyone whom a paste adds is among all friends" (trial: Trial) {
  (before, after) = (trial.before(), trial.after())
  all_friends = Clause { circle: :all_friends }
  friends = guests_of(after).filter(it => all_friends.names(it)).map(it => it.person)
  for added in after.people[before.people.size..] { expect friends.has(added) }
}
