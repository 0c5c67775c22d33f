// Reads a pasted list of friends. Each line is a household, and "&" joins the people in it.
import unicode
import ./clause { Clause }
import ./family { Details, Family, are_all_blank }
import ./guests { Guest }
import ./person { HouseholdId, Person, PersonId }

// A friend is someone who's in a group, so new people go in this one if none is chosen.
pub const default_group = "Other"

pub fn read_households(text: Str) -> List<List<Text>> {
  text.lines().map(names_in).filter(names => not names.is_empty())
}

fn names_in(line: Str) -> List<Text> {
  line.split('&').list().map(name => Text(unicode.trim(name))).filter(name => not name.is_empty())
}

// Names with the same key mean the same person. A placeholder does so only within one household, so
// its key has that too, and it means nobody until the household is known.
data Key { name: Text, home: HouseholdId? }

// A single word could be anyone, so it has no key.
fn key_of(name: Str, home: HouseholdId?) -> Key? {
  // Names are saved trimmed, and trimming here lets the prover see that they keep their keys.
  words = unicode.words(unicode.trim(name))
  if words.size < 2 { return none }
  folded = unicode.name_key(words.join(" "))
  is_placeholder = folded is "plus one" | "plus 1" | "+ 1"
  Key { name: folded, home: if is_placeholder { home } else { none } }
}

// Who has each key.
type Directory = Map<Key, List<PersonId>>

fn directory_of(family: Family) -> Directory {
  claim lists_all(result, family.people)

  var directory = Directory()
  for someone in family.people { enter(edit directory, someone) }

  directory
}

fn enter(edit directory: Directory, someone: Person) {
  key = key_of(someone.name, someone.household) else return
  directory.get_or_insert(key, []).push(someone.id)
}

fn people_called(directory: Directory, name: Str, home: HouseholdId?) -> List<PersonId> {
  key = key_of(name, home) else return []
  directory.get(key) else []
}

// Only a guest's full name can decide a line's household.
fn guest_called(family: Family, directory: Directory, name: Str) -> PersonId? {
  people_called(directory, name, none).first_where(id => family.is_guest(id))
}

// What a paste would do. People are named as the wedding spells them.
pub data Preview {
  newcomers: Int = 0,
  recognized: Set<Text> = Set(),
  // These are newcomers whom the paste names more than once.
  repeated: Set<Text> = Set(),
  ambiguous: Set<Text> = Set(),
}

pub fn preview(family: Family, households: [List<Text>]) -> Preview {
  directory = directory_of(family)
  first_new_home = Int(family.unused_household())
  var found = Preview {}, added = Map<Key, (Text, HouseholdId)>()
  for line, names in households {
    homes = names.filter_map(name => {
      if family.household_of(guest_called(family, directory, name)) is some(known) { return known }
      added.get(try key_of(name, none))?.1
    })

    home = homes.first() else HouseholdId(first_new_home + line)
    for name in names {
      spellings = people_called(directory, name, home).filter_map(id => family.find(id)?.name)
      key = key_of(name, home)
      match spellings[..] {
        [first, _, ..] if key?.home is none => _ = found.ambiguous.add(first)
        [first, ..] => _ = found.recognized.add(first)
        [] if key is some(full) and added.get(full) is some((first, _)) =>
          _ = found.repeated.add(first)
        [] => {
          found.newcomers += 1
          if key is some(full) { added[full] = (name, home) }
        }
      }
    }
  }

  found
}

// Does nothing if a full name could mean several people. With no groups, new people join
// `fallback`.
pub fn add_households(
  edit family: Family,
  households: [List<Text>],
  groups: [Text],
  fallback: Str = default_group,
) {
  require not unicode.trim(fallback).is_empty()

  // Nobody who's added has the full name of anyone else, or the placeholder of a housemate.
  claim has_no_namesakes_from(family.people, old family.people.size)

  // Nobody is moved or parted from a partner, or loses the id by which they may be excluded.
  claim family.keeps(old family)

  // A rule about "all friends" names everyone who's added.
  claim has_only_friends_from(family.people, old family.people.size)

  if not preview(family, households).ambiguous.is_empty() { return }
  var directory = directory_of(family)
  for names in households {
    add_household(edit family, edit directory, names, groups, fallback)
  }
}

fn add_household(
  edit family: Family,
  edit directory: Directory,
  names: [Text],
  groups: [Text],
  fallback: Str,
) {
  proved require lists_all(directory, family.people) and not unicode.trim(fallback).is_empty()
  claim lists_all(directory, family.people) and family.keeps(old family)
  claim has_no_namesakes_from(family.people, old family.people.size)
  claim has_only_friends_from(family.people, old family.people.size)

  first_groups: List<Text> = if are_all_blank(groups) { [fallback] } else { copy groups }
  var housemate: PersonId? = names.filter_map(it => guest_called(family, directory, it)).first()
  var members = List<PersonId>()
  for name in names {
    invariant lists_all(directory, family.people) and family.keeps(old family)
    invariant has_no_namesakes_from(family.people, old family.people.size)
    invariant has_only_friends_from(family.people, old family.people.size)

    if people_called(directory, name, family.household_of(housemate)).first() is some(id) {
      family.join_groups(id, groups)
      members.push(id)
    } else {
      id = family.add(Details { name, lives_with: housemate, groups: copy first_groups })
      added = family.people[family.people.size - 1]
      prove key_of(added.name, added.household) == key_of(name, added.household)
      enter(edit directory, added)
      housemate = id
      members.push(id)
    }
  }

  if members is [one, other, ..] { family.pair_if_single(one, other) }
}

spec fn lists_all(directory: Directory, people: [Person]) -> Bool {
  every someone in people {
    if key_of(someone.name, someone.household) is some(key) {
      directory.get(key) is some(ids) and not ids.is_empty()
    }
  }
}

spec fn has_no_namesakes_from(people: [Person], start: Size) -> Bool {
  every added in start..people.size {
    every other in 0..added { not are_namesakes(people[other], people[added]) }
  }
}

spec fn has_only_friends_from(people: [Person], start: Size) -> Bool {
  every added in start..people.size {
    not people[added].is_tree_only and (Clause { circle: :all_friends }).names(Guest {
      person: people[added],
      partner: none,
      kin: [],
    })
  }
}

spec fn are_namesakes(one: Person, other: Person) -> Bool {
  key = key_of(one.name, one.household)
  key is not none and key == key_of(other.name, other.household)
}

test "blank lines and stray ampersands add nobody" {
  expect read_households(" Ann & Bo \r\n\n & \nCy &").map(it => it.join("+")) == ["Ann+Bo", "Cy"]
}

test "just three names are placeholders, in any case and with any spaces" {
  home = HouseholdId(1)
  expect key_of(each("Plus One", " PLUS \t1", "+  1"), home)?.home == home
  expect key_of(each("+1", "Plus Two", "+ One", "Plus-One", "A Plus One"), home)?.home is none
}
