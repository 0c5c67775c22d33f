// Reads a pasted list of friends. Each line is a household, and "&" joins the people in it.
import unicode
import ./clause { Clause }
import ./family { Details, Family, are_all_blank }
import ./guests { Guest }
import ./person { Person, PersonId }

// A friend is someone who's in a group, so new people go in this one if none is chosen.
pub const default_group = "Other"

pub fn read_households(text: Str) -> List<List<Text>> {
  text.lines().map(names_in).filter(names => not names.is_empty())
}

fn names_in(line: Str) -> List<Text> {
  line.split('&').list().map(name => Text(unicode.trim(name))).filter(name => not name.is_empty())
}

// Names with the same key mean the same person. A single word could be anyone, so it has no key.
fn key_of(name: Str) -> Text? {
  // Names are saved trimmed, and trimming here lets the prover see that they keep their keys.
  words = unicode.words(unicode.trim(name))
  if words.size < 2 { none } else { unicode.name_key(words.join(" ")) }
}

// Who has each key.
type Directory = Map<Text, List<PersonId>>

fn directory_of(family: Family) -> Directory {
  claim lists_all(result, family.people)

  var directory = Directory()
  for someone in family.people { enter(edit directory, someone.name, someone.id) }

  directory
}

fn enter(edit directory: Directory, name: Str, id: PersonId) {
  if key_of(name) is some(key) { directory.get_or_insert(key, []).push(id) }
}

fn people_called(directory: Directory, name: Str) -> List<PersonId> {
  key = key_of(name) else return []
  directory.get(key) else []
}

// What a paste would do. People are named as the wedding spells them.
pub data Preview {
  newcomers: Int = 0,
  recognized: Set<Text> = Set(),
  // These are newcomers whom the paste names more than once.
  repeated: Set<Text> = Set(),
  ambiguous: Set<Text> = Set(),
}

pub fn preview(family: Family, households: [List<Text>]) -> Preview {
  directory = directory_of(family)
  var found = Preview {}, new_names = Map<Text, Text>()
  for name in households.flat_map(names => names) {
    spellings = people_called(directory, name).filter_map(id => family.find(id)?.name)
    key = key_of(name)
    match spellings[..] {
      [only] => _ = found.recognized.add(only)
      [first, _, ..] => _ = found.ambiguous.add(first)
      [] if key is some(full) and new_names.get(full) is some(first) =>
        _ = found.repeated.add(first)
      [] => {
        found.newcomers += 1
        if key is some(full) { new_names[full] = name }
      }
    }
  }

  found
}

// Does nothing if a name could mean several people. With no groups, new people join `fallback`.
pub fn add_households(
  edit family: Family,
  households: [List<Text>],
  groups: [Text],
  fallback: Str = default_group,
) {
  require not unicode.trim(fallback).is_empty()

  // Nobody who's added has the full name of anyone else.
  claim has_no_namesakes_from(family.people, old family.people.size)

  // Nobody is moved or parted from a partner, or loses the id by which they may be excluded.
  claim family.keeps(old family)

  // A rule about "all friends" names everyone who's added.
  claim has_only_friends_from(family.people, old family.people.size)

  if not preview(family, households).ambiguous.is_empty() { return }
  var directory = directory_of(family)
  for names in households {
    invariant lists_all(directory, family.people) and family.keeps(old family)
    invariant has_no_namesakes_from(family.people, old family.people.size)

    add_household(edit family, edit directory, names, groups, fallback)
  }
}

fn add_household(
  edit family: Family,
  edit directory: Directory,
  names: [Text],
  groups: [Text],
  fallback: Str,
) {
  proved require lists_all(directory, family.people) and not unicode.trim(fallback).is_empty()
  claim lists_all(directory, family.people) and family.keeps(old family)
  claim has_no_namesakes_from(family.people, old family.people.size)
  claim has_only_friends_from(family.people, old family.people.size)

  first_groups: List<Text> = if are_all_blank(groups) { [fallback] } else { copy groups }
  var housemate: PersonId? =
    names.flat_map(name => people_called(directory, name)).first_where(id => family.is_guest(id))
  var members = List<PersonId>()
  for name in names {
    invariant lists_all(directory, family.people) and family.keeps(old family)
    invariant has_no_namesakes_from(family.people, old family.people.size)
    invariant has_only_friends_from(family.people, old family.people.size)

    if people_called(directory, name).first() is some(id) {
      family.join_groups(id, groups)
      members.push(id)
    } else {
      id = family.add(Details { name, lives_with: housemate, groups: copy first_groups })
      prove key_of(family.people[family.people.size - 1].name) == key_of(name)
      enter(edit directory, name, id)
      housemate = id
      members.push(id)
    }
  }

  if members is [one, other, ..] { family.pair_if_single(one, other) }
}

spec fn lists_all(directory: Directory, people: [Person]) -> Bool {
  every someone in people {
    if key_of(someone.name) is some(key) { directory.get(key) is some(ids) and not ids.is_empty() }
  }
}

spec fn has_no_namesakes_from(people: [Person], start: Size) -> Bool {
  every added in start..people.size {
    every other in 0..added { not are_namesakes(people[other], people[added]) }
  }
}

spec fn has_only_friends_from(people: [Person], start: Size) -> Bool {
  every added in start..people.size {
    not people[added].is_tree_only and (Clause { circle: :all_friends }).names(Guest {
      person: people[added],
      partner: none,
      kin: [],
    })
  }
}

spec fn are_namesakes(one: Person, other: Person) -> Bool {
  key_of(one.name) is not none and key_of(one.name) == key_of(other.name)
}

test "blank lines and stray ampersands add nobody" {
  expect read_households(" Ann & Bo \r\n\n & \nCy &").map(it => it.join("+")) == ["Ann+Bo", "Cy"]
}
