// Reads a pasted list of friends. Each line is a household, and "&" joins the people in it.
import unicode
import ./family { Details, Family }
import ./person { Person, PersonId }

pub fn read_households(text: Str) -> List<List<Text>> {
  text.lines().map(names_in).filter(names => not names.is_empty())
}

fn names_in(line: Str) -> List<Text> {
  line.split('&').list().map(name => Text(unicode.trim(name))).filter(name => not name.is_empty())
}

// Names with the same key mean the same person. A single word could be anyone, so it has no key.
fn key_of(name: Str) -> Text? {
  words = unicode.words(name)
  if words.size < 2 { none } else { unicode.name_key(words.join(" ")) }
}

// The first two in each household come as a pair.
pub fn add_households(edit family: Family, households: [List<Text>], groups: [Text]) {
  // Nobody who's added has the full name of anyone else.
  claim every added in (old family.people.size)..family.people.size {
    every other in 0..added {
      not are_namesakes(family.people[other], family.people[added])
    }
  }

  for names in households {
    var previous: PersonId? = none
    for at, name in names {
      partner = if at == 1 { previous } else { none }
      previous = family.add(Details { name, partner, lives_with: previous, groups: copy groups })
    }
  }
}

spec fn are_namesakes(one: Person, other: Person) -> Bool {
  key_of(one.name) is not none and key_of(one.name) == key_of(other.name)
}

test "blank lines and stray ampersands add nobody" {
  expect read_households(" Ann & Bo \r\n\n & \nCy &").map(it => it.join("+")) == ["Ann+Bo", "Cy"]
}
