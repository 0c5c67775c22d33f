// Reads a pasted list of friends. Each line is a household, and "&" joins the people in it.
import unicode
import ./family { Details, Family }
import ./person { PersonId }

pub fn read_households(text: Str) -> List<List<Text>> {
  text.lines().map(names_in).filter(names => not names.is_empty())
}

fn names_in(line: Str) -> List<Text> {
  line.split('&').list().map(name => Text(unicode.trim(name))).filter(name => not name.is_empty())
}

// The first two in each household come as a pair.
pub fn add_households(edit family: Family, households: [List<Text>], groups: [Text]) {
  for names in households {
    var previous: PersonId? = none
    for at, name in names {
      partner = if at == 1 { previous } else { none }
      previous = family.add(Details { name, partner, lives_with: previous, groups: copy groups })
    }
  }
}

test "blank lines and stray ampersands add nobody" {
  expect read_households(" Ann & Bo \r\n\n & \nCy &").map(it => it.join("+")) == ["Ann+Bo", "Cy"]
}
