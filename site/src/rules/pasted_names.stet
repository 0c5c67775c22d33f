// Reads a pasted list of friends, and adds them. Each line is a household, and "&" joins the people
// in it. What the form says and what's saved both come from `work_out`.
import unicode
import ./clause { Clause }
import ./family { Details, Family }
import ./groups { are_all_blank, spell_groups }
import ./guests { Guest }
import ./paste { Entry, key_of, work_out }
import ./person { Person }

// A friend is someone who's in a group, so new people go in this one if none is chosen.
pub const default_group = "Other"

pub fn read_households(text: Str) -> List<List<Text>> {
  text.lines().map(names_in).filter(names => not names.is_empty())
}

fn names_in(line: Str) -> List<Text> {
  line.split('&').list().map(name => Text(unicode.trim(name))).filter(name => not name.is_empty())
}

// What a paste would do. People are named as the wedding spells them.
pub data Preview {
  newcomers: Int = 0,
  recognized: Set<Text> = Set(),
  // These are newcomers whom the paste names more than once.
  repeated: Set<Text> = Set(),
  ambiguous: Set<Text> = Set(),
}

pub fn preview(family: Family, households: [List<Text>]) -> Preview {
  found = work_out(family, households)
  Preview {
    newcomers: found.entries.size - family.people.size,
    recognized: found.names_that_are(:recognized),
    repeated: found.names_that_are(:repeated),
    ambiguous: found.names_that_are(:ambiguous),
  }
}

// Does nothing if a full name could mean several people. `in_clauses` has the groups that the
// wedding's clauses name, for their spelling.
pub fn add_households(
  edit family: Family,
  households: [List<Text>],
  groups: [Text],
  in_clauses: [Text],
) {
  // Nobody who's added has the full name of anyone else, or the placeholder of a housemate.
  claim has_no_namesakes_from(family.people, old family.people.size)

  // Nobody is moved or parted from a partner, or loses the id by which they may be excluded.
  claim family.keeps(old family)

  // A rule about "all friends" names everyone who's added.
  claim has_only_friends_from(family.people, old family.people.size)

  found = work_out(family, households)
  if not found.names_that_are(:ambiguous).is_empty() { return }
  first_groups: List<Text> = if are_all_blank(groups) { [default_group] } else { copy groups }
  for line in found.lines {
    invariant family.keeps(old family) and follows(family.people, found.entries)
    invariant has_only_friends_from(family.people, old family.people.size)

    for mention in line {
      invariant family.keeps(old family) and follows(family.people, found.entries)
      invariant has_only_friends_from(family.people, old family.people.size)

      if mention.meaning == :newcomer {
        add_next(edit family, found.entries, spell_groups(first_groups, family.people, in_clauses))
      } else {
        joined = spell_groups(groups, family.people, in_clauses)
        family.join_groups(family.people[mention.at].id, joined)
      }
    }

    if line is [one, other, ..] {
      family.pair_if_single(family.people[one.at].id, family.people[other.at].id)
    }
  }
}

// Adds the first of the entries who isn't in the family yet.
fn add_next(edit family: Family, entries: [Entry], groups: [Text]) {
  proved require follows(family.people, entries) and not groups.is_empty()
  claim follows(family.people, entries) and family.keeps(old family)
  claim has_only_friends_from(family.people, old family.people.size)

  next = entries[family.people.size]
  housemate = entries[..family.people.size].find_where(it => it.home == next.home)
  lives_with = housemate.map(at => family.people[at].id)
  family.add(Details { name: next.name, lives_with, groups })
}

// The people so far have their entries' names, and share a household only if those share a home.
spec fn follows(people: [Person], entries: [Entry]) -> Bool {
  people.size <= entries.size and every at, someone in people {
    unicode.trim(someone.name) == unicode.trim(entries[at].name) and every other in 0..people.size {
      people[other].household != someone.household or entries[other].home == entries[at].home
    }
  }
}

spec fn has_no_namesakes_from(people: [Person], start: Size) -> Bool {
  every added in start..people.size {
    every other in 0..added { not are_namesakes(people[other], people[added]) }
  }
}

spec fn has_only_friends_from(people: [Person], start: Size) -> Bool {
  every added in start..people.size {
    not people[added].is_tree_only and (Clause { circle: :all_friends }).names(Guest {
      person: people[added],
      partner: none,
      kin: [],
    })
  }
}

spec fn are_namesakes(one: Person, other: Person) -> Bool {
  key = key_of(one.name, :existing(one.household))
  key is not none and key == key_of(other.name, :existing(other.household))
}

test "blank lines and stray ampersands add nobody" {
  expect read_households(" Ann & Bo \r\n\n & \nCy &").map(it => it.join("+")) == ["Ann+Bo", "Cy"]
}
