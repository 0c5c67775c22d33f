// Works out whom each pasted name means, and where the new people live. It changes nothing, so a
// form can do it at every keystroke.
import unicode
import ./family { Family, can_be_guest }
import ./person { HouseholdId, Person }

// A line that names no guest begins a home, which has no id until the paste is saved.
pub type Home = existing(HouseholdId) | begun_by(line: Int)

// Names with the same key mean the same person. A placeholder does so only within one home.
pub type Key = full_name(Text) | placeholder(Text, Home)

pub fn key_of(name: Str, home: Home) -> Key? {
  words = try folded(name)
  if words is "plus one" | "plus 1" | "+ 1" { :placeholder(words, home) } else { :full_name(words) }
}

// Returns none for a single word, which could be anyone.
fn folded(name: Str) -> Text? {
  // Names are saved trimmed, and trimming here lets the prover see that they keep their keys.
  words = unicode.words(unicode.trim(name))
  if words.size < 2 { none } else { unicode.name_key(words.join(" ")) }
}

// Someone who's in the family, or whom the paste adds.
pub data Entry { name: Text, home: Home, is_guest: Bool }

// A repeated name is that of someone whom this paste has already added.
pub type Meaning = newcomer | repeated | recognized | ambiguous

// `at` is the position in the entries of the person who's meant, or of the first who could be.
pub data Mention { meaning: Meaning, at: Int }

// The entries are the family's people and then the newcomers, in the order that the family will
// have them. Each line has a mention for each of its names.
pub data Paste { entries: List<Entry>, lines: List<List<Mention>> }

pub fn work_out(family: Family, households: [List<Text>]) -> Paste {
  claim lists(result.entries, family.people)
  claim has_new_keys_from(result.entries, family.people.size)

  var roll = Roll {}
  for done, someone in family.people {
    invariant roll.entries.size == done and lists(roll.entries, family.people[..done])

    home = Home.existing(someone.household)
    entry = Entry { name: someone.name, home, is_guest: can_be_guest(someone) }
    roll.enter(entry, key_of(someone.name, home))
  }

  var lines = List<List<Mention>>()
  for line, names in households {
    invariant lists(roll.entries, family.people)
      and has_new_keys_from(roll.entries, family.people.size)

    home = names.filter_map(it => roll.home_of(it)).first() else :begun_by(line)
    var mentions = List<Mention>()
    for name in names { mentions.push(roll.mention(name, home, family.people.size)) }

    lines.push(mentions)
  }

  Paste { entries: roll.entries, lines }
}

// The names that have this meaning, as the wedding spells them or will.
pub fn Paste.names_that_are(self, meaning: Meaning) -> Set<Text> {
  mentions = @lines.flat_map(line => line.filter(it => it.meaning == meaning))
  Set.of(mentions.map(it => @entries[it.at].name))
}

// The entries so far, and the positions of those who have each key.
type Roll { entries: List<Entry> = [], bearers: Map<Key, List<Int>> = Map() }
  claim every entry in @entries {
    if key_of(entry.name, entry.home) is some(key) {
      @bearers.get(key) is some(found) and not found.is_empty()
    }
  }

fn Roll.enter(edit self, take entry: Entry, key: Key?) {
  proved require key == key_of(entry.name, entry.home)

  if key is some(known) { @bearers.get_or_insert(known, []).push(@entries.size) }
  @entries.push(entry)
}

fn Roll.bearers_of(self, key: Key?) -> List<Int> { @bearers.get(key else return []) else [] }

// Only a guest's full name can decide a line's home.
fn Roll.home_of(self, name: Str) -> Home? {
  guest = try @bearers_of(:full_name(try folded(name))).first_where(at => @entries[at].is_guest)
  @entries[guest].home
}

// Enters a newcomer if the name means nobody yet.
fn Roll.mention(edit self, name: Str, home: Home, family_size: Int) -> Mention {
  key = key_of(name, home)
  match @bearers_of(key)[..] {
    [at, _, ..] if key is some(:full_name(_)) => Mention { meaning: :ambiguous, at }
    [at, ..] => Mention { meaning: if at < family_size { :recognized } else { :repeated }, at }
    [] => {
      @enter(Entry { name, home, is_guest: true }, key)
      Mention { meaning: :newcomer, at: @entries.size - 1 }
    }
  }
}

// The entries begin with these people.
spec fn lists(entries: [Entry], people: [Person]) -> Bool {
  people.size <= entries.size and every at, someone in people {
    entries[at].name == someone.name and entries[at].home == :existing(someone.household)
  }
}

// From `start` on, no entry has the key of an earlier one.
spec fn has_new_keys_from(entries: [Entry], start: Size) -> Bool {
  every added in start..entries.size {
    key = key_of(entries[added].name, entries[added].home)
    key is none
      or every other in 0..added { key_of(entries[other].name, entries[other].home) != key }
  }
}

test "just three names are placeholders, in any case and with any spaces" {
  home = Home.begun_by(1)
  expect key_of(each("Plus One", " PLUS \t1", "+  1"), home) is some(:placeholder(_, :begun_by(1)))
  expect key_of(each("Plus Two", "+ One", "A Plus One"), home) is some(:full_name(_))
  expect key_of(each("+1", "Plus-One"), home) is none
}
