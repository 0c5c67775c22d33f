// Friend groups, and how they're spelled.
import unicode
import ./person { Person }

pub fn groups_of(people: [Person]) -> List<Text> {
  var groups = List<Text>()
  for group in people.flat_map(it => it.groups) {
    if not groups.has(group) { groups.push(group) }
  }

  groups
}

// Spells each group as it's already spelled, so that a rule about "Choir" finds someone who's put
// in "choir". Its members' spelling comes first, and then a clause's, since a clause's group may
// have no members left. Blanks and repeats are dropped.
pub fn spell_groups(typed: [Text], people: [Person], in_clauses: [Text]) -> List<Text> {
  claim result.is_empty() == are_all_blank(typed)

  var spellings = Map.of(groups_of(people), group => (unicode.name_key(group), group))
  var groups = List<Text>()
  for name in typed {
    if unicode.trim(name).is_empty() { continue }
    key = unicode.name_key(name)
    group = spellings.get(key) else Text(unicode.trim(spelled_as_in(in_clauses, name)))
    spellings[key] = group
    if not groups.has(group) { groups.push(group) }
  }

  groups
}

// An old wedding's clauses may spell a group in two ways, and either can be typed.
fn spelled_as_in(in_clauses: [Text], name: Str) -> Text {
  if in_clauses.has(name) { return name }
  in_clauses.first_where(it => unicode.name_key(it) == unicode.name_key(name)) else name
}

pub fn are_all_blank(groups: [Text]) -> Bool { groups.all(it => unicode.trim(it).is_empty()) }
