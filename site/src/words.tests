import ./rules/family { Details }
import ./rules/guests { guests_of }
import ./rules/person { PersonId }

type FewIds = Int where 0 <= it <= 6
data Entry { is_john: Bool, is_tree_only: Bool, partner: FewIds?, lives_with: FewIds? }

test "no two people have the same label, and each label starts with its name" (
  entries: List<Entry>,
) {
  var family = Family("John", "Bo")
  for entry in entries {
    family.add(Details {
      name: if entry.is_john { "John" } else { "Mary" },
      is_tree_only: entry.is_tree_only,
      partner: entry.partner.map(it => PersonId(it)),
      lives_with: entry.lives_with.map(it => PersonId(it)),
    })
  }

  labels = distinct_names(family, guests_of(family), family.people)
  expect Set.of(labels).size == family.people.size and labels[1] == "Bo"
  for at, someone in family.people { expect labels[at].starts_with(someone.name) }
}
