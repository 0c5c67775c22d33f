import json { Json }
import unicode

pub const max_age = 120
pub const max_parents = 2

pub type PersonId = distinct Int
pub type HouseholdId = distinct Int
pub type Age = Int where 0 <= it <= max_age, "Give an age from 0 to 120."

pub data Person {
  key id: PersonId,
  name: Text,
  // This is empty if they go by the first word of their name.
  known_as: Text = "",
  // This is their age on the wedding day. Few people know every adult's, so it may be left out.
  age: Age? = none,
  // This is empty if they have none. It's as it was typed, and may not be an address.
  email: Text = "",
  parents: List<PersonId> = [],
  household: HouseholdId,
  groups: List<Text> = [],
  // A grandparent who has died still makes cousins of their grandchildren, but is never a guest.
  is_tree_only: Bool = false,
}

pub Person is Json

pub fn Person.short_name(self) -> Text {
  if @known_as.is_empty() { first_word(@name) } else { @known_as }
}

pub fn first_word(name: Str) -> Text { unicode.words(name).first() else "" }

// Someone whose age isn't known is taken to be old enough for anything.
pub fn Person.is_under(self, limit: Int) -> Bool { @age is some(age) and age < limit }

test "a name's first word ends at any kind of space" {
  expect first_word(" Ann{each(" ", "\t", "\u{a0}", "\u{3000}")}Lee") == "Ann"
  expect first_word(" ") == ""
}
