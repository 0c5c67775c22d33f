// What's been filled in on a person's form. It becomes `Details` only when it's saved.
import ./family { Details, Family }
import ./head_count { adult_age }
import ./person { Age, Person, PersonId }

// The form's menus of people.
pub table Menu | label: Str {
  parent       | "Parent"
  other_parent | "Other parent"
  partner      | "Comes as a pair with"
  housemate    | "Lives with"
}

// Until a home is settled, it follows the age and the parents.
pub type Home = unsettled | settled(housemate: Person?)

// Each person is as they were when they were chosen. An id alone isn't enough, since another tab
// may open a wedding in which it's someone else's.
pub data Draft {
  name: Text = "",
  known_as: Text = "",
  age: Age? = none,
  email: Text = "",
  parent: Person? = none,
  other_parent: Person? = none,
  partner: Person? = none,
  home: Home = :unsettled,
  groups: List<Text> = [],
  is_tree_only: Bool = false,
}

// This is for someone who's already in the family, so their home is settled.
pub fn draft_of(family: Family, details: Details) -> Draft {
  Draft {
    name: details.name,
    known_as: details.known_as,
    age: details.age,
    email: details.email,
    parent: person_with(family, details.parents.get(0)),
    other_parent: person_with(family, details.parents.get(1)),
    partner: person_with(family, details.partner),
    home: :settled(person_with(family, details.lives_with)),
    groups: details.groups,
    is_tree_only: details.is_tree_only,
  }
}

pub fn person_with(family: Family, id: PersonId?) -> Person? { family.find(try id) }

pub fn Draft.details(self) -> Details {
  Details {
    name: @name,
    known_as: @known_as,
    age: @age,
    email: @email,
    parents: [@parent?.id, @other_parent?.id].filter_map(it => it),
    partner: @partner?.id,
    lives_with: @housemate()?.id,
    groups: @groups,
    is_tree_only: @is_tree_only,
  }
}

// Grown children are left to live apart, since a household shares one card.
pub fn Draft.housemate(self) -> Person? {
  if @home is :settled(housemate) { return housemate }
  is_child = @age is some(years) and years < adult_age
  if is_child { @parent else @other_parent } else { none }
}

pub fn Draft.chosen(self, menu: Menu) -> Person? {
  match menu {
    :parent => @parent
    :other_parent => @other_parent
    :partner => @partner
    :housemate => @housemate()
  }
}

pub fn Draft.choose(edit self, menu: Menu, take someone: Person?) {
  match menu {
    :parent => @parent = someone
    :other_parent => @other_parent = someone
    :partner => @partner = someone
    :housemate => @home = :settled(someone)
  }
}
