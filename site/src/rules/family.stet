// Everyone the couple knows, and how they're linked. The two who are marrying are the hosts.
import json { Json }
import unicode
import ./ancestry { ancestry_of }
import ./couples { Couples }
import ./groups { groups_of }
import ./person { Age, HouseholdId, Person, PersonId, max_parents }
import ./revision { revised, revised_list }

pub table Side | host: PersonId {
  first        | PersonId(0)
  second       | PersonId(1)
}

pub fn is_host(id: PersonId) -> Bool { id == Side.first.host or id == Side.second.host }

pub fn can_be_guest(someone: Person) -> Bool {
  claim result == (not someone.is_tree_only and every side: Side { someone.id != side.host })

  not is_host(someone.id) and not someone.is_tree_only
}

// What someone fills in about a person. The family keeps its groups as they're given, so those that
// were typed go through `spell_groups` first.
pub data Details {
  name: Text = "",
  known_as: Text = "",
  age: Age? = none,
  email: Text = "",
  parents: List<PersonId> = [],
  partner: PersonId? = none,
  lives_with: PersonId? = none,
  groups: List<Text> = [],
  is_tree_only: Bool = false,
}

// These details, with just the changes that were made in a form.
pub fn Details.with_changes(self, opened: Details, entered: Details) -> Details {
  Details {
    name: revised(@name, opened.name, entered.name),
    known_as: revised(@known_as, opened.known_as, entered.known_as),
    age: revised(@age, opened.age, entered.age),
    email: revised(@email, opened.email, entered.email),
    parents: revised_list(@parents, opened.parents, entered.parents),
    partner: revised(@partner, opened.partner, entered.partner),
    lives_with: revised(@lives_with, opened.lives_with, entered.lives_with),
    groups: revised_list(@groups, opened.groups, entered.groups),
    is_tree_only: revised(@is_tree_only, opened.is_tree_only, entered.is_tree_only),
  }
}

pub type Family { pub readonly people: List<Person>, couples: Couples, next_id: Int }
  // Nobody is listed twice.
  // allow(slow-guard): a wedding has a few hundred people at most.
  claim every later in 0..@people.size {
    every earlier in 0..later { @people[earlier].id != @people[later].id }
  }
  claim every someone in @people { Int(someone.id) < @next_id }
  // So a newcomer is never taken for someone who's been removed.
  claim every method { old @next_id <= @next_id }

pub Family is Json

pub fn Family.new(first_host: Str, second_host: Str) -> Family {
  // The two who are marrying get the ids that keep them off the guest list.
  claim result.people.size == 2
  claim result.people[0].id == Side.first.host and result.people[1].id == Side.second.host

  var family = Family { people: [], couples: Couples(), next_id: 0 }
  first = family.add(Details { name: first_host })
  second = family.add(Details { name: second_host, lives_with: first })
  family.couples.join(first, second)
  family
}

pub fn Family.find(self, id: PersonId) -> read Person? { @people.first_where(it => it.id == id) }

pub fn Family.short_name(self, id: PersonId) -> Text { @find(id)?.short_name() else "someone" }

// Another wedding uses the same ids, so a form knows its person by their name too.
pub fn Family.still_has(self, id: PersonId, name: Str) -> Bool { @find(id)?.name == name }

pub fn Family.is_guest(self, id: PersonId) -> Bool {
  @find(id) is some(found) and can_be_guest(found)
}

pub fn Family.partner_of(self, id: PersonId) -> PersonId? { @couples.partner_of(id) }

pub fn Family.parents_of(self, id: PersonId) -> List<PersonId> {
  claim every parent: PersonId { result.has(parent) == @is_parent(parent, id) }

  @find(id)?.parents else []
}

pub spec fn Family.is_parent(self, parent: PersonId, child: PersonId) -> Bool {
  any someone in @people { someone.id == child and someone.parents.has(parent) }
}

pub fn Family.children_of(self, id: PersonId) -> List<PersonId> {
  @people.filter(it => it.parents.has(id)).map(it => it.id)
}

// Nobody can be their own ancestor.
pub fn Family.can_be_parent(self, parent: PersonId, child: PersonId) -> Bool {
  @find(parent) is not none and not ancestry_of(self, parent).has(child)
}

pub fn Family.groups(self) -> List<Text> { groups_of(@people) }

pub fn Family.details(self, id: PersonId) -> Details? {
  found = try @find(id)
  Details {
    name: found.name,
    known_as: found.known_as,
    age: found.age,
    email: found.email,
    parents: found.parents,
    partner: @partner_of(id),
    lives_with: @people.first_where(it => it.household == found.household and it.id != id)?.id,
    groups: found.groups,
    is_tree_only: found.is_tree_only,
  }
}

// Everyone who was in the earlier family is as they were, though they may have gained groups, or a
// partner if they had none.
pub spec fn Family.keeps(self, earlier: Family) -> Bool {
  earlier.people.size <= @people.size and every at, was in earlier.people {
    @people[at] == Person { ..was, groups: @people[at].groups }
      and (every group in was.groups { @people[at].groups.has(group) })
      and every other in earlier.people {
        if earlier.partner_of(was.id) == other.id { @partner_of(was.id) == other.id }
      }
  }
}

// Since the earlier family, no pair has been made but the one that's named, and none has been
// parted unless one of those two was in it.
pub spec fn Family.changes_no_pair_but(
  self,
  earlier: Family,
  id: PersonId,
  partner: PersonId?,
) -> Bool {
  every one: PersonId {
    (was, now) = (earlier.partner_of(one), @partner_of(one))
    is_named = one == id or was == id or (partner is some(other) and (one == other or was == other))
    now == was
      or (is_named and now is none)
      or (one == id and now == partner)
      or (one == partner and now == id)
  }
}

spec fn Family.can_pair(self, id: PersonId) -> Bool {
  not is_host(id) and any someone in @people { someone.id == id }
}

// Everyone but this person is as they were, in the same household, and nobody has come or gone.
pub spec fn Family.changes_nobody_but(self, earlier: Family, id: PersonId) -> Bool {
  @people.size == earlier.people.size and every at, was in earlier.people {
    @people[at].id == was.id and (was.id == id or @people[at] == was)
  }
}

// This person shares a home with just those whom the housemate lived with in the earlier family.
pub spec fn Family.houses_with(self, earlier: Family, id: PersonId, lives_with: PersonId?) -> Bool {
  every edited in @people {
    edited.id != id or every other in earlier.people {
      other.id == id
        or (edited.household == other.household) == any housemate in earlier.people {
          housemate.id == lives_with and housemate.household == other.household
        }
    }
  }
}

// This person is gone, and the rest are as they were, except for having them as parent or partner.
pub spec fn Family.lacks_only(self, earlier: Family, id: PersonId) -> Bool {
  keeps_the_others = @people.size == earlier.people.size - 1
    and any gone in 0..earlier.people.size {
      earlier.people[gone].id == id and every at, now in @people {
        was = earlier.people[if at < gone { at } else { at + 1 }]
        now == Person { ..was, parents: was.parents.filter(parent => parent != id) }
      }
    }

  keeps_the_others and every one: PersonId {
    was = earlier.partner_of(one)
    @partner_of(one) == if one == id or was == id { none } else { was }
  }
}

pub fn Family.add(edit self, details: Details) -> ignorable PersonId {
  claim @people.size == old @people.size + 1
  claim Int(result) == old @next_id
  claim if details.partner is none { @keeps(old self) }
  claim every at, was in old @people { @people[at] == was and was.id != result }
  claim @changes_no_pair_but(old self, result, details.partner)
  claim @houses_with(old self, result, details.lives_with)
  claim @people.last() is some(added) and added.parents.all(it => details.parents.has(it))
  claim @people.last() is some(added)
    and added.name == unicode.trim(details.name)
    and (details.is_tree_only or not added.is_tree_only)
    and added.groups == details.groups

  id = PersonId(@next_id)
  household = @unused_household()
  @next_id += 1
  @people.push(Person { id, name: "", household })
  @update(id, details)
  id
}

// A link that can't be made is left out, such as one to a person whom another tab has removed.
pub fn Family.update(edit self, id: PersonId, details: Details) {
  claim @changes_nobody_but(old self, id) and @changes_no_pair_but(old self, id, details.partner)
  claim if details.partner == old @partner_of(id) { identical(@couples, old @couples) }
  claim if old @partner_of(Side.first.host) == Side.second.host {
    @partner_of(Side.first.host) == Side.second.host
  }

  // The pair that's asked for is made, or parted, unless a host would be in it.
  claim if (old self).can_pair(id) {
    match details.partner {
      none => @partner_of(id) is none
      some(other) => if other != id and (old self).can_pair(other) { @partner_of(id) == other }
    }
  }

  // They get the age that's given, and share a home with just those whom the housemate lived with.
  claim every edited in @people { edited.id != id or edited.age == details.age }
  claim @houses_with(old self, id, details.lives_with)
  claim every edited in @people {
    edited.id != id or edited.parents.all(it => details.parents.has(it))
  }

  at = @people.find_where(it => it.id == id) else return
  @people[at] = Person {
    id,
    name: unicode.trim(details.name),
    known_as: unicode.trim(details.known_as),
    age: details.age,
    email: unicode.trim(details.email),
    household: @household_of(details.lives_with) else @unused_household(),
    groups: details.groups,
    is_tree_only: details.is_tree_only and not is_host(id),
  }

  for parent in details.parents { @add_parent(parent, id) }
  @set_partner(id, details.partner)
}

pub fn Family.add_parent(edit self, parent: PersonId, child: PersonId) {
  claim identical(@couples, old @couples) and @changes_nobody_but(old self, child)
  claim every at, was in old @people {
    @people[at] == Person { ..was, parents: @people[at].parents }
  }

  at = @people.find_where(it => it.id == child) else return
  has_room = @people[at].parents.size < max_parents and not @people[at].parents.has(parent)
  if has_room and @can_be_parent(parent, child) { @people[at].parents.push(parent) }
}

// Only a guest can join a group.
pub fn Family.join_groups(edit self, id: PersonId, groups: [Text]) {
  claim @people.size == old @people.size and @keeps(old self)

  at = @people.find_where(it => it.id == id and can_be_guest(it)) else return
  joined = groups.filter(group => not @people[at].groups.has(group))
  @people[at].groups += joined
}

// Does nothing unless they're two guests, and neither has a partner.
pub fn Family.pair_if_single(edit self, one: PersonId, other: PersonId) {
  claim @people == old @people and @keeps(old self)

  are_free = [one, other].all(id => @is_guest(id) and @partner_of(id) is none)
  if one != other and are_free { @couples.join(one, other) }
}

pub fn Family.remove(edit self, id: PersonId) {
  claim if is_host(id) or old @find(id) is none {
    identical(self, old self)
  } else {
    @lacks_only(old self, id)
  }

  if is_host(id) { return }
  at = @people.find_where(it => it.id == id) else return
  _ = @people.remove(at)
  @couples.separate(id)
  @people = @people.map(it => Person { ..it, parents: it.parents.filter(parent => parent != id) })
}

// The hosts stay with each other, whatever is asked.
fn Family.set_partner(edit self, id: PersonId, partner: PersonId?) {
  if is_host(id) or partner == @partner_of(id) { return }
  if partner is some(other) and other != id and not is_host(other) and @find(other) is not none {
    @couples.join(id, other)
  } else {
    @couples.separate(id)
  }
}

pub fn Family.household_of(self, id: PersonId?) -> HouseholdId? { @find(try id)?.household }

pub fn Family.unused_household(self) -> HouseholdId {
  HouseholdId((@people.map(it => Int(it.household)).max() else 0) + 1)
}
