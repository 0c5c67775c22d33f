// Someone who's about to be added: what can be filled in ahead, and whom their form means.
import ./draft { Draft, Menu, person_with }
import ./family { Family }
import ./person { Person, max_parents }

pub type Role = parent | partner | sibling | child

// The newcomer is to have this role for the relative, who's as they were when the form opened.
pub data Origin { relative: Person, role: Role }

pub data Newcomer { origin: Origin? = none, draft: Draft = Draft {} }

// Returns none if this person can't be given such a relative.
pub fn new_relative_of(family: Family, relative: Person, role: Role) -> Newcomer? {
  Newcomer { origin: Origin { relative, role }, draft: try likely_draft(family, relative, role) }
}

fn likely_draft(family: Family, relative: Person, role: Role) -> Draft? {
  (parents, partner) = (family.parents_of(relative.id), family.partner_of(relative.id))
  match role {
    :parent => match parents[..] {
      [only] if family.partner_of(only) is none => living_as_a_pair_with(family.find(only))
      [] | [_] => Draft {}
      else => none
    }
    :partner => if partner is none { living_as_a_pair_with(relative) } else { none }
    :sibling => Draft {
      parent: family.find(try parents.first()),
      other_parent: person_with(family, parents.get(1)),
    }
    :child => Draft { parent: relative, other_parent: person_with(family, partner) }
  }
}

fn living_as_a_pair_with(take partner: Person?) -> Draft {
  Draft { partner, home: :settled(partner) }
}

// Returns none unless the newcomer is someone's new parent.
pub fn Newcomer.child(self) -> Person? {
  if @origin?.role == :parent { @origin?.relative } else { none }
}

// The menus whose person another tab has removed or renamed.
pub fn Newcomer.lost_menus(self, family: Family) -> List<Menu> {
  Menu.all.filter(menu => is_lost(@draft.chosen(menu), family))
}

pub fn Newcomer.is_outdated(self, family: Family) -> Bool {
  spec are_all_there = is_there(@origin?.relative, family)
    and is_there(@draft.parent, family)
    and is_there(@draft.other_parent, family)
    and is_there(@draft.partner, family)
    and is_there(@draft.housemate(), family)
  spec has_no_room = @child() is some(child) and family.parents_of(child.id).size >= 2
  claim result == (not are_all_there or has_no_room)

  is_lost(@origin?.relative, family)
    or not @lost_menus(family).is_empty()
    or (@child() is some(child) and family.parents_of(child.id).size >= max_parents)
}

fn is_lost(chosen: read Person?, family: Family) -> Bool {
  chosen is some(meant) and not family.still_has(meant.id, meant.name)
}

pub spec fn is_meant(chosen: Person?, someone: Person) -> Bool {
  chosen is some(meant) and meant.id == someone.id and meant.name == someone.name
}

spec fn is_there(chosen: Person?, family: Family) -> Bool {
  chosen is none or any someone in family.people { is_meant(chosen, someone) }
}
