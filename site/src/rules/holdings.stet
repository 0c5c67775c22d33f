// What each person has been sent. It outlasts the people and the occasions that it's about.
import json { Json }
import ./occasion { Notice }
import ./person { Person, PersonId }

// Each notice is under its occasion's id.
pub type Notices = Map<Int, Notice>

pub data FormerName { full: Text, short: Text }

pub type Holdings {
  pub readonly notices: Map<PersonId, Notices> = Map(),
  // These are of people who've been removed, and still hold something.
  pub readonly former_names: Map<PersonId, FormerName> = Map(),
}

pub Holdings is Json

pub fn Holdings.new() -> Holdings { Holdings {} }

pub fn Holdings.held_by(self, id: PersonId) -> Notices { @notices.get(id) else Map() }

pub fn Holdings.notice(self, id: PersonId, occasion_id: Int) -> Notice? {
  claim result == @held_by(id).get(occasion_id)

  @notices.get(id)?.get(occasion_id)
}

// The occasions that anyone holds.
pub fn Holdings.occasion_ids(self) -> Set<Int> {
  claim every id: PersonId {
    every occasion_id: Int { @notice(id, occasion_id) is none or result.has(occasion_id) }
  }

  Set.of(@notices.values().flat_map(held => held.keys()))
}

pub fn Holdings.replace(edit self, id: PersonId, held: Notices) {
  claim every someone: PersonId {
    identical(@held_by(someone), if someone == id { held } else { old @held_by(someone) })
  }

  proof maps_go_by_entries()
  if held.is_empty() {
    _ = @notices.swap_remove(id)
    _ = @former_names.swap_remove(id)
  } else {
    @notices[id] = held
  }
}

// This is for someone who's about to be removed.
pub fn Holdings.keep_name(edit self, someone: Person) {
  claim identical(@notices, old @notices)

  if not @notices.has(someone.id) { return }
  @former_names[someone.id] = FormerName { full: someone.name, short: someone.short_name() }
}
