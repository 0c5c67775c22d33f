// Finds the people who'd see their partner or a sibling invited, and not be invited themselves, and
// those who may have been missed.
import ./family { Family, Side }
import ./guests { Guest }
import ./occasion { Occasion }
import ./person { PersonId }
import ./verdict { companions_suffice, decide, follows_the_rules, is_invited, would_bring }

pub type Tie = couple | siblings

pub data Flag { tie: Tie, left_out: PersonId, invited: List<PersonId> }

// A guest who isn't invited, but would come with the companion, who's only on the tree.
pub data Stranded { left_out: PersonId, companion: PersonId }

// Few aunts expect to go wherever the bride's mother does, so such a flag matters less.
pub fn Flag.only_favors_a_parent(self, family: Family) -> Bool {
  hosts_parents = Side.all.flat_map(side => family.parents_of(side.host))
  @tie == :siblings and @invited.all(id => hosts_parents.has(id))
}

pub fn flags_for(guests: [Guest], occasion: Occasion, tie: Tie) -> List<Flag> {
  // No difference goes unflagged, whatever caused it.
  claim every guest in guests {
    every other in guests {
      if is_slighted(guests, occasion, tie, guest, other) {
        any flag in result {
          flag.left_out == guest.person.id and flag.invited.has(other.person.id)
        }
      }
    }
  }

  // And no flag is a false alarm.
  claim every flag in result {
    flag.tie == tie and not flag.invited.is_empty() and every id in flag.invited {
      any guest in guests {
        guest.person.id == flag.left_out and any other in guests {
          other.person.id == id and is_slighted(guests, occasion, tie, guest, other)
        }
      }
    }
  }

  var flags = List<Flag>()
  for guest in guests {
    invited = invited_ahead_of(guests, occasion, tie, guest)
    if not invited.is_empty() { flags.push(Flag { tie, left_out: guest.person.id, invited }) }
  }

  flags
}

fn invited_ahead_of(guests: [Guest], occasion: Occasion, tie: Tie, guest: Guest) -> List<PersonId> {
  claim every other in guests {
    if is_slighted(guests, occasion, tie, guest, other) { result.has(other.person.id) }
  }

  claim every id in result {
    any other in guests {
      other.person.id == id and is_slighted(guests, occasion, tie, guest, other)
    }
  }

  if is_invited(guests, occasion, guest) { return [] }
  guests
    .filter(other => tie.links(guest, other) and is_invited(guests, occasion, other))
    .map(other => other.person.id)
}

pub fn stranded_at(guests: [Guest], tree_only: [Guest], occasion: Occasion) -> List<Stranded> {
  guests.filter_map(guest => {
    // An invitation is carried one step, so whom these would bring doesn't depend on the guests.
    companion = try decide(tree_only, occasion, guest).companion()
    if is_invited(guests, occasion, guest) { return none }
    Stranded { left_out: guest.person.id, companion }
  })
}

// Nobody misses an occasion without a flag just because some people are only on the tree. `more`
// is the guests, with any of those people.
pub proof fn the_stranded_are_flagged(
  guests: [Guest],
  tree_only: [Guest],
  more: [Guest],
  occasion: Occasion,
  guest: Guest,
) {
  require every it in more { guests.has(it) or tree_only.has(it) }
  require guests.has(guest)
  require is_invited(more, occasion, guest) and not is_invited(guests, occasion, guest)
  claim any flag in stranded_at(guests, tree_only, occasion) { flag.left_out == guest.person.id }

  follows_the_rules(guests, occasion, guest)
  follows_the_rules(tree_only, occasion, guest)
  follows_the_rules(more, occasion, guest)
  prove is_invited(tree_only, occasion, guest)
  prove decide(tree_only, occasion, guest).companion() is not none
}

// No such flag is a false alarm. Its guest isn't invited, and would be in any list that had their
// companion, who's a partner or a housemate and is only on the tree.
pub proof fn the_flagged_are_stranded(
  guests: [Guest],
  tree_only: [Guest],
  more: [Guest],
  occasion: Occasion,
  flag: Stranded,
) {
  require stranded_at(guests, tree_only, occasion).has(flag)
  claim any guest in guests {
    guest.person.id == flag.left_out
      and not is_invited(guests, occasion, guest)
      and would_bring(tree_only, more, occasion, flag.companion, guest)
  }

  prove every guest in guests {
    if decide(tree_only, occasion, guest).companion() is some(id) {
      would_bring(tree_only, more, occasion, id, guest)
    }
  } by {
    companions_suffice(tree_only, more, occasion, guest)
  }
}

pub fn invited_to_nothing(guests: [Guest], occasions: [Occasion]) -> List<Guest> {
  claim every guest in result { guests.has(guest) }
  claim every guest in guests {
    result.has(guest) == every occasion in occasions { not is_invited(guests, occasion, guest) }
  }

  guests.filter(guest => not occasions.any(it => is_invited(guests, it, guest)))
}

fn Tie.links(self, guest: Guest, other: Guest) -> Bool {
  match self {
    :couple => guest.is_partner_of(other)
    :siblings => guest.is_sibling_of(other)
  }
}

spec fn is_slighted(
  guests: [Guest],
  occasion: Occasion,
  tie: Tie,
  guest: Guest,
  other: Guest,
) -> Bool {
  are_tied = match tie {
    :couple => guest.partner == other.person.id
    :siblings => guest.person.id != other.person.id
      and any parent in guest.person.parents { other.person.parents.has(parent) }
  }

  are_tied and is_invited(guests, occasion, other) and not is_invited(guests, occasion, guest)
}
