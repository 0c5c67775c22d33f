// Decides whether a guest is invited to an occasion, and why. All that the page shows about who's
// coming is worked out from `decide`.
import ./clause { Clause }
import ./guests { Guest }
import ./occasion { Occasion }
import ./person { Person, PersonId }

// A `clause` is a position in the occasion's clauses.
pub type Verdict =
  | chosen
  | chosen_with(partner: PersonId)
  | named(clause: Int)
  | carried(clause: Int, carrier: PersonId)
  | excluded
  | left_out(clause: Int)
  | too_young(clause: Int)
  | unmentioned

pub fn Verdict.is_invited(self) -> Bool {
  match self {
    :chosen | :chosen_with(_) | :named(_) | :carried(_, _) => true
    :excluded | :left_out(_) | :too_young(_) | :unmentioned => false
  }
}

pub fn Verdict.deciding_clause(self) -> Int? {
  if self is :named(at) | :carried(at, _) | :left_out(at) | :too_young(at) { at } else { none }
}

pub fn Verdict.companion(self) -> PersonId? {
  if self is :chosen_with(id) | :carried(_, id) { id } else { none }
}

pub fn is_invited(guests: [Guest], occasion: Occasion, guest: Guest) -> Bool {
  // A personal exclusion beats every clause, and anything that a partner's invitation carries.
  claim if occasion.choices.get(guest.person.id) == :exclude { not result }
  claim if occasion.choices.get(guest.person.id) is some(:invite | :invite_with_partner) { result }

  decide(guests, occasion, guest).is_invited()
}

// A choice about the guest comes first, then one that invites their partner with them, and then the
// last clause that names or carries them. Someone who's both invited and carried counts as named.
pub fn decide(guests: [Guest], occasion: Occasion, guest: Guest) -> Verdict {
  if occasion.choices.get(guest.person.id) is some(choice) {
    return if choice == :exclude { :excluded } else { :chosen }
  }

  if guest.partner is some(partner) and occasion.choices.get(partner) == :invite_with_partner {
    if guests.any(it => it.person.id == partner) { return :chosen_with(partner) }
  }

  naming = occasion.clauses.find_last_where(it => it.names(guest))
  if naming is some(at) and occasion.clauses[at].effect == :invite { return :named(at) }

  for at in reverse (naming else -1) + 1..occasion.clauses.size {
    carrier = carrier_of(guests, occasion, at, occasion.clauses[at], guest) else continue
    return :carried(at, carrier.person.id)
  }

  if naming is some(at) { return :left_out(at) }
  if too_young_for(guests, occasion, guest) is some(at) { :too_young(at) } else { :unmentioned }
}

// The last clause that would have invited this guest, but for its "nobody under".
fn too_young_for(guests: [Guest], occasion: Occasion, guest: Guest) -> Int? {
  for at, it in reverse occasion.clauses {
    is_barred =
      it.effect == :invite and it.ages == :at_least and guest.person.is_under(it.age_limit)
    if not is_barred { continue }
    ageless = Clause { ..it, ages: :all_ages }
    if ageless.names(guest) or carrier_of(guests, occasion, at, ageless, guest) is not none {
      return at
    }
  }

  none
}

// Who brings this guest along by a clause that stands at `at`. It brings nobody with someone whom a
// later clause leaves out, even if they're let back in.
fn carrier_of(
  guests: [Guest],
  occasion: Occasion,
  at: Int,
  clause: Clause,
  guest: Guest,
) -> read Guest? {
  guests.first_where(it => {
    clause.carries(it, guest)
      and comes_in_own_right(occasion, it)
      and not is_left_out_after(occasion, at, it)
  })
}

fn is_left_out_after(occasion: Occasion, at: Int, guest: Guest) -> Bool {
  claim (result or occasion.excludes(guest.person.id)) == is_overruled(occasion, at, guest)

  occasion.clauses.find_last_where(it => it.effect == :leave_out and it.names(guest)) is some(last)
    and last > at
}

// Only such a guest brings others, so an invitation is carried one step and no further.
fn comes_in_own_right(occasion: Occasion, guest: Guest) -> Bool {
  claim result == has_own_invitation(occasion, guest)

  if occasion.choices.get(guest.person.id) is some(choice) { return choice != :exclude }
  occasion.clauses.last_where(it => it.names(guest))?.effect == :invite
}

// The reason that's given for a verdict is true of the guest.
pub proof fn reasons_are_true(guests: [Guest], occasion: Occasion, guest: Guest) {
  spec choice = occasion.choices.get(guest.person.id)

  claim match decide(guests, occasion, guest) {
    :chosen => choice is some(:invite | :invite_with_partner)
    :excluded => choice == :exclude
    :chosen_with(id) => guest.partner == id and occasion.choices.get(id) == :invite_with_partner
    :named(at) => occasion.clauses.get(at) is some(it) and it.effect == :invite and it.names(guest)
    :left_out(at) =>
      occasion.clauses.get(at) is some(it) and it.effect == :leave_out and it.names(guest)
    :carried(at, id) => occasion.clauses.get(at) is some(it)
      and any carrier in guests { carrier.person.id == id and it.carries(carrier, guest) }
    :too_young(at) => is_too_young(guests, occasion, at, guest)
    :unmentioned => every at, it in occasion.clauses {
      not asks_for(guests, occasion, at, it, guest)
    }
  }
}

// The clause that's given as a reason is the last of its kind, and no later one overrules it.
pub proof fn reasons_give_the_deciding_clause(guests: [Guest], occasion: Occasion, guest: Guest) {
  spec verdict = decide(guests, occasion, guest)

  claim every later, it in occasion.clauses {
    is_asking = asks_for(guests, occasion, later, it, guest)
    match verdict {
      :named(at) => later <= at or not it.names(guest)
      :left_out(at) | :carried(at, _) => later <= at or not (it.names(guest) or is_asking)
      :too_young(at) => not (it.names(guest) or is_asking)
        and (later <= at or not is_too_young(guests, occasion, later, guest))
      else => true
    }
  }

  // Nor does a later one leave out the companion who's given.
  claim if verdict is :carried(at, id) {
    any carrier in guests {
      carrier.person.id == id
        and occasion.clauses[at].carries(carrier, guest)
        and not is_overruled(occasion, at, carrier)
    }
  }
}

spec fn is_too_young(guests: [Guest], occasion: Occasion, at: Int, guest: Guest) -> Bool {
  occasion.clauses.get(at) is some(it)
    and it.ages == :at_least
    and not it.admits(guest.person.age)
    and asks_for(guests, occasion, at, Clause { ..it, ages: :all_ages }, guest)
}

// Nobody is brought along by someone who isn't invited.
pub proof fn carriers_are_invited(guests: [Guest], occasion: Occasion, guest: Guest) {
  claim if decide(guests, occasion, guest) is :carried(_, id) | :chosen_with(id) {
    any carrier in guests {
      carrier.person.id == id and is_invited(guests, occasion, carrier)
    }
  }
}

// The companion who's given as a reason would bring the guest in any other guest list too.
pub proof fn companions_suffice(
  guests: [Guest],
  others: [Guest],
  occasion: Occasion,
  guest: Guest,
) {
  claim if decide(guests, occasion, guest).companion() is some(id) {
    would_bring(guests, others, occasion, id, guest)
  }

  follows_the_rules(others, occasion, guest)
}

pub spec fn would_bring(
  guests: [Guest],
  others: [Guest],
  occasion: Occasion,
  id: PersonId,
  guest: Guest,
) -> Bool {
  any companion in guests {
    companion.person.id == id
      and (guest.partner == id or guest.person.household == companion.person.household)
      and if others.has(companion) { is_invited(others, occasion, guest) }
  }
}

// Just those are invited whom README.md's "How an invitation is decided" says.
pub proof fn follows_the_rules(guests: [Guest], occasion: Occasion, guest: Guest) {
  claim is_invited(guests, occasion, guest) == should_be_invited(guests, occasion, guest)
}

spec fn should_be_invited(guests: [Guest], occasion: Occasion, guest: Guest) -> Bool {
  if occasion.choices.get(guest.person.id) is some(choice) { return choice != :exclude }
  (any other in guests { is_chosen_with(occasion, other, guest) })
    or any at in 0..occasion.clauses.size {
      asks_for(guests, occasion, at, occasion.clauses[at], guest)
        and not is_overruled(occasion, at, guest)
    }
}

spec fn is_chosen_with(occasion: Occasion, chosen: Guest, guest: Guest) -> Bool {
  guest.partner == chosen.person.id
    and occasion.choices.get(chosen.person.id) == :invite_with_partner
}

// Whether the clause, if it stands at `at`, names this guest or brings them along.
spec fn asks_for(
  guests: [Guest],
  occasion: Occasion,
  at: Int,
  clause: Clause,
  guest: Guest,
) -> Bool {
  clause.effect == :invite
    and (clause.names(guest) or any carrier in guests {
      clause.names(carrier)
        and clause.reaches(carrier, guest)
        and clause.admits(guest.person.age)
        and has_own_invitation(occasion, carrier)
        and not is_overruled(occasion, at, carrier)
    })
}

spec fn has_own_invitation(occasion: Occasion, guest: Guest) -> Bool {
  if occasion.choices.get(guest.person.id) is some(choice) { return choice != :exclude }
  any at in 0..occasion.clauses.size {
    occasion.clauses[at].effect == :invite
      and occasion.clauses[at].names(guest)
      and not is_overruled(occasion, at, guest)
  }
}

// "On their own" brings nobody, and "and their partners" brings no housemate. So someone who wasn't
// asked for gets in only with an invited guest whose choice or clause says that it goes that far. A
// clause doesn't count if a later one left that guest out, whatever let them back in.
pub proof fn nobody_comes_beyond_reach(guests: [Guest], occasion: Occasion, guest: Guest) {
  require is_invited(guests, occasion, guest) and not is_asked_for(occasion, guest)
  claim any other in guests {
    is_invited(guests, occasion, other)
      and (is_chosen_with(occasion, other, guest) or any at, it in occasion.clauses {
        it.effect == :invite
          and it.names(other)
          and not is_overruled(occasion, at, other)
          and match it.reach {
            :alone => false
            :partner => guest.partner == other.person.id
            :household =>
              guest.partner == other.person.id or guest.person.household == other.person.household
          }
      })
  }
}

// Someone who's excluded, or isn't invited for any other reason, brings nobody. Every invitation
// would be the same if they weren't among the guests at all.
pub proof fn the_uninvited_bring_nobody(
  guests: [Guest],
  fewer: [Guest],
  occasion: Occasion,
  guest: Guest,
) {
  require every it in fewer { guests.has(it) }
  require every it in guests {
    fewer.has(it) or occasion.excludes(it.person.id) or not is_invited(guests, occasion, it)
  }

  claim is_invited(fewer, occasion, guest) == is_invited(guests, occasion, guest)

  follows_the_rules(guests, occasion, guest)
  follows_the_rules(fewer, occasion, guest)
}

// Excluding one person gets nobody in, and can only drop them, their partner or a housemate.
pub proof fn an_exclusion_stays_close(
  guests: [Guest],
  before: Occasion,
  after: Occasion,
  id: PersonId,
  guest: Guest,
) {
  require after.clauses == before.clauses and after.excludes(id)
  require every other: PersonId {
    other == id or after.choices.get(other) == before.choices.get(other)
  }

  spec is_close = guest.person.id == id or guest.partner == id or any it in guests {
    it.person.id == id and it.person.household == guest.person.household
  }

  claim if is_invited(guests, after, guest) { is_invited(guests, before, guest) }
  claim if is_invited(guests, before, guest) and not is_close { is_invited(guests, after, guest) }

  // The exclusion takes away one person's own invitation, and no other.
  prove every it in guests {
    has_own_invitation(after, it) == (has_own_invitation(before, it) and it.person.id != id)
  }

  follows_the_rules(guests, before, guest)
  follows_the_rules(guests, after, guest)
}

// Changing someone from "Follow the rules" to "Invite by name" gets nobody else in, and drops
// nobody.
pub proof fn inviting_by_name_affects_nobody_else(
  guests: [Guest],
  before: Occasion,
  after: Occasion,
  id: PersonId,
  guest: Guest,
) {
  require before.choices.get(id) is none and after.choices.get(id) == :invite
  require after.changes_no_choice_but(before, id) and guest.person.id != id
  claim is_invited(guests, after, guest) == is_invited(guests, before, guest)

  follows_the_rules(guests, before, guest)
  follows_the_rules(guests, after, guest)
}

spec fn is_asked_for(occasion: Occasion, guest: Guest) -> Bool {
  occasion.choices.get(guest.person.id) is some(:invite | :invite_with_partner)
    or any it in occasion.clauses { it.effect == :invite and it.names(guest) }
}

// Whether anything overrules the clause at `at` for this guest.
spec fn is_overruled(occasion: Occasion, at: Int, guest: Guest) -> Bool {
  occasion.excludes(guest.person.id) or any later in 0..occasion.clauses.size {
    later > at
      and occasion.clauses[later].effect == :leave_out
      and occasion.clauses[later].names(guest)
  }
}

// A clause invites those whom it names, and their partners or households if it says so, unless an
// exclusion or a later clause stops it.
pub proof fn invitations_spread(
  guests: [Guest],
  occasion: Occasion,
  at: Int,
  named: Guest,
  other: Guest,
) {
  require 0 <= at < occasion.clauses.size and guests.has(named)

  spec clause = occasion.clauses[at]

  require clause.effect == :invite and clause.names(named) and not is_overruled(occasion, at, named)

  spec is_free = not is_overruled(occasion, at, other)
    and (clause.ages == :all_ages
      or (clause.ages == :under) == other.person.is_under(clause.age_limit))
  claim is_invited(guests, occasion, named)
  claim if is_free and clause.reach != :alone and other.partner == named.person.id {
    is_invited(guests, occasion, other)
  }

  claim if is_free
      and clause.reach == :household
      and other.person.household == named.person.household {
    is_invited(guests, occasion, other)
  }
}

// If every clause that invites says "nobody under" an age that a child hasn't reached, no partner
// or household gets that child in. Only a choice by name can.
pub proof fn age_limits_hold(guests: [Guest], occasion: Occasion, child: Guest, age: Int) {
  require child.person.age is some(years) and years == age
  require every it in occasion.clauses {
    it.effect == :leave_out or (it.ages == :at_least and age < it.age_limit)
  }

  claim if is_invited(guests, occasion, child) {
    decide(guests, occasion, child) is :chosen | :chosen_with(_)
  }
}

// The same goes for anyone whom the last clause leaves out.
pub proof fn last_clause_wins(guests: [Guest], occasion: Occasion, guest: Guest) {
  require occasion.clauses.last() is some(last) and last.effect == :leave_out and last.names(guest)
  claim if is_invited(guests, occasion, guest) {
    decide(guests, occasion, guest) is :chosen | :chosen_with(_)
  }
}

// What the guests are known as never changes who's invited.
pub proof fn known_as_decides_nothing(
  guests: [Guest],
  renamed: [Guest],
  occasion: Occasion,
  at: Int,
) {
  require 0 <= at < guests.size and renamed.size == guests.size
  require every each in 0..guests.size { differ_only_in_known_as(guests[each], renamed[each]) }
  claim is_invited(renamed, occasion, renamed[at]) == is_invited(guests, occasion, guests[at])

  // No clause tells anyone from their renamed self.
  prove every each in 0..guests.size {
    every it in occasion.clauses { it.names(renamed[each]) == it.names(guests[each]) }
  }

  prove every each in 0..guests.size {
    has_own_invitation(occasion, renamed[each]) == has_own_invitation(occasion, guests[each])
  }

  follows_the_rules(guests, occasion, guests[at])
  follows_the_rules(renamed, occasion, renamed[at])
}

spec fn differ_only_in_known_as(one: Guest, other: Guest) -> Bool {
  other == Guest { ..one, person: Person { ..one.person, known_as: other.person.known_as } }
}
