// A clause is one sentence of an event's rules, such as "Invite first cousins on both sides, and
// their partners, but nobody under 12".
import json { Json }
import ./family { Side }
import ./guests { Guest }
import ./kinship { Kin, Relation }
import ./person { Age }

pub type Effect = invite | leave_out

pub type Circle =
  | everyone
  | all_relatives
  | close_family
  | relatives(Relation)
  | all_friends
  | group(Text)

// Whom an invitation is carried to. A household's reach includes a partner who lives elsewhere.
pub type Reach = alone | partner | household

pub type Ages = all_ages | at_least | under

pub data Clause {
  key id: Int = 0,
  effect: Effect = :invite,
  circle: Circle,
  // None stands for both sides. Only relatives have a side.
  side: Side? = none,
  reach: Reach = :partner,
  // The limit holds both for those whom the clause names and for those whom they bring.
  ages: Ages = :all_ages,
  age_limit: Age = 12,
}

pub Clause is Json

pub fn Circle.has_sides(self) -> Bool { self is :all_relatives | :close_family | :relatives(_) }

// Whether the clause speaks of this guest directly.
pub fn Clause.names(self, guest: Guest) -> Bool {
  claim result == (@describes(guest) and @admits(guest.person.age))

  @is_in_circle(guest) and @fits_age(guest)
}

// Whether the clause passes the carrier's invitation on to this guest.
pub fn Clause.carries(self, carrier: Guest, guest: Guest) -> Bool {
  claim result
    == (@effect == :invite
      and @names(carrier)
      and @reaches(carrier, guest)
      and @admits(guest.person.age))

  is_in_reach = match @reach {
    :alone => false
    :partner => guest.is_partner_of(carrier)
    :household => guest.is_partner_of(carrier) or guest.lives_with(carrier)
  }

  @effect == :invite and is_in_reach and @names(carrier) and @fits_age(guest)
}

fn Clause.is_in_circle(self, guest: Guest) -> Bool {
  match @circle {
    :everyone => true
    :all_relatives => @is_related(guest, _ => true)
    :close_family => @is_related(guest, it => it is :parent | :grandparent | :sibling | :child)
    :relatives(relation) => @is_related(guest, it => it == relation)
    :all_friends => not guest.person.groups.is_empty()
    :group(name) => guest.person.groups.has(name)
  }
}

fn Clause.is_related(self, guest: Guest, is_wanted: fn(Relation) -> Bool) -> Bool {
  guest.kin.any(kin => (@side is none or @side == kin.side) and is_wanted(kin.relation))
}

fn Clause.fits_age(self, guest: Guest) -> Bool {
  match @ages {
    :all_ages => true
    :at_least => not guest.person.is_under(@age_limit)
    :under => guest.person.is_under(@age_limit)
  }
}

// The rest says what a clause's words mean. It calls none of the code above, so that a slip there
// can't change both.

pub spec fn Clause.describes(self, guest: Guest) -> Bool {
  match @circle {
    :everyone => true
    :all_relatives => any relation: Relation { @finds(guest, relation) }
    :close_family => @finds(guest, :parent)
      or @finds(guest, :grandparent)
      or @finds(guest, :sibling)
      or @finds(guest, :child)
    :relatives(relation) => @finds(guest, relation)
    :all_friends => guest.person.groups.size > 0
    :group(name) => any group in guest.person.groups { group == name }
  }
}

spec fn Clause.finds(self, guest: Guest, relation: Relation) -> Bool {
  (@side != :second and guest.kin.has(Kin { side: :first, relation }))
    or (@side != :first and guest.kin.has(Kin { side: :second, relation }))
}

pub spec fn Clause.admits(self, age: Age?) -> Bool {
  match (@ages, age) {
    (:all_ages, _) | (:at_least, none) => true
    (:at_least, some(years)) => years >= @age_limit
    (:under, some(years)) => years < @age_limit
    (:under, none) => false
  }
}

pub spec fn Clause.reaches(self, carrier: Guest, guest: Guest) -> Bool {
  (@reach != :alone and guest.partner == carrier.person.id)
    or (@reach == :household and guest.person.household == carrier.person.household)
}
