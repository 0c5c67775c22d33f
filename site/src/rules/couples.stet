import json { Json }
import ./person { PersonId }

// Who comes as a pair with whom.
pub type Couples { partners: Map<PersonId, PersonId> = Map() }
  // Your partner's partner is you, so nobody is in two couples.
  claim every one, other in @partners { one != other and @partners.get(other) == one }

pub Couples is Json

pub fn Couples.new() -> Couples { Couples {} }

pub fn Couples.partner_of(self, id: PersonId) -> PersonId? { @partners.get(id) }

pub fn Couples.separate(edit self, id: PersonId) {
  claim @partner_of(id) is none
  claim every one, other in old @partners { one == id or other == id or @partner_of(one) == other }
  claim every one, other in @partners { (old self).partner_of(one) == other }

  partner = @partners.swap_remove(id) else return
  _ = @partners.swap_remove(partner)
}

// Anyone whom either was with before is left single.
pub fn Couples.join(edit self, one: PersonId, other: PersonId) {
  require one != other
  claim @partner_of(one) == other and @partner_of(other) == one
  claim every third: PersonId {
    was = (old self).partner_of(third)
    third == one
      or third == other
      or @partner_of(third) == if was == one or was == other { none } else { was }
  }

  @separate(one)
  @separate(other)
  @partners[one] = other
  @partners[other] = one
}
