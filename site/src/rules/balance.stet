// Finds where one family is treated more generously than the other.
import ./family { Side }
import ./guests { Guest }
import ./head_count { guest_list }
import ./kinship { Kin, Relation }
import ./occasion { Occasion }

// The kinds of relative of whom none are invited on one side, although some are on the other.
pub fn overlooked_kin(guests: [Guest], occasion: Occasion) -> List<Kin> {
  known = Set.of(guests.flat_map(it => it.kin))
  invited = Set.of(guest_list(guests, occasion).flat_map(it => it.kin))
  Relation.all
    .filter(relation => Side.all.any(side => invited.has(Kin { side, relation })))
    .flat_map(relation => Side.all.map(side => Kin { side, relation }))
    .filter(kin => known.has(kin) and not invited.has(kin))
}
