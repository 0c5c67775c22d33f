// How each person is marked on the trees, for one occasion.
import ../rules/fairness { Tie, flags_for }
import ../rules/family { Family, is_host }
import ../rules/guests { Guest }
import ../rules/occasion { Occasion }
import ../rules/person { Person, PersonId }
import ../rules/verdict { Verdict, decide }
import ../words

pub table Standing | label: Str {
  invited          | "Invited"
  brought          | "Comes with someone"
  uninvited        | "Not invited"
  excluded         | "Excluded by name"
  tree_only        | "Only on the tree"
  host             | "Getting married"
}

pub data Badge {
  person: Person,
  standing: Standing,
  reason: Text,
  clause: Int? = none,
  ties: List<Tie> = [],
  is_lit: Bool = false,
}

pub type Badges = Map<PersonId, Badge>

pub fn badges_for(family: Family, guests: [Guest], occasion: Occasion) -> Badges {
  var badges = Map.of(family.people, it => {
    standing = if is_host(it.id) { Standing.host } else { :tree_only }
    (it.id, Badge { person: it, standing, reason: standing.label })
  })

  for guest in guests {
    decision = decide(guests, occasion, guest)
    badges[guest.person.id] = Badge {
      person: guest.person,
      standing: standing_of(decision),
      reason: words.reason(family, decision),
      clause: decision.deciding_clause(),
    }
  }

  for flag in Tie.all.flat_map(tie => flags_for(guests, occasion, tie)) {
    if edit badges.get(flag.left_out) is some(badge) { badge.ties.push(flag.tie) }
  }

  badges
}

// Lights up the people whose invitation a clause settles.
pub fn spotlight(take badges: Badges, clause: Int?) -> Badges {
  for _, edit badge in badges { badge.is_lit = clause is not none and badge.clause == clause }

  badges
}

pub fn standing_of(decision: Verdict) -> Standing {
  claim (result is :invited | :brought) == decision.is_invited()

  match decision {
    :chosen | :named(_) => :invited
    :chosen_with(_) | :carried(_, _) => :brought
    :excluded => :excluded
    :left_out(_) | :too_young(_) | :unmentioned => :uninvited
  }
}
