// Follows made-up weddings from their people and rules to their counts, flags and cards.
import random
import ./balance { overlooked_kin }
import ./clause { Ages, Circle, Clause, Reach }
import ./fairness { Flag, Tie, flags_for, stranded_at }
import ./family { Details, Family, Side }
import ./guests { guests_of, tree_only_of }
import ./head_count { HeadCount, count_heads, guest_list }
import ./invitation { Entry, Invitation, invitation_for, recipients }
import ./kinship { Kin, Relation, kin_of }
import ./occasion { Choice, Notice, Occasion }
import ./pencil { guests_by_hand, invited_by_hand, relation_by_hand, share, stranded_by_hand }
import ./person { Age, Person, PersonId }
import ./verdict { Verdict, decide }

const ages: List<Age?> = [none, none, 0, 11, 12, 17, 18, 120]
const groups: List<List<Text>> = [[], [], ["Choir"], ["Work"], ["Work", "Choir"]]

pub fn pick<T: Copy + Owned>(edit dice: random.Rng, choices: [T]) -> T {
  choices[dice.below(choices.size)]
}

// Generated lists seldom reach a cousin, so this grows six generations, with the hosts in the
// fourth. Few names are used, so that housemates are often namesakes.
pub fn grow_family(edit dice: random.Rng) -> Family {
  var family = Family("Ada", "Bo"), elders = List<PersonId>()
  for generation in 0..6 {
    var born: List<PersonId> = if generation == 3 { Side.all.map(it => it.host) } else { [] }
    for _ in 0..2 + dice.below(4) {
      born.push(family.add(Details {
        name: "Guest {dice.below(12)}",
        age: pick(edit dice, ages),
        partner: PersonId(dice.below(2 * family.people.size)),
        lives_with: PersonId(dice.below(2 * family.people.size)),
        groups: pick(edit dice, groups),
        is_tree_only: dice.below(8) == 0,
      }))
    }

    for child in born {
      for _ in 0..min(elders.size, pick(edit dice, [0, 1, 1, 1, 2, 2])) {
        family.add_parent(pick(edit dice, elders), child)
      }
    }

    elders = born
  }

  family
}

pub fn make_up_occasion(edit dice: random.Rng, family: Family, name: Str) -> Occasion {
  var occasion = Occasion { id: 1, notice: Notice { name } }
  for _ in 0..dice.below(6) {
    relatives = Circle.relatives(pick(edit dice, Relation.all))
    occasion.add_clause(Clause {
      effect: if dice.below(3) == 0 { :leave_out } else { :invite },
      circle: pick(edit dice, [
        relatives,
        relatives,
        :everyone,
        :all_relatives,
        :close_family,
        :all_friends,
        :group("Work"),
      ]),
      side: Side.all.get(dice.below(4)),
      reach: pick(edit dice, Reach.all),
      ages: pick(edit dice, Ages.all),
      age_limit: pick(edit dice, ages) else 12,
    })
  }

  for _ in 0..dice.below(6) {
    occasion.choose(pick(edit dice, family.people).id, pick(edit dice, Choice.all))
  }

  occasion
}

fn make_up_wedding(seed: u32) -> (Family, List<Occasion>) {
  var dice = random.new(seed)
  family = grow_family(edit dice)
  occasions = ["Tea", "Dance", "Tea"].map(name => make_up_occasion(edit dice, family, name))
  (family, occasions)
}

test "the made-up weddings have every kind of relative, and every reason" {
  var kin = Set<Kin>(), verdicts = List<Verdict>()
  for seed in 0..100 {
    (family, occasions) = make_up_wedding(u32(seed))
    guests = guests_of(family)
    for each in guests.flat_map(it => it.kin) { _ = kin.add(each) }
    verdicts += guests.map(it => decide(guests, occasions[0], it))
  }

  expect kin.size == 2 * Relation.all.size
  expect [Verdict.chosen, :named(1), :excluded, :left_out(1), :too_young(1), :unmentioned].all(
    it => verdicts.has(it)
  )
  expect verdicts.any(it => it is :chosen_with(_)) and verdicts.any(it => it is :carried(_, _))
}

test "everyone is the relative that they are by hand" (seed: u32) {
  (family, _) = make_up_wedding(seed)
  for someone in guests_by_hand(family) {
    expect kin_of(family, someone.id) == Side.all.filter_map(side => {
      Kin { side, relation: try relation_by_hand(family, side.host, someone.id) }
    })
  }
}

test "the guest list, head count and flags are as they are by hand" (seed: u32) {
  (family, occasions) = make_up_wedding(seed)
  guests = guests_of(family)
  for occasion in occasions {
    invited = invited_by_hand(family, occasion)
    expect guest_list(guests, occasion).map(it => it.person) == invited

    children = invited.count(it => (it.age else 18) <= 17)
    expect count_heads(guests, occasion) == HeadCount { adults: invited.size - children, children }

    for tie in Tie.all {
      var flags = List<Flag>()
      for slighted in guests_by_hand(family).filter(it => not invited.has(it)) {
        favored = invited.filter(it => match tie {
          :couple => family.partner_of(it.id) == slighted.id
          :siblings => share(it.parents, slighted.parents)
        })

        if favored.size > 0 {
          flags.push(Flag { tie, left_out: slighted.id, invited: favored.map(it => it.id) })
        }
      }

      expect flags_for(guests, occasion, tie) == flags
    }
  }
}

test "the stranded, and whom they'd have come with, are as they are by hand" (seed: u32) {
  (family, occasions) = make_up_wedding(seed)
  for occasion in occasions {
    flags = stranded_at(guests_of(family), tree_only_of(family), occasion)
    expected = stranded_by_hand(family, occasion)
    expect flags.map(it => it.left_out) == expected.map(it => it.0.id)
    for at, flag in flags { expect expected[at].1.has(flag.companion) }
  }
}

test "a side is overlooked just when it is by hand" (seed: u32) {
  (family, occasions) = make_up_wedding(seed)
  overlooked = overlooked_kin(guests_of(family), occasions[0])
  relations = [guests_by_hand(family), invited_by_hand(family, occasions[0])].map(people => {
    Side.all.map(side => people.filter_map(it => relation_by_hand(family, side.host, it.id)))
  })

  (known, invited) = (relations[0], relations[1])
  for relation in Relation.all {
    for at, side in Side.all {
      is_uneven =
        known[at].has(relation) and not invited[at].has(relation) and invited[1 - at].has(relation)
      expect overlooked.count(it => it == Kin { side, relation }) == if is_uneven { 1 } else { 0 }
    }
  }
}

test "the cards are as they are by hand" (seed: u32, is_by_household: Bool) {
  (family, occasions) = make_up_wedding(seed)
  (everyone, lists) = (guests_by_hand(family), occasions.map(it => invited_by_hand(family, it)))
  var expected = List<Invitation>()
  for someone in everyone {
    members = everyone.filter(it => {
      it.id == someone.id or (is_by_household and it.household == someone.household)
    })

    if members[0].id != someone.id { continue }
    var entries = List<Entry>()
    for at, occasion in occasions {
      names = members.filter(it => lists[at].has(it)).map(it => it.name)
      if names.size > 0 { entries.push(Entry { notice: occasion.notice, names }) }
    }

    addressees = members.filter(it => lists.any(list => list.has(it))).map(it => it.name)
    expected.push(Invitation { hosts: "Ada & Bo", addressees, entries })
  }

  guests = guests_of(family)
  expect recipients(guests, is_by_household)
      .map(it => invitation_for("Ada & Bo", guests, occasions, it.audience))
    == expected
}

test "saving someone's details with only a new known-as changes nothing else" (seed: u32) {
  (before, _) = make_up_wedding(seed)
  for at, was in before.people {
    var after = copy before
    details = after.details(was.id) else panic("they're in the family")
    after.update(was.id, Details { ..details, known_as: "Dear" })
    now = after.people[at]
    expect now == Person { ..was, known_as: "Dear", household: now.household }
    for other in before.people.filter(it => it.id != was.id) {
      expect (other.household == now.household) == (other.household == was.household)
      expect after.partner_of(other.id) == before.partner_of(other.id)
    }
  }
}
