import ./family { Details, Family }
import ./fixtures { cousins, id_of, party, small_family }
import ./guests { guests_of }
import ./occasion { Choice }
import ./pencil { invited_by_hand }

const no_children = Clause { effect: :leave_out, circle: :everyone, ages: :under, age_limit: 12 }

fn invited(occasion: Occasion, family: Family = small_family()) -> Text {
  guests = guests_of(family)
  guests.filter(it => is_invited(guests, occasion, it)).map(it => it.person.name).join(" ")
}

test "nobody is invited until a clause says so" {
  expect invited(party([])) == ""
  expect invited(party([no_children])) == ""
}

test "each circle names its own people, and never a host or someone who's only on the tree" {
  alone = Clause { circle: :everyone, reach: :alone }
  expect invited(party([alone])) == "Mum Aunt Cal Dot Eve Pat Kit Flo Gus Hal"
  expect invited(party([Clause { ..alone, circle: :all_relatives }])) == "Mum Aunt Cal Dot Eve Kit"
  expect invited(party([Clause { ..alone, circle: :close_family }])) == "Mum"
  expect invited(party([Clause { ..alone, circle: :all_friends }])) == "Flo"
  expect invited(party([Clause { ..alone, circle: :group("Work") }])) == ""
}

test "a side narrows relatives, and means nothing for friends" {
  expect invited(party([Clause { ..cousins, side: :first }])) == "Cal Dot Eve Pat"
  expect invited(party([Clause { ..cousins, side: :second }])) == ""
  expect invited(party([Clause { circle: :group("Choir"), side: :second }])) == "Flo Gus"
}

test "first cousins and their partners, but no children under twelve" {
  expect invited(party([Clause { ..cousins, ages: :at_least }])) == "Cal Dot Pat"
  expect invited(party([Clause { ..cousins, reach: :household, ages: :at_least }]))
    == "Aunt Cal Dot Pat"
}

test "an invitation is carried one step" {
  expect invited(party([Clause { circle: :group("Choir"), reach: :household }])) == "Flo Gus"
}

test "a later clause overrules an earlier one" {
  households = Clause { ..cousins, reach: :household }
  expect invited(party([households, no_children])) == "Aunt Cal Dot Pat"
  expect invited(party([no_children, households])) == "Aunt Cal Dot Eve Pat Kit"
}

test "an exclusion beats an invitation that a partner carries" {
  expect invited(party([cousins], choices: [("Pat", :exclude)])) == "Cal Dot Eve"
  expect invited(party([], choices: [("Cal", :invite_with_partner)])) == "Cal Pat"
  expect invited(party([], choices: [("Cal", :invite_with_partner), ("Pat", :exclude)])) == "Cal"
}

test "someone who's excluded or left out brings nobody" {
  expect invited(party([cousins], choices: [("Cal", :exclude)])) == "Dot Eve"
  expect invited(party([cousins, Clause { ..cousins, effect: :leave_out }])) == ""
}

test "someone who's let back in brings only those whom that rule or choice says" {
  households = Clause { ..cousins, reach: :household }
  left_out = Clause { ..cousins, effect: :leave_out }
  alone = Clause { ..cousins, reach: :alone }
  expect invited(party([households, left_out, alone])) == "Cal Dot Eve"
  expect invited(party([households, left_out, cousins])) == "Cal Dot Eve Pat"
  expect invited(party([households, left_out], choices: [("Cal", :invite)])) == "Cal"
  expect invited(party([households, left_out], choices: [("Cal", :invite_with_partner)]))
    == "Cal Pat"
  expect invited(party([left_out, alone])) == "Cal Dot Eve"
}

test "someone who was never left out brings whom their rule says, however else they're invited" {
  expect invited(party([cousins], choices: [("Cal", :invite)])) == "Cal Dot Eve Pat"
  expect invited(party([cousins, Clause { ..cousins, reach: :alone }])) == "Cal Dot Eve Pat"
}

test "leaving someone out doesn't take away their partner's own invitation" {
  clauses = [Clause { circle: :everyone }, Clause { ..cousins, effect: :leave_out }]
  expect invited(party(clauses)) == "Mum Aunt Pat Kit Flo Gus Hal"
}

fn verdict_on(name: Str, clauses: [Clause]) -> Verdict {
  guests = guests_of(small_family())
  guest = guests.first_where(it => it.person.name == name) else panic("no guest has that name")
  decide(guests, party(clauses), guest)
}

test "the reason is the lowest rule that names someone, brings them or finds them too young" {
  left_out = Clause { ..cousins, effect: :leave_out }
  expect verdict_on("Cal", [left_out, cousins, left_out]) == :left_out(2)

  for between in [left_out, no_children, cousins] {
    expect verdict_on("Cal", [cousins, between, cousins]) == :named(2)
    expect verdict_on("Pat", [cousins, between, cousins]) == :carried(2, id_of("Cal"))
  }

  no_kits = Clause { ..cousins, reach: :household, ages: :at_least }
  expect verdict_on("Kit", [no_kits, no_kits]) == :too_young(1)
}

type FewIds = Int where 0 <= it <= 13

test "any rules invite the same people as they do by hand" (
  clauses: List<Clause>,
  choices: List<(FewIds, Choice)>,
) {
  var generated = party(clauses)
  for (id, choice) in choices { generated.choose(PersonId(id), choice) }
  expect invited(generated)
    == invited_by_hand(small_family(), generated).map(it => it.name).join(" ")
}

test "editing what people are known as never changes who's invited" (
  clauses: List<Clause>,
  choices: List<(FewIds, Choice)>,
  edits: List<(FewIds, Text)>,
) {
  var generated = party(clauses), family = small_family()
  for (id, choice) in choices { generated.choose(PersonId(id), choice) }
  for (id, known_as) in edits {
    details = family.details(PersonId(id)) else continue
    family.update(PersonId(id), Details { ..details, known_as })
  }

  expect invited(generated, family: family) == invited(generated)
}
