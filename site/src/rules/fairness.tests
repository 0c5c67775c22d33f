import ./clause { Clause }
import ./fixtures { cousins, party, small_family }
import ./guests { guests_of }

fn flagged(occasion: Occasion, tie: Tie) -> List<Text> {
  family = small_family()
  flags_for(guests_of(family), occasion, tie).map(flag => {
    invited = flag.invited.map(id => family.short_name(id))
    "{invited.join(" ")} but not {family.short_name(flag.left_out)}"
  })
}

test "a couple is flagged whether an exclusion or a clause splits them" {
  expect flagged(party([cousins]), :couple).is_empty()
  expect flagged(party([cousins], choices: [("Pat", :exclude)]), :couple) == ["Cal but not Pat"]
  expect flagged(party([Clause { ..cousins, reach: :alone }]), :couple) == ["Cal but not Pat"]
}

test "siblings on either side of an age limit are flagged" {
  expect flagged(party([cousins]), :siblings).is_empty()
  expect flagged(party([Clause { ..cousins, ages: :at_least }]), :siblings)
    == ["Cal Dot but not Eve"]
}

test "a parent who's only on the tree still makes siblings" {
  expect flagged(party([Clause { circle: :close_family }]), :siblings) == ["Mum but not Aunt"]
}
