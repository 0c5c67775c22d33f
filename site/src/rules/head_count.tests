import ./clause { Clause }
import ./fixtures { cousins, party, small_family }
import ./guests { guests_of }

test "a guest who's invited in several ways is counted once, and is an adult from eighteen" {
  clauses = [cousins, cousins, Clause { circle: :everyone, reach: :household }]
  occasion = party(clauses, choices: [("Cal", :invite_with_partner), ("Pat", :invite)])
  expect count_heads(guests_of(small_family()), occasion) == HeadCount { adults: 7, children: 3 }
}
