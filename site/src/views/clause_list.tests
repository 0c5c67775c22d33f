import test_tabs { BrowserTab, css, open_tab }
import ../rules/fixtures { party, small_family }
import ../rules/guests { guests_of }
import ../rules/kinship { Relation }
import ../rules/occasion { Choice }
import ../rules/pencil { invited_by_hand }
import ../tree/badges { badges_for }
import ./reading { disc, drawn_as, totals }
import ./steps { choose, set_age_limit, show_event }

with test_tabs

test "each rule says what it does, and lights up its people when it's pointed at" {
  tab = open_tab("/")
  expect tab.texts(css(".outcome")) == [
    "Rule 1 invites 11 and brings along 5",
    "Rule 2 invites 3 and brings along 2",
    "Rule 3 invites 5, brings along 4 and leaves out 3",
    "Rule 4 invites 3 and brings along 1",
  ]
  tab.hover("Rule 4: who")
  expect tab.texts(css(".person:has(.halo) .name")) == ["Dan", "Nora", "Eli", "Dan", "Sofia"]
}

test "each part of a sentence changes who's invited" {
  tab = open_tab("/")
  set_age_limit(tab, "4")
  expect totals(tab) == "16 41 37 20" and tab.is_visible("1 too many")
  tab.type("Rule 3: with whom", "and their partners")
  expect drawn_as(tab, "uninvited") == "Grace; Hugo; Lucas, 13; Mila, 4; Poppy, 9; Wendy"
  tab.type("Rule 3: side", "on Theo’s side")
  expect totals(tab) == "16 41 29 20"
  tab.type("Rule 4: who", "Work friends")
  expect totals(tab) == "16 41 27 20"
  tab.type("Rule 4: invite or leave out", "Leave out")
  tab.reload()
  expect totals(tab) == "16 41 25 20"
}

test "an impossible age limit changes nothing" {
  tab = open_tab("/")
  set_age_limit(tab, each("", "-1", "500"))
  expect totals(tab) == "16 41 34 20"
}

test "the lower of two rules wins" {
  tab = open_tab("/")
  show_event(tab, "Welcome dinner")
  tab.click("Leave people out")
  expect totals(tab) == "13 41 34 20"
  tab.press_in(css("button[aria-label*='the rule about everyone']"), "space")
  tab.press("up")
  tab.press("space")
  expect totals(tab) == "16 41 34 20"
}

test "an event with no rules has no guests" {
  tab = open_tab("/")
  for _ in 0..4 { tab.click("Remove rule 1") }
  expect totals(tab) == "16 41 0 20"
  expect tab.is_visible("There are no rules yet. Add one to invite some people.")
  tab.click("Invite people")
  tab.click("Invite people")
  expect totals(tab) == "16 41 13 20" and tab.is_visible("Rule 1 makes no difference")
}

test "each phrase about ages means what it says" {
  tab = open_tab("/")
  show_event(tab, "Welcome dinner")
  tab.type("Rule 1: who", "everyone")
  tab.type("Rule 1: ages", "but only those under")
  expect totals(tab) == "6 41 34 20"
  tab.type("Rule 1: ages", "but nobody under")
  expect totals(tab) == "35 41 34 20"
  tab.type("Rule 1: ages", "at any age")
  tab.click("Leave people out")
  tab.type("Rule 2: ages", "unless they’re under")
  expect totals(tab) == "6 41 34 20"
  tab.type("Rule 2: ages", "if they’re under")
  expect totals(tab) == "35 41 34 20" and tab.is_visible("Rule 2 leaves out 6")
}

// Dan and Freya are each drawn in two places.
test "each phrase about people finds just them, and on their own they bring nobody" {
  tab = open_tab("/")
  for _ in 0..3 { tab.click("Remove rule 1") }
  tab.type("Rule 1: with whom", "on their own")
  for (phrase, names) in [
    ("parents", "Helen; Meena; Peter; Raj"),
    ("siblings", "Alice; Arjun; Ben"),
    ("grandparents", "June; Kamala; Leela; Walter"),
    ("aunts and uncles", "Ruth; Sunil; Usha"),
    ("nieces and nephews", "Finn, 5; Kai, 3; Zoe, 7"),
    ("first cousins", "Freya; Freya; Isha, 15; Nikhil; Owen; Rohan, 10; Tara"),
    ("cousins’ children", "Lucas, 13; Mila, 4; Poppy, 9"),
    ("close family", "Alice; Arjun; Ben; Helen; June; Kamala; Leela; Meena; Peter; Raj; Walter"),
    ("all friends", "Dan; Dan; Freya; Freya; Grace; Nora; Sofia; Wendy"),
  ] {
    tab.type("Rule 1: who", phrase)
    expect drawn_as(tab, "invited") == names and drawn_as(tab, "brought") == ""
  }
}

test "the relations that the sample lacks have the right words too" {
  expect [
    Relation.child,
    :grandchild,
    :great_aunt_or_uncle,
    :parents_cousin,
    :second_cousin,
    :other,
  ].map(it => phrases.circle_text(:relatives(it)))
    == [
      "our children",
      "grandchildren",
      "great-aunts and uncles",
      "parents’ cousins",
      "second cousins",
      "other relatives",
    ]
}

// Arjun comes only with Chloe, so his household isn't brought while the second rule leaves him out.
test "a rule that keeps a household from being brought doesn't say that it makes no difference" {
  tab = open_tab("/")
  for _ in 0..3 { tab.click("Remove rule 2") }
  tab.click("Invite people")
  tab.type("Rule 2: invite or leave out", "Leave out")
  for rule in ["Rule 1", "Rule 2"] {
    tab.type("{rule}: who", "siblings")
    tab.type("{rule}: side", "on Priya’s side")
  }

  choose(tab, "Chloe", "Reception", "Invite by name, with Arjun")
  expect totals(tab) == "16 41 2 20"
  expect tab.texts(css(".outcome"))
    == ["Rule 1 makes no difference", "Rule 2 changes who’s brought along"]
  tab.click("Remove rule 2")
  expect totals(tab) == "16 41 4 20"
}

fn add_rule_on_theos_cousins(tab: BrowserTab, rule: Str, effect: Str) {
  tab.click("Invite people")
  tab.type("{rule}: invite or leave out", effect)
  tab.type("{rule}: who", "first cousins")
  tab.type("{rule}: side", "on Theo’s side")
}

// What the trees say of Owen, his partner and their two children.
fn owens_household(tab: BrowserTab) -> List<Text> {
  ["Owen", "Marco", "Lucas", "Poppy"].filter_map(name => tab.attribute(disc(name), "aria-label"))
}

test "a cousin who's let back in by name brings only whom that choice says" {
  tab = open_tab("/")
  add_rule_on_theos_cousins(tab, "Rule 5", "Leave out")
  expect totals(tab) == "16 41 30 20"

  choose(tab, "Owen", "Reception", "Invite by name")
  expect totals(tab) == "16 41 31 20"
  expect tab.is_visible("Owen is invited, but not Marco")
  expect owens_household(tab) == [
    "Owen Doyle: Invited by name",
    "Marco Doyle: Not invited by any rule",
    "Lucas Doyle: Not invited by any rule",
    "Poppy Doyle: Not invited by any rule",
  ]

  choose(tab, "Owen", "Reception", "Invite by name, with Marco")
  expect totals(tab) == "16 41 32 20"
  expect owens_household(tab)[1..3]
    == ["Marco Doyle: Invited by name, with Owen", "Lucas Doyle: Not invited by any rule"]
}

test "a cousin who's let back in by a lower rule brings only whom that rule says" {
  tab = open_tab("/")
  add_rule_on_theos_cousins(tab, "Rule 5", "Leave out")
  add_rule_on_theos_cousins(tab, "Rule 6", "Invite")
  tab.type("Rule 6: with whom", "on their own")
  expect totals(tab) == "16 41 32 20"
  expect tab.texts(css(".outcome"))[4..]
    == ["Rule 5 changes who’s brought along", "Rule 6 invites 2"]

  tab.type("Rule 6: with whom", "and their partners")
  expect totals(tab) == "16 41 33 20"
  expect owens_household(tab)[..3] == [
    "Owen Doyle: Invited by rule 6",
    "Marco Doyle: Comes with Owen, by rule 6",
    "Lucas Doyle: Not invited by any rule",
  ]
}

test "inviting a cousin by name who was never left out takes nothing away" {
  tab = open_tab("/")
  choose(tab, "Owen", "Reception", "Invite by name")
  expect totals(tab) == "16 41 34 20"
  expect owens_household(tab) == [
    "Owen Doyle: Invited by name",
    "Marco Doyle: Comes with Owen, by rule 3",
    "Lucas Doyle: Comes with Owen, by rule 3",
    "Poppy Doyle: Too young for rule 3",
  ]
}

test "someone who's left out twice is said to be left out by the lower rule" {
  tab = open_tab("/")
  add_rule_on_theos_cousins(tab, "Rule 5", "Leave out")
  for _ in 0..2 { tab.click("Invite people") }
  tab.type("Rule 6: who", "Choir friends")
  tab.type("Rule 6: with whom", "on their own")
  tab.type("Rule 7: invite or leave out", "Leave out")
  tab.type("Rule 7: who", "all friends")
  expect totals(tab) == "16 41 26 20"

  // She's drawn both on the tree and with the choir.
  expect tab.count(css(".person[aria-label='Freya Doyle: Left out by rule 7']")) == 2
}

// Few rules matter only for whom they let others bring, so every three of these are tried.
const tangled_clauses: List<Clause> = [
  Clause { circle: :relatives(:first_cousin), reach: :household },
  Clause { circle: :relatives(:first_cousin), reach: :alone },
  Clause { circle: :relatives(:first_cousin), effect: :leave_out },
  Clause { circle: :relatives(:aunt_or_uncle), reach: :household },
  Clause { circle: :everyone, effect: :leave_out, ages: :under },
]

test "removing a rule that makes no difference leaves the guest list as it was" {
  set_time_limit(120s)
  family = small_family()
  guests = guests_of(family)
  choice = Choice.all[each(0..Choice.all.size)]
  for first in tangled_clauses {
    for second in tangled_clauses {
      for third in tangled_clauses {
        occasion = party([first, second, third], choices: [("Pat", choice)])
        marked = badges_for(family, guests, occasion)
        for at, clause in occasion.clauses {
          if outcome(guests, occasion, marked, at) != "makes no difference" { continue }
          var without = copy occasion
          without.remove_clause(clause.id)
          expect invited_by_hand(family, without) == invited_by_hand(family, occasion)
        }
      }
    }
  }
}
