import random
import test_tabs { css, open_tab }
import ../rules/family { Details }
import ../rules/occasion { Choice }
import ../rules/pencil { stranded_by_hand }
import ../rules/sample { sample_plan }
import ./reading { findings, totals }
import ./steps { choose, edit_person, only_on_the_tree, open_wedding, show_event }

with test_tabs

test "an event's flags are listed under its rules, and each can be mended" {
  tab = open_tab("/")
  expect tab.texts(css(".finding p")) == [
    "Tara is invited, but not Rex",
    "Isha is invited, but not Rohan",
    "Lucas is invited, but not Poppy",
  ]
  tab.click("Stop excluding Rex (Reception)")
  tab.click("Invite Poppy (Reception)")
  expect tab.texts(css(".finding p")) == ["Isha is invited, but not Rohan"]
  expect totals(tab) == "16 41 36 20"
}

test "the fairness screen gathers every event's findings" {
  tab = open_tab("/")
  choose(tab, "Ben", "Ceremony", "Exclude by name")
  choose(tab, "Wendy", "Ceremony", "Exclude by name")
  tab.click("Fairness")
  expect findings(tab, "Split couples")
    == ["Tara is invited, but not Rex", "Reception · Excluded by name"]
  expect findings(tab, "Siblings treated differently") == [
    "Alice is invited, but not Ben",
    "Ceremony · Excluded by name",
    "Isha is invited, but not Rohan",
    "Reception · Too young for rule 3",
    "Lucas is invited, but not Poppy",
    "Reception · Too young for rule 3",
    "Raj is invited, but not Sunil",
    "Welcome dinner · Raj is one of your parents",
    "Meena is invited, but not Usha",
    "Welcome dinner · Meena is one of your parents",
    "Peter is invited, but not Ruth",
    "Welcome dinner · Peter is one of your parents",
    "Raj is invited, but not Sunil",
    "Farewell brunch · Raj is one of your parents",
    "Meena is invited, but not Usha",
    "Farewell brunch · Meena is one of your parents",
    "Peter is invited, but not Ruth",
    "Farewell brunch · Peter is one of your parents",
  ]
  expect findings(tab, "One side but not the other") == [
    "None of Priya’s cousins’ children are invited",
    "Reception · At least one is on the other side",
  ]
  expect findings(tab, "Invited to nothing") == ["Wendy Adams", "Friend (Choir)"]
  expect tab.texts(css("h3 .badge")) == ["1", "9", "1", "1"]
}

const stranded = "Nobody to bring them"

test "a widow is flagged at each event that she misses, until she's invited or excluded" {
  tab = open_tab("/")
  edit_person(tab, "Sunil", only_on_the_tree)
  expect totals(tab) == "16 39 32 20"
  at_reception: List<Text> = [
    "Anita would have come with Sunil",
    "Reception · Sunil is only on the tree",
  ]
  expect findings(tab, "Worth a second look")[6..] == at_reception

  tab.click("Fairness")
  at_ceremony: List<Text> = [
    "Anita would have come with Sunil",
    "Ceremony · Sunil is only on the tree",
  ]
  expect findings(tab, stranded) == at_ceremony + at_reception
  expect findings(tab, "Invited to nothing") == ["Anita Rao", "Sunil’s partner"]
  tab.click("Invite Anita (Ceremony)")
  expect findings(tab, stranded) == at_reception

  tab.click("Rules")
  expect totals(tab) == "16 40 32 20"
  choose(tab, "Anita", "Reception", "Exclude by name")
  expect findings(tab, "Worth a second look").size == 6
  tab.click("Fairness")
  expect findings(tab, stranded).is_empty()
}

test "a whole household is flagged when the one who'd bring it is only on the tree" {
  tab = open_tab("/")
  edit_person(tab, "Arjun", only_on_the_tree)
  expect totals(tab) == "12 40 30 16"
  tab.click("Fairness")
  var expected = List<Text>()
  for event in ["Welcome dinner", "Reception", "Farewell brunch"] {
    for name in ["Chloe", "Zoe", "Kai"] {
      expected += ["{name} would have come with Arjun", "{event} · Arjun is only on the tree"]
    }
  }

  expect findings(tab, stranded) == expected
}

test "someone who's only on the tree causes no flag if their partner comes anyway" {
  all_clear = "Nobody misses an event because someone is only on the tree."
  tab = open_tab("/#fairness")
  expect tab.is_visible(all_clear)

  tab.click("Rules")
  edit_person(tab, "Usha", only_on_the_tree)
  expect totals(tab) == "16 40 33 20"
  tab.click("Fairness")
  expect tab.is_visible(all_clear)
}

test "whoever is only on the tree, just those who miss an event for that are flagged" (seed: u32) {
  var dice = random.new(seed), plan = sample_plan()
  for someone in copy plan.family.people {
    details = plan.family.details(someone.id) else panic("they're in the family")
    plan.family.update(someone.id, Details { ..details, is_tree_only: dice.below(4) == 0 })
    for edit each in plan.occasions { each.choose(someone.id, Choice.all.get(dice.below(30))) }
  }

  tab = open_wedding(plan, "/#fairness", "laptop")
  buttons = "[aria-label='{stranded}'] button"
  var total = 0
  for each in plan.occasions {
    expected = stranded_by_hand(plan.family, each).map(it => "Invite {it.0.short_name()}")
    expect tab.texts(css("{buttons}[aria-label$='({each.notice.name})']")) == expected
    total += expected.size
  }

  expect tab.count(css(buttons)) == total
}

test "an event's rules show such a flag even if it has no other" {
  tab = open_tab("/")
  show_event(tab, "Ceremony")
  expect tab.is_visible("No couples or siblings are split up.")
  edit_person(tab, "Sunil", only_on_the_tree)
  expect findings(tab, "Worth a second look")
    == ["Anita would have come with Sunil", "Ceremony · Sunil is only on the tree"]
  tab.click("Invite Anita (Ceremony)")
  expect totals(tab) == "16 40 32 20" and tab.is_visible("No couples or siblings are split up.")
}
