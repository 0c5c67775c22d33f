import test_tabs { BrowserTab, css, open_tab }
import ./reading { choose, totals }

with test_tabs

fn findings(tab: BrowserTab, topic: Str) -> List<Text> {
  tab.texts(css("[aria-label='{topic}'] .finding :is(p, small)"))
}

test "an event's flags are listed under its rules, and each can be mended" {
  tab = open_tab("/")
  expect tab.texts(css(".finding p")) == [
    "Tara is invited, but not Rex",
    "Isha is invited, but not Rohan",
    "Lucas is invited, but not Poppy",
  ]
  tab.click("Stop excluding Rex (Reception)")
  tab.click("Invite Poppy (Reception)")
  expect tab.texts(css(".finding p")) == ["Isha is invited, but not Rohan"]
  expect totals(tab) == "16 41 36 20"
}

test "the fairness screen gathers every event's findings" {
  tab = open_tab("/")
  choose(tab, "Ben", "Ceremony", "Exclude by name")
  choose(tab, "Wendy", "Ceremony", "Exclude by name")
  tab.click("Fairness")
  expect findings(tab, "Split couples")
    == ["Tara is invited, but not Rex", "Reception · Excluded by name"]
  expect findings(tab, "Siblings treated differently") == [
    "Alice is invited, but not Ben",
    "Ceremony · Excluded by name",
    "Isha is invited, but not Rohan",
    "Reception · Too young for rule 3",
    "Lucas is invited, but not Poppy",
    "Reception · Too young for rule 3",
    "Raj is invited, but not Sunil",
    "Welcome dinner · Raj is one of your parents",
    "Meena is invited, but not Usha",
    "Welcome dinner · Meena is one of your parents",
    "Peter is invited, but not Ruth",
    "Welcome dinner · Peter is one of your parents",
    "Raj is invited, but not Sunil",
    "Farewell brunch · Raj is one of your parents",
    "Meena is invited, but not Usha",
    "Farewell brunch · Meena is one of your parents",
    "Peter is invited, but not Ruth",
    "Farewell brunch · Peter is one of your parents",
  ]
  expect findings(tab, "One side but not the other") == [
    "None of Priya’s cousins’ children are invited",
    "Reception · At least one is on the other side",
  ]
  expect findings(tab, "Invited to nothing") == ["Wendy Adams", "Friend (Choir)"]
  expect tab.texts(css("h3 .badge")) == ["1", "9", "1", "1"]
}
