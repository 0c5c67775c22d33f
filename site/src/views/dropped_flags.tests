// The flags for people who were invited, and then dropped.
import test_tabs { BrowserTab, css }
import ./reading { changes, findings, statuses, totals }
import ./steps {
  choose, edit_person, only_on_the_tree, open_all_sent, open_new_event, remove_event, remove_person,
  set_age_limit, show_event,
}

with test_tabs

const topic = "Invited, then dropped"
const owens = "Owen Doyle, Marco Doyle, Lucas Doyle and Poppy Doyle"

fn flags(tab: BrowserTab) -> List<Text> {
  tab.click("Fairness")
  findings(tab, topic)
}

fn buttons(tab: BrowserTab) -> List<Text> { tab.texts(css("[aria-label='{topic}'] button")) }

fn cards(tab: BrowserTab) -> Text {
  tab.click("Households")
  statuses(tab)
}

fn row(name: Str, event: Str, cause: Str) -> List<Text> {
  ["{name} was invited, but isn’t now", "{event} · {cause}"]
}

test "those whom a new age limit drops are flagged first, until it's changed back" {
  tab = open_all_sent()
  set_age_limit(tab, "16")
  expected = ["Isha", "Lucas"].flat_map(name => row(name, "Reception", "Too young for rule 3"))
  expect totals(tab) == "16 41 32 20"
  expect findings(tab, "Worth a second look")
    == expected + ["Tara is invited, but not Rex", "Split couple · Excluded by name"]
  expect flags(tab) == expected and tab.texts(css("h3"))[0] == "{topic} 2"
  expect buttons(tab) == ["Invite Isha", "Mark as told", "Invite Lucas", "Mark as told"]
  expect cards(tab) == "0 15 2"
  expect changes(tab) == ["Isha has lost Reception", "Lucas has lost Reception"]
  set_age_limit(tab, "12")
  expect flags(tab).is_empty()
    and tab.is_visible("Nobody has lost an invitation that they were sent.")
  expect cards(tab) == "0 17 0"
}

test "a flag goes when its guest is invited, or is sent a new card" {
  tab = open_all_sent()
  set_age_limit(tab, "16")
  tab.click("Invite Isha (Reception)")
  expect totals(tab) == "16 41 33 20"
  expect cards(tab) == "0 16 1" and changes(tab) == ["Lucas has lost Reception"]
  tab.click("Mark as sent for {owens}")
  expect statuses(tab) == "0 17 0" and flags(tab).is_empty()
  tab.click("Rules")
  expect totals(tab) == "16 41 33 20"
  set_age_limit(tab, "12")
  expect totals(tab) == "16 41 34 20" and flags(tab).is_empty()
  expect cards(tab) == "0 16 1" and changes(tab) == ["Lucas has gained Reception"]
}

test "someone who's removed, or is only on the tree, is flagged and can only be told" {
  tab = open_all_sent()
  remove_person(tab, "Wendy")
  expect cards(tab) == "0 16 0"
  expect flags(tab) == row("Wendy", "Ceremony", "Wendy Adams has been removed")
  expect buttons(tab) == ["Mark as told"]
  tab.click("Mark as told: Wendy (Ceremony)")
  expect flags(tab).is_empty()

  tab.click("Rules")
  edit_person(tab, "Arjun", only_on_the_tree)
  var expected = List<Text>()
  for event in ["Welcome dinner", "Ceremony", "Reception", "Farewell brunch"] {
    expected += row("Arjun", event, "Arjun is only on the tree")
    if event == "Ceremony" { continue }
    expected += ["Chloe", "Zoe", "Kai"].flat_map(
      name => row(name, event, "Not invited by any rule")
    )
  }

  expect flags(tab) == expected and buttons(tab).size == 13 + 9
  tab.click("Mark as told: Arjun (Ceremony)")
  expect flags(tab) == expected[..8] + expected[10..]
  tab.click("Undo")
  expect flags(tab) == expected and cards(tab) == "0 15 1"
  tab.click("Changed (1)")
  expect tab.texts(css(".addressees")) == ["Chloe Rao, Zoe Rao and Kai Rao"]
}

test "a removed event is still named, and a new one isn't taken for it" {
  tab = open_all_sent()
  remove_event(tab, "Farewell brunch")
  before = flags(tab)
  expect before.size == 40
  expect before.count(it => it == "Farewell brunch · The event has been removed") == 20
  expect buttons(tab) == List.filled(20, Text("Mark as told")) and cards(tab) == "0 9 8"

  open_new_event(tab, "Picnic", "Welcome dinner")
  tab.click("Save")
  expect flags(tab) == before and cards(tab) == "0 9 8"
  expect changes(tab).filter(it => it.starts_with("Leela"))
    == ["Leela has gained Picnic", "Leela has lost Farewell brunch"]
  tab.click("Mark all as sent")
  expect statuses(tab) == "0 17 0" and flags(tab).is_empty()
}

test "a flag stays when its guest has no card to mark, and is an event's only one under Rules" {
  tab = open_all_sent()
  choose(tab, "Wendy", "Ceremony", "Exclude by name")
  tab.click("Households")
  tab.click("Mark as not sent for {owens}")
  tab.click("Mark all as sent")
  expect statuses(tab) == "0 16 0"
  show_event(tab, "Ceremony")
  expect findings(tab, "Worth a second look") == row("Wendy", "Ceremony", "Excluded by name")
  tab.click("Stop excluding Wendy (Ceremony)")
  expect tab.is_visible("No couples or siblings are split up.") and cards(tab) == "0 17 0"
}

test "a flag has the last name of a removed person, even once their event has gone too" {
  tab = open_all_sent()
  edit_person(tab, "Wendy", "Known as", "Wen")
  remove_person(tab, "Wen")
  remove_event(tab, "Ceremony")
  tab.reload()
  expect flags(tab).size == 2 * 41
  expect flags(tab)[2 * 38..2 * 39] == row("Wen", "Ceremony", "Wendy Adams has been removed")
}

test "marking a card as not sent clears its people's flags, until that's undone" {
  tab = open_all_sent()
  set_age_limit(tab, "16")
  expect totals(tab) == "16 41 32 20"
  tab.click("Households")
  tab.click("Mark as not sent for Usha Cole, Martin Cole, Isha Cole and Rohan Cole")
  expect statuses(tab) == "1 15 1"
  lucas = row("Lucas", "Reception", "Too young for rule 3")
  expect flags(tab) == lucas
  tab.click("Undo")
  expect flags(tab) == row("Isha", "Reception", "Too young for rule 3") + lucas
}
