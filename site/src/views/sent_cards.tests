// Marking cards as sent, and what they say afterward.
import test_tabs { BrowserTab, css, open_tab }
import ./reading { choose, mark_as_only_on_the_tree }

with test_tabs

const coles = "Usha Cole, Martin Cole, Isha Cole and Rohan Cole"

// How many of the cards on show are Not sent, Sent and Changed.
fn statuses(tab: BrowserTab) -> Text {
  shown = tab.texts(css(".household .badge"))
  ["Not sent", "Sent", "Changed"].map(status => "{shown.count(it => it == status)}").join(" ")
}

fn changes(tab: BrowserTab) -> List<Text> { tab.texts(css(".changes li")) }

test "a card is marked for its people, however they're shown, and nothing else marks it" {
  tab = open_tab("/#households")
  link = tab.attribute("Preview for {coles}", "href")
  tab.click("Copy link for {coles}")
  tab.click("Print")
  expect statuses(tab) == "17 0 0" and tab.is_disabled("Undo")
  tab.click("Mark as sent for {coles}")
  expect statuses(tab) == "16 1 0" and tab.attribute("Preview for {coles}", "href") == link
  tab.click("By guest")
  expect statuses(tab) == "37 4 0"
  tab.click("Mark as not sent for Rohan Cole")
  tab.click("By household")
  expect statuses(tab) == "16 0 1" and changes(tab) == ["Rohan has gained Ceremony"]
  tab.click("Undo")
  tab.reload()
  expect statuses(tab) == "16 1 0"
  tab.click("Mark as not sent for {coles}")
  expect statuses(tab) == "17 0 0"
}

test "a changed card lists who has gained or lost what, and which details have changed" {
  tab = open_tab("/#households")
  tab.click("Mark as sent for {coles}")
  tab.click("Rules")
  tab.click("Invite Rohan (Reception)")
  choose(tab, "Isha", "Ceremony", "Exclude by name")
  mark_as_only_on_the_tree(tab, "Martin")
  tab.click("Edit event")
  tab.type("Name", "Party")
  tab.click("Save")
  tab.click("Households")
  expect statuses(tab) == "16 0 1"
  expect changes(tab) == [
    "Martin has lost Ceremony and Party",
    "Isha has lost Ceremony",
    "Rohan has gained Party",
    "The details of Party have changed",
  ]
}

test "two tabs' markings are both kept" {
  (first, second) = (open_tab("/#households"), open_tab("/#households"))
  first.click("Mark as sent for {coles}")
  second.click("Mark as sent for Wendy Adams")
  expect statuses(first) == "15 2 0" and statuses(second) == "15 2 0"
}
