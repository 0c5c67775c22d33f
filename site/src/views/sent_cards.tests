// Marking cards as sent, and what they say afterward.
import test_tabs { BrowserTab, css, open_tab }
import ./reading { changes, findings, statuses, totals }
import ./steps {
  choose, copy_link, download_links, edit_event, edit_person, follow, only_on_the_tree,
  open_all_sent, save_person,
}

with test_tabs

const coles = "Usha Cole, Martin Cole, Isha Cole and Rohan Cole"

test "a card is marked for its people, however they're shown, and nothing else marks it" {
  tab = open_tab("/#households")
  link = tab.attribute("Preview for {coles}", "href")
  tab.click("Copy link for {coles}")
  for button in ["Print", "Download links"] { tab.click(button) }
  expect statuses(tab) == "17 0 0" and tab.is_disabled("Undo")
  tab.click("Mark as sent for {coles}")
  expect statuses(tab) == "16 1 0" and tab.attribute("Preview for {coles}", "href") == link
  tab.click("By guest")
  expect statuses(tab) == "37 4 0"
  tab.click("Mark as not sent for Rohan Cole")
  tab.click("By household")
  expect statuses(tab) == "16 0 1" and changes(tab) == ["Rohan has gained Ceremony"]
  tab.click("Undo")
  tab.reload()
  expect statuses(tab) == "16 1 0"
  tab.click("Mark as not sent for {coles}")
  expect statuses(tab) == "17 0 0"
}

test "a changed card lists who has gained or lost what, and which details have changed" {
  tab = open_tab("/#households")
  tab.click("Mark as sent for {coles}")
  tab.click("Rules")
  tab.click("Invite Rohan (Reception)")
  choose(tab, "Isha", "Ceremony", "Exclude by name")
  edit_person(tab, "Martin", only_on_the_tree)
  edit_event(tab, "Reception", "Name", "Party")
  tab.click("Households")
  expect statuses(tab) == "16 0 1"
  expect changes(tab) == [
    "Martin has lost Ceremony and Party",
    "Isha has lost Ceremony",
    "Rohan has gained Party",
    "The details of Party have changed",
  ]
}

test "marking all as sent is one step to undo" {
  tab = open_tab("/#households")
  tab.click("Mark as sent for {coles}")
  tab.click("Mark all as sent")
  expect statuses(tab) == "0 17 0"
  tab.click("Undo")
  expect statuses(tab) == "16 1 0"
  tab.reload()
  expect statuses(tab) == "16 1 0"
}

test "a new place changes an event's cards, and just those on show are marked or downloaded" {
  tab = open_all_sent()
  edit_event(tab, "Farewell brunch", "Room for how many guests", "30")
  tab.click("Households")
  expect statuses(tab) == "0 17 0"
  edit_event(tab, "Farewell brunch", "Place", "The Barn")
  tab.click("Households")
  expect statuses(tab) == "0 9 8"
  expect changes(tab) == List.filled(8, Text("The details of Farewell brunch have changed"))
  tab.click("By guest")
  expect statuses(tab) == "0 21 20"
  tab.click("By household")
  tab.click("Not sent (0)")
  expect tab.is_visible("No card has that status.") and tab.is_disabled("Mark all as sent")
  tab.click("Changed (8)")
  expect tab.texts(css(".household .status")) == List.filled(8, Text("Changed"))
  expect download_links(tab).map(it => it[0]) == tab.texts(css(".addressees"))
  tab.type("Find a guest", "Wendy")
  expect tab.is_visible("No card has both that name and that status.")
  tab.type("Find a guest", "Leela")
  expect tab.texts(css(".addressees")) == ["Leela Nair"]
  expect download_links(tab).map(it => it[..3].join("|")) == ["Leela Nair||Changed"]
  tab.click("Mark all as sent")
  tab.type("Find a guest", "")
  expect tab.count(css(".household")) == 7
  tab.click("All (17)")
  expect statuses(tab) == "0 10 7"
}

test "a printout has the cards of one status, and doesn't give it away" {
  set_time_limit(120s)
  tab = open_all_sent()
  edit_event(tab, "Farewell brunch", "Place", "The Barn")
  tab.click("Households")
  tab.click("Changed (8)")
  cards = tab.texts(css(".invitation"))
  tab.set_printing(true)
  expect cards.size == 8 and tab.screen().lines()[1..].join(" ") == cards.join(" ")
}

test "what someone holds follows them through a move or a new name" {
  tab = open_all_sent()
  edit_person(tab, "Ben", "Lives with", "Nobody")
  edit_person(tab, "Jess", "Name", "Jessica Rao")
  tab.click("Households")
  expect statuses(tab) == "0 18 0"
  tab.click("Rules")
  save_person(tab, "Jessica", "Add a child", [("Name", "Avi Rao"), ("Age on the day", "1")])
  expect totals(tab) == "16 42 34 20"
  tab.click("Households")
  expect statuses(tab) == "0 17 1" and changes(tab) == ["Avi has gained Ceremony"]
  tab.click("By guest")
  expect statuses(tab) == "1 41 0"
  tab.click("Not sent (1)")
  expect tab.texts(css(".addressees")) == ["Avi Rao"]
}

test "a row of links has just its card's addressees, and their addresses" {
  tab = open_all_sent()
  edit_person(tab, "Tara", "Email", "tara@example.com")
  edit_person(tab, "Rex", "Email", "rex@example.com")
  tab.click("Households")
  before = download_links(tab)
  expect before.size == 17
  expect before[5][..3] == ["Tara Rao and Rex Dalton", "tara@example.com,rex@example.com", "Sent"]

  tab.click("Rules")
  choose(tab, "Rex", "Ceremony", "Exclude by name")
  tab.click("Fairness")
  expect findings(tab, "Invited, then dropped")
    == ["Rex was invited, but isn’t now", "Ceremony · Excluded by name"]
  tab.click("Households")
  row = download_links(tab)[5]
  expect row[..3] == ["Tara Rao", "tara@example.com", "Changed"]
  preview = tab.attribute("Preview for Tara Rao and Rex Dalton", "href") else panic("it has a card")
  expect copy_link(tab, "Tara Rao and Rex Dalton") == row[3]
  for link in [row[3], preview] {
    expect follow(link).texts(css(".addressees, h3")) == ["Tara Rao", "Ceremony", "Reception"]
  }

  tab.click("Mark as sent for Tara Rao and Rex Dalton")
  expect statuses(tab) == "0 17 0"
  tab.click("Fairness")
  expect findings(tab, "Invited, then dropped").is_empty()
}

test "a shared address is listed once, and someone with no card has no row" {
  tab = open_tab("/")
  edit_person(tab, "Usha", "Email", "Coles@example.com")
  edit_person(tab, "Isha", "Email", "coles@EXAMPLE.com")
  choose(tab, "Rohan", "Ceremony", "Exclude by name")
  tab.click("Households")
  tab.type("Find a guest", "Cole")
  expect download_links(tab).map(it => it[..3].join("|"))
    == ["Usha Cole, Martin Cole and Isha Cole|Coles@example.com|Not sent"]
  tab.click("By guest")
  expect download_links(tab).map(it => it[..2].join("|"))
    == ["Usha Cole|Coles@example.com", "Martin Cole|", "Isha Cole|coles@EXAMPLE.com"]
}

// Each card and link, and the Guests table's CSV.
fn given_out(tab: BrowserTab) -> List<Text> {
  tab.click("Households")
  shown = tab.texts(css(".invitation")) + download_links(tab).map(it => it[3])
  for button in ["Guests", "Download CSV", "Rules"] { tab.click(button) }

  shown + [tab.downloads().last()?.text() else panic("it was downloaded")]
}

test "an address and a status change no card, no link and nothing in the guests' CSV" {
  tab = open_tab("/")
  before = given_out(tab)
  edit_person(tab, "Tara", "Email", "tara@example.com")
  for button in ["Households", "Mark all as sent"] { tab.click(button) }
  expect given_out(tab) == before
}
