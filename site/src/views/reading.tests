// Helpers with which page tests work the page and read it back.
import csv
import json
import test_tabs { BrowserTab, css, open_blank_tab, open_tab }
import ../rules/plan { Plan, read_plan }

// The sample, as the page's first version saved it.
pub const first_backup: Str = embed "first_backup.json"

pub fn open_wedding(plan: Plan, address: Str, browser: Str) -> BrowserTab {
  tab = open_blank_tab(browser: browser)
  tab.store(:local, "wedding", json.encode(plan))
  tab.visit(address)
  tab
}

pub fn saved_plan(tab: BrowserTab) -> Plan {
  read_plan(tab.stored(:local, "wedding") else "") else panic("no wedding was saved")
}

pub fn totals(tab: BrowserTab) -> Text { tab.texts(css(".total")).join(" ") }

// The names on the trees and beside them that have a status, in alphabetical order.
pub fn drawn_as(tab: BrowserTab, status: Str) -> Text {
  tab.texts(css(".person[data-status={status}] .name")).sorted().join("; ")
}

pub fn disc(name: Str) -> Text { css(".person[aria-label^='{name}']") }

pub fn choose(tab: BrowserTab, name: Str, occasion: Str, choice: Str) {
  tab.press_in(disc(name), "enter")
  tab.click(css("dialog .choice[aria-label*=', {occasion}:']"))
  tab.click(choice)
  tab.click("Close")
}

pub fn start_afresh(tab: BrowserTab) {
  tab.click("Start your own wedding")
  tab.type("Your name", "Ada King")
  expect tab.is_disabled("Start")
  tab.type("Your partner’s name", "Bo Lund")
  tab.click("Start")
}

pub fn make_known_as(tab: BrowserTab, target: Str, known_as: Str) {
  tab.press_in(target, "enter")
  tab.click("Edit details")
  tab.type("Known as", known_as)
  tab.click("Save")
  tab.click("Close")
}

pub fn mark_as_only_on_the_tree(tab: BrowserTab, name: Str) {
  tab.press_in(disc(name), "enter")
  tab.click("Edit details")
  tab.press_in("Only on the tree, such as a relative who has died", "space")
  tab.click("Save")
  tab.click("Close")
}

pub fn findings(tab: BrowserTab, topic: Str) -> List<Text> {
  tab.texts(css("[aria-label='{topic}'] .finding :is(p, small)"))
}

// The sample under Rules, with every household's card marked as sent.
pub fn open_all_sent() -> BrowserTab {
  tab = open_tab("/#households")
  for button in ["Mark all as sent", "Rules"] { tab.click(button) }

  tab
}

// How many of the cards are Not sent, Sent and Changed. All of them have to be on show, since this
// checks that the filter's counts agree with them.
pub fn statuses(tab: BrowserTab) -> Text {
  shown = tab.texts(css(".household .status"))
  counts = ["Not sent", "Sent", "Changed"].map(status => shown.count(it => it == status))
  expect tab.texts(css("[aria-label=Status] button")).join(", ")
    == "All ({shown.size}), Not sent ({counts[0]}), Sent ({counts[1]}), Changed ({counts[2]})"
  counts.map(it => "{it}").join(" ")
}

pub fn changes(tab: BrowserTab) -> List<Text> { tab.texts(css(".changes li")) }

// The rows under the headings.
pub fn download_links(tab: BrowserTab) -> List<List<Text>> {
  tab.click("Download links")
  rows = csv.rows(tab.downloads().last()?.text() else "", ',')
  expect rows[0] == ["To", "Email", "Status", "Link"]
  copy rows[1..]
}

pub fn edit_the_brunch(tab: BrowserTab, field: Str, entry: Str) {
  tab.click("Rules")
  tab.click(css(".occasions .name", text: "Farewell brunch"))
  tab.click("Edit event")
  tab.type(field, entry)
  tab.click("Save")
  tab.click("Households")
}
