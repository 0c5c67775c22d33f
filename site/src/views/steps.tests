// Helpers with which page tests open the page and work it. Those that read it are in reading.tests.
import csv
import json
import test_tabs { BrowserTab, css, open_blank_tab, open_tab }
import ../rules/plan { Plan }

// The sample, as the page's first version saved it.
pub const first_backup: Str = embed "first_backup.json"

pub fn open_wedding(plan: Plan, address: Str, browser: Str) -> BrowserTab {
  tab = open_blank_tab(browser: browser)
  tab.store(:local, "wedding", json.encode(plan))
  tab.visit(address)
  tab
}

// The sample under Rules, with every household's card marked as sent.
pub fn open_all_sent() -> BrowserTab {
  tab = open_tab("/#households")
  for button in ["Mark all as sent", "Rules"] { tab.click(button) }

  tab
}

pub fn start_afresh(tab: BrowserTab) {
  tab.click("Start your own wedding")
  tab.type("Your name", "Ada King")
  expect tab.is_disabled("Start")
  tab.type("Your partner’s name", "Bo Lund")
  tab.click("Start")
}

pub const only_on_the_tree = "Only on the tree, such as a relative who has died"

// Each entry is a field's label, and what's put in it. The checkbox needs nothing, and is ticked.
pub fn fill_in(tab: BrowserTab, entries: [(Str, Str)]) {
  for (label, entry) in entries {
    if label == only_on_the_tree { tab.press_in(label, "space") } else { tab.type(label, entry) }
  }
}

// Finds someone by the start of their name, on the trees or in the Guests table. The couple are on
// both trees, so they're opened from the first.
pub fn open_sheet(tab: BrowserTab, name: Str) {
  named = ":is(.person, .guest)[aria-label^='{name}']"
  is_drawn_twice = tab.count(css(named)) > 1
  tab.press_in(
    css(if is_drawn_twice { ".trees section:first-child {named}" } else { named }),
    "enter",
  )
}

// The button is one on their sheet, such as "Edit details" or "Add a child".
pub fn open_form_for(tab: BrowserTab, name: Str, button: Str, entries: [(Str, Str)] = []) {
  open_sheet(tab, name)
  tab.click(button)
  fill_in(tab, entries)
}

// Saves the form, and closes the sheet that it was opened from.
pub fn save_person(tab: BrowserTab, name: Str, button: Str, entries: [(Str, Str)]) {
  open_form_for(tab, name, button, entries: entries)
  for step in ["Save", "Close"] { tab.click(step) }
}

pub fn edit_person(tab: BrowserTab, name: Str, label: Str, entry: Str = "") {
  save_person(tab, name, "Edit details", [(label, entry)])
}

pub fn remove_person(tab: BrowserTab, name: Str) {
  open_sheet(tab, name)
  tab.click("Remove {name}")
}

pub fn choose(tab: BrowserTab, name: Str, occasion: Str, choice: Str) {
  open_sheet(tab, name)
  tab.click(css("dialog .choice[aria-label*=', {occasion}:']"))
  tab.click(choice)
  tab.click("Close")
}

pub fn edit_the_brunch(tab: BrowserTab, field: Str, entry: Str) {
  tab.click("Rules")
  tab.click(css(".occasions .name", text: "Farewell brunch"))
  tab.click("Edit event")
  tab.type(field, entry)
  tab.click("Save")
  tab.click("Households")
}

// The rows under the headings.
pub fn download_links(tab: BrowserTab) -> List<List<Text>> {
  tab.click("Download links")
  rows = csv.rows(tab.downloads().last()?.text() else "", ',')
  expect rows[0] == ["To", "Email", "Status", "Link"]
  copy rows[1..]
}
