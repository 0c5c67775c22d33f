// Helpers with which page tests open the page and work it. Those that read it are in reading.tests.
import json
import test_tabs { BrowserTab, css, open_blank_tab, open_tab }
import ../rules/plan { Plan }
import ./reading { downloaded_rows }

// The sample, as the page's first version saved it.
pub const first_backup: Str = embed "first_backup.json"

pub fn open_wedding(plan: Plan, address: Str, browser: Str) -> BrowserTab {
  tab = open_blank_tab(browser: browser)
  tab.store(:local, "wedding", json.encode(plan))
  tab.visit(address)
  tab
}

// The sample under Rules, with every household's card marked as sent.
pub fn open_all_sent() -> BrowserTab {
  tab = open_tab("/#households")
  for button in ["Mark all as sent", "Rules"] { tab.click(button) }

  tab
}

pub fn start_afresh(tab: BrowserTab) {
  tab.click("Start your own wedding")
  tab.type("Your name", "Ada King")
  expect tab.is_disabled("Start")
  tab.type("Your partner’s name", "Bo Lund")
  tab.click("Start")
}

pub const only_on_the_tree = "Only on the tree, such as a relative who has died"

// Each entry is a field's label, and what's put in it. The checkbox needs nothing, and is ticked.
pub fn fill_in(tab: BrowserTab, entries: [(Str, Str)]) {
  for (label, entry) in entries {
    if label == only_on_the_tree { tab.press_in(label, "space") } else { tab.type(label, entry) }
  }
}

// Finds someone by the start of their name, on the trees or in the Guests table. The couple are on
// both trees, so they're opened from the first.
pub fn open_sheet(tab: BrowserTab, name: Str) {
  named = ":is(.person, .guest)[aria-label^='{name}']"
  is_drawn_twice = tab.count(css(named)) > 1
  tab.press_in(
    css(if is_drawn_twice { ".trees section:first-child {named}" } else { named }),
    "enter",
  )
}

// The button is one on their sheet, such as "Edit details" or "Add a child".
pub fn open_form_for(tab: BrowserTab, name: Str, button: Str, entries: [(Str, Str)] = []) {
  open_sheet(tab, name)
  tab.click(button)
  fill_in(tab, entries)
}

// Saves the form, and closes the sheet that it was opened from.
pub fn save_person(tab: BrowserTab, name: Str, button: Str, entries: [(Str, Str)]) {
  open_form_for(tab, name, button, entries: entries)
  for step in ["Save", "Close"] { tab.click(step) }
}

pub fn edit_person(tab: BrowserTab, name: Str, label: Str, entry: Str = "") {
  save_person(tab, name, "Edit details", [(label, entry)])
}

pub fn remove_person(tab: BrowserTab, name: Str) {
  open_sheet(tab, name)
  tab.click("Remove {name}")
}

pub fn choose(tab: BrowserTab, name: Str, occasion: Str, choice: Str) {
  open_sheet(tab, name)
  tab.click(css("dialog .choice[aria-label*=', {occasion}:']"))
  tab.click(choice)
  tab.click("Close")
}

// An old wedding may have several events of one name, and `nth` counts those from 0.
pub fn show_event(tab: BrowserTab, name: Str, nth: Int = 0) {
  tab.click("Rules")
  var places = List<Int>()
  for at, shown in tab.texts(css(".occasions .name")) {
    if shown == name { places.push(at + 1) }
  }

  tab.click(css(".occasions [role=tab]:nth-of-type({places[nth]})"))
}

pub fn open_event_form(tab: BrowserTab, name: Str, nth: Int = 0) {
  show_event(tab, name, nth: nth)
  tab.click("Edit event")
}

pub fn edit_event(tab: BrowserTab, name: Str, label: Str, entry: Str, nth: Int = 0) {
  open_event_form(tab, name, nth: nth)
  tab.type(label, entry)
  tab.click("Save")
}

pub fn remove_event(tab: BrowserTab, name: Str) {
  open_event_form(tab, name)
  tab.click("Remove event")
}

// Fills in "Add event", and leaves it to be saved.
pub fn open_new_event(tab: BrowserTab, name: Str, model: Str) {
  for step in ["Rules", "Add event"] { tab.click(step) }
  fill_in(tab, [("Name", name), ("Start with", "The same guests as {model}")])
}

// This is for the third rule of the event on show, which at first is the sample's Reception.
pub fn set_age_limit(tab: BrowserTab, limit: Str) {
  tab.click("Rules")
  tab.type("Rule 3: age limit", limit)
  tab.press("enter")
}

// Fills in "Paste friends", and leaves it to be confirmed.
pub fn open_paste(tab: BrowserTab, lines: Str, group: Str = "") {
  for step in ["Guests", "Paste friends"] { tab.click(step) }
  fill_in(tab, [("Friend groups", group), ("One household on each line", lines)])
}

// The page then asks whether to open it.
pub fn choose_backup(tab: BrowserTab, text: Str) {
  tab.add_file("backup.json", "application/json", text.bytes)
  tab.click("Wedding file")
  tab.type("Open a backup", "backup.json")
}

// The rows under the headings.
pub fn download_links(tab: BrowserTab) -> List<List<Text>> {
  tab.click("Download links")
  rows = downloaded_rows(tab)
  expect rows[0] == ["To", "Email", "Status", "Link"]
  copy rows[1..]
}

// Goes to Households, and returns whom each card is to.
pub fn visit_cards(tab: BrowserTab) -> List<Text> {
  tab.visit("/#households")
  tab.texts(css(".addressees"))
}

pub fn copy_link(tab: BrowserTab, names: Str) -> Text {
  tab.click("Copy link for {names}")
  tab.copied() else panic("nothing was copied")
}

// Opens a whole link, or the address of a Preview, in a guest's own browser.
pub fn follow(link: Str, language: Str = "en-US") -> BrowserTab {
  phone = open_blank_tab(browser: "phone in {language}")
  phone.set_language(language)
  phone.visit(
    if link.strip_prefix("https://page.test") is some(path) { Text(path) } else { "/{link}" }
  )
  phone
}
