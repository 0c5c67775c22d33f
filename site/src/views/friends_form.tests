import test_tabs { BrowserTab, css, open_tab }
import ./reading { totals }

with test_tabs

const confirm = css("dialog button.primary")

fn fill_in(tab: BrowserTab, lines: Str, group: Str) {
  tab.click("Guests")
  tab.click("Paste friends")
  tab.type("Friend groups", group)
  tab.type("One household on each line", lines)
}

// The number of guests, and then each head count.
fn counts(tab: BrowserTab) -> Text {
  tab.click("Guests")
  guests = tab.texts(css("hgroup h2")).join("")
  tab.click("Rules")
  "{guests}: {totals(tab)}"
}

// Whom each of a guest's cards is to, and whom its events are for.
fn cards(tab: BrowserTab, name: Str) -> List<Text> {
  tab.click("Households")
  tab.type("Find a guest", name)
  tab.texts(css(".addressees, .only"))
}

test "a pasted friend who's already in the wedding is counted once, and stays excluded" {
  tab = open_tab("/")
  fill_in(tab, "Dan Okafor\nRex Dalton", "University")
  tab.click(confirm)
  expect counts(tab) == "41 guests: 16 41 34 22"
  expect cards(tab, "Rex") == ["Tara Rao and Rex Dalton", "For Tara Rao"]
  tab.click("Undo")
  expect counts(tab) == "41 guests: 16 41 34 20"
}
