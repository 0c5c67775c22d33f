// Helpers with which page tests read the page back. Those that work it are in steps.tests.
import codec
import csv
import test_tabs { BrowserTab, css }
import ../rules/backup { read_plan }
import ../rules/plan { Plan }

pub const name_is_taken =
  "Another event has this name, so guests couldn’t tell them apart. Choose another."

pub fn saved_plan(tab: BrowserTab) -> Plan {
  read_plan(tab.stored(:local, "wedding") else "") else panic("no wedding was saved")
}

pub fn totals(tab: BrowserTab) -> Text { tab.texts(css(".total")).join(" ") }

// The names on the trees and beside them that have this standing, in alphabetical order.
pub fn drawn_as(tab: BrowserTab, standing: Str) -> Text {
  tab.texts(css(".person[data-status={standing}] .name")).sorted().join("; ")
}

pub fn disc(name: Str) -> Text { css(".person[aria-label^='{name}']") }

pub fn findings(tab: BrowserTab, topic: Str) -> List<Text> {
  tab.texts(css("[aria-label='{topic}'] .finding :is(p, small)"))
}

// How many of the cards are Not sent, Sent and Changed. All of them have to be on show, since this
// checks that the filter's counts agree with them.
pub fn statuses(tab: BrowserTab) -> Text {
  shown = tab.texts(css(".household .status"))
  counts = ["Not sent", "Sent", "Changed"].map(status => shown.count(it => it == status))
  expect tab.texts(css("[aria-label=Status] button")).join(", ")
    == "All ({shown.size}), Not sent ({counts[0]}), Sent ({counts[1]}), Changed ({counts[2]})"
  counts.map(it => "{it}").join(" ")
}

pub fn changes(tab: BrowserTab) -> List<Text> { tab.texts(css(".changes li")) }

// What the open form's menu with this label shows.
pub fn shown_in(tab: BrowserTab, label: Str) -> Text { tab.texts(label).join("") }

// A selector can't ask for a label's words, so this looks for where that label is today.
pub fn offered_in(tab: BrowserTab, label: Str) -> List<Text> {
  labels = "dialog .fields > label"
  at = tab.texts(css(labels)).find("{label} {shown_in(tab, label)}")
    else panic("no menu has that label")
  tab.texts(css("{labels}:nth-of-type({at + 1}) option"))
}

// All that a curious guest could find in a link. It's decoded here, and not by the page's own code.
pub fn hidden_in(link: Str) -> Text {
  encoded = link.cut_text("#invitation=").1 else panic("that isn't a card's link")
  (codec.from_base64(encoded) else panic("that isn't base64")).utf8_lossy()
}

pub fn paste_summary(tab: BrowserTab) -> Text { tab.texts(css(".summary p")).join(" ") }

pub fn downloaded_rows(tab: BrowserTab) -> List<List<Text>> {
  csv.rows(tab.downloads().last()?.text() else "", ',')
}
