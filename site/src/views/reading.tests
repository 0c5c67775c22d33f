// Helpers with which page tests read the page back. Those that work it are in steps.tests.
import test_tabs { BrowserTab, css }
import ../rules/plan { Plan, read_plan }

pub fn saved_plan(tab: BrowserTab) -> Plan {
  read_plan(tab.stored(:local, "wedding") else "") else panic("no wedding was saved")
}

pub fn totals(tab: BrowserTab) -> Text { tab.texts(css(".total")).join(" ") }

// The names on the trees and beside them that have a status, in alphabetical order.
pub fn drawn_as(tab: BrowserTab, status: Str) -> Text {
  tab.texts(css(".person[data-status={status}] .name")).sorted().join("; ")
}

pub fn disc(name: Str) -> Text { css(".person[aria-label^='{name}']") }

pub fn findings(tab: BrowserTab, topic: Str) -> List<Text> {
  tab.texts(css("[aria-label='{topic}'] .finding :is(p, small)"))
}

// How many of the cards are Not sent, Sent and Changed. All of them have to be on show, since this
// checks that the filter's counts agree with them.
pub fn statuses(tab: BrowserTab) -> Text {
  shown = tab.texts(css(".household .status"))
  counts = ["Not sent", "Sent", "Changed"].map(status => shown.count(it => it == status))
  expect tab.texts(css("[aria-label=Status] button")).join(", ")
    == "All ({shown.size}), Not sent ({counts[0]}), Sent ({counts[1]}), Changed ({counts[2]})"
  counts.map(it => "{it}").join(" ")
}

pub fn changes(tab: BrowserTab) -> List<Text> { tab.texts(css(".changes li")) }
