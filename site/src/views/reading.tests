// Helpers with which page tests read the page back.
import test_tabs { BrowserTab, css }

pub fn totals(tab: BrowserTab) -> Text { tab.texts(css(".total")).join(" ") }

// The names on the trees and beside them that have a status, in alphabetical order.
pub fn drawn_as(tab: BrowserTab, status: Str) -> Text {
  tab.texts(css(".person[data-status={status}] .name")).sorted().join("; ")
}
