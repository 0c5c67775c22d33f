import test_tabs { css, open_tab }
import ./reading { drawn_as, totals }

with test_tabs

test "an event that starts from another keeps its exclusions, and takes its place by date" {
  tab = open_tab("/")
  tab.click("Add event")
  tab.type("Name", "Mehndi")
  tab.type("Date", "2027-06-10")
  tab.type("Start with", "The same guests as Reception")
  tab.click("Save")
  expect totals(tab) == "34 16 41 34 20" and tab.is_visible("Mehndi rules")
  expect drawn_as(tab, "excluded") == "Rex"
}

test "editing an event keeps its rules, and Escape drops the edit" {
  tab = open_tab("/")
  tab.click("Edit event")
  tab.type("Name", "Party")
  tab.press("escape")
  tab.click("Edit event")
  tab.type("Room for how many guests", "0")
  tab.click("Save")
  expect tab.is_visible("Reception rules") and tab.is_visible("34 too many")
}

test "with every event removed, a new one can still be added" {
  tab = open_tab("/")
  for _ in 0..4 {
    tab.click("Edit event")
    tab.click("Remove event")
  }

  expect tab.is_visible("There are no events yet.")
  tab.click("Add event")
  tab.type("Name", "Picnic")
  tab.click("Save")
  expect totals(tab) == "0"
}
