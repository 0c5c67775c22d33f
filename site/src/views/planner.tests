import test_tabs { css, open_tab }
import ./reading { disc, totals }

with test_tabs

test "changes can be undone and redone, by the buttons or the keys" {
  tab = open_tab("/")
  expect tab.is_disabled("Undo")
  tab.click("Remove rule 4")
  tab.click("Invite Poppy (Reception)")
  tab.click("Undo")
  expect totals(tab) == "16 41 30 20"
  tab.press("ctrl+z")
  expect totals(tab) == "16 41 34 20" and tab.is_disabled("Undo")
  tab.click("Redo")
  tab.press("ctrl+shift+z")
  expect totals(tab) == "16 41 31 20" and tab.is_disabled("Redo")
}

test "two tabs share a wedding, and neither can undo the other's work" {
  (first, second) = (open_tab("/"), open_tab("/"))
  first.click("Remove rule 4")
  second.click("Invite Poppy (Reception)")
  expect totals(first) == "16 41 31 20" and totals(second) == "16 41 31 20"
  expect first.is_disabled("Undo")
}

test "every screen fits a phone, and so does the whole of a tree" {
  set_time_limit(120s)
  tab = open_tab("/")
  tab.resize(390, 800)
  for name in ["Guests", "Fairness", "Households", "Rules"] {
    tab.click(name)
    expect not tab.overflows_horizontally(css("html"))
  }

  rightmost = tab.bounding_box(disc("Rohan"))
  expect rightmost.x + rightmost.width < 390.0
  tab.click(disc("Rohan"))
  expect tab.is_visible("Remove Rohan")
  tab.click("Close")
  tab.click("Guests")
  expect tab.bounding_box(css("h2")).y > 0.0
}

test "no screen breaks under random clicking and typing" {
  set_time_limit(120s)
  tab = open_tab("/#{each("rules", "guests", "fairness", "households")}")
  tab.run_random_steps(40)
}
