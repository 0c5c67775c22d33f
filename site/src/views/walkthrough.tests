import test_tabs { css, open_tab }
import ./reading { findings, statuses, totals }
import ./steps { open_sheet, set_age_limit }

test "README.md's example, from a rule to the cards, works as it's shown" with test_tabs {
  set_time_limit(120s)
  tab = open_tab("/")
  expect tab.is_visible("Reception rules") and totals(tab) == "16 41 34 20"
  open_sheet(tab, "Rohan")
  expect tab.texts(css("dialog .reason"))[2] == "Too young for rule 3"
  tab.click("Close")

  set_age_limit(tab, "10")
  expect totals(tab) == "16 41 35 20"

  tab.click("Fairness")
  expect tab.is_visible("Lucas is invited, but not Poppy")
  for button in ["Invite Poppy (Reception)", "Rules"] { tab.click(button) }
  expect totals(tab) == "16 41 36 20"

  coles = "[aria-label^='Usha Cole']"
  tab.click("Households")
  expect tab.texts(css("{coles} .entry h3")) == ["Ceremony", "Reception"]
  tab.click("Mark all as sent")

  set_age_limit(tab, "12")
  expect findings(tab, "Worth a second look")[0] == "Rohan was invited, but isn’t now"

  tab.click("Households")
  expect statuses(tab) == "0 16 1"
  expect tab.texts(css("{coles} .note"))
    == ["This card replaces your last one. Rohan is no longer invited to the Reception."]
}
