import test_tabs { css, open_tab, wait }
import ./reading { totals }
import ./steps { open_paste }

with test_tabs

test "a guest can be found, and invited from their row" {
  tab = open_tab("/#guests")
  expect tab.is_visible("41 guests")
  tab.type(css("input[type=search]"), "rex")
  wait(1s)
  expect tab.texts(css(".reason")) == [
    "Not invited by any rule",
    "Comes with Tara, by rule 1",
    "Excluded by name",
    "Not invited by any rule",
  ]
  tab.click("Rex Dalton, Farewell brunch: Not invited by any rule")
  tab.click("Invite by name")
  tab.click("Rules")
  expect totals(tab) == "16 41 34 21"
}

test "the spreadsheet has a row for each guest" {
  tab = open_tab("/#guests")
  tab.click("Download CSV")
  lines = tab.downloads()[0].text().replace("\"", "").lines().map(it => Text(it))
  expect lines.size == 42
  expect lines[0].ends_with(
    "Name,Who they are,Age,Welcome dinner,Ceremony,Reception,Farewell brunch"
  )
  expect lines.has("Rex Dalton,Tara’s partner,,no,yes,no,no")
  expect lines.has("Isha Cole,Priya’s first cousin,15,no,yes,yes,no")
}

test "pasted friends arrive in their households, pairs and group, as one step to undo" {
  tab = open_tab("/#guests")
  open_paste(tab, "Ann Lee & Bo Chan & Kim Lee\nCy Young")
  tab.type("Friend groups", "University,")
  tab.click("Add 4 friends")
  tab.click("Households")
  expect tab.count(css(".invitation")) == 19
  tab.click("Rules")
  expect totals(tab) == "16 45 38 24" and tab.count(css(".pairs .couple")) == 3
  tab.click("Undo")
  expect totals(tab) == "16 41 34 20"
}
