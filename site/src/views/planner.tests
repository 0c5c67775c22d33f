import test_tabs { css, open_tab, wait }
import ../rules/sample { sample_plan }
import ./reading { disc, totals }
import ./steps { edit_person, first_backup, open_sheet }

with test_tabs

test "changes can be undone and redone, by the buttons or the keys" {
  tab = open_tab("/")
  expect tab.is_disabled("Undo")
  tab.click("Remove rule 4")
  tab.click("Invite Poppy (Reception)")
  tab.click("Undo")
  expect totals(tab) == "16 41 30 20"
  tab.press("ctrl+z")
  expect totals(tab) == "16 41 34 20" and tab.is_disabled("Undo")
  tab.click("Redo")
  tab.press("ctrl+shift+z")
  expect totals(tab) == "16 41 31 20" and tab.is_disabled("Redo")
}

test "every screen fits a phone, and so does the whole of a tree" {
  set_time_limit(120s)
  tab = open_tab("/")
  tab.resize(390, 800)
  for name in ["Guests", "Fairness", "Households", "Rules"] {
    tab.click(name)
    expect not tab.overflows_horizontally(css("html"))
  }

  rightmost = tab.bounding_box(disc("Rohan"))
  expect rightmost.x + rightmost.width < 390.0
  tab.click(disc("Rohan"))
  expect tab.is_visible("Remove Rohan")
  tab.click("Close")
  tab.click("Guests")
  expect tab.bounding_box(css("h2")).y > 0.0
}

test "no screen breaks under random clicking and typing" {
  set_time_limit(120s)
  tab = open_tab("/#{each("rules", "guests", "fairness", "households")}")
  tab.run_random_steps(40)
}

fn expect_no_cut_name(shown: Str) {
  expect shown.contains("Dear") and not shown.replace("Quinn Vale", "").contains("Quinn")
}

test "wherever a name is shortened, it's to what that person is known as" {
  // Everyone has the same name, so its first word gives away any place that cuts it.
  var saved = Text(first_backup)
  for someone in sample_plan().family.people {
    saved = saved.replace("\"{someone.name}\"", `"Quinn Vale","known_as":"Dear"`)
  }

  tab = open_tab("/")
  tab.store(:local, "wedding", saved)
  expect Set.of(tab.texts(css(".initial"))).keys().sorted() == ["D", "♥\u{fe0e}", "✕"]
  tab.press_in(css(".person[data-status=excluded]"), "enter")
  expect_no_cut_name(tab.screen())
  tab.click(css("dialog .choice[aria-label*=', Ceremony:']"))
  expect_no_cut_name(tab.screen())
  for button in [
    "Exclude by name", "Add a parent", "Cancel", "Close", "Fairness", "Households", "Guests",
  ] {
    tab.click(button)
    expect_no_cut_name(tab.screen())
  }

  tab.click("Download CSV")
  expect_no_cut_name(tab.downloads()[0].text())
}

test "on a phone, a long name stays inside a sheet and leaves a flag room to be read" {
  set_time_limit(120s)
  tab = open_tab("/")
  tab.resize(390, 800)
  for name in ["Tara", "Rex"] {
    edit_person(tab, name, "Known as", "Our dear {name} from Yorkshire")
  }

  expect tab.bounding_box(css(".finding:first-child p")).width > 100.0
  open_sheet(tab, "Rex")
  wait(1s)
  reason = tab.bounding_box(css("dialog .choice[aria-label*=', Ceremony:']"))
  expect reason.x + reason.width < 390.0
}

test "every screen says so if the saved wedding can't be read, and only then" {
  tab = open_tab("/#{Screen.all[each(0..Screen.all.size)].name}")
  warning = "The wedding that was saved here can’t be read. If you have a backup, open that."
  expect not tab.is_visible(warning)
  tab.store(:local, "wedding", first_backup.first_bytes(500))
  expect tab.is_visible(warning)
}
