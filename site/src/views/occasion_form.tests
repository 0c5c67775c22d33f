import test_tabs { BrowserTab, css, open_tab }
import ./reading { drawn_as, hidden_in, name_is_taken, totals }
import ./steps {
  choose_backup, download_links, edit_event, first_backup, open_event_form, open_new_event,
  remove_event, show_event,
}

with test_tabs

test "an event that starts from another keeps its exclusions, and takes its place by date" {
  tab = open_tab("/")
  open_new_event(tab, "Mehndi", "Reception")
  tab.type("Date", "2027-06-10")
  tab.click("Save")
  expect totals(tab) == "34 16 41 34 20" and tab.is_visible("Mehndi rules")
  expect drawn_as(tab, "excluded") == "Rex"
}

test "editing an event keeps its rules, and Escape drops the edit" {
  tab = open_tab("/")
  tab.click("Edit event")
  tab.type("Name", "Party")
  tab.press("escape")
  tab.click("Edit event")
  tab.type("Room for how many guests", "0")
  tab.click("Save")
  expect tab.is_visible("Reception rules") and tab.is_visible("34 too many")
}

test "with every event removed, a new one can still be added" {
  tab = open_tab("/")
  for _ in 0..4 {
    tab.click("Edit event")
    tab.click("Remove event")
  }

  expect tab.is_visible("There are no events yet.")
  tab.click("Add event")
  tab.type("Name", "Picnic")
  tab.click("Save")
  expect totals(tab) == "0"
}

test "an event that's shown in place of a removed one is still shown when its date changes" {
  tab = open_tab("/")
  tab.click("Edit event")
  tab.click("Remove event")
  tab.click("Edit event")
  tab.type("Date", "2027-06-20")
  tab.click("Save")
  expect tab.texts(css("h2")) == ["Welcome dinner rules"]
}

test "however an event comes to be shown, it stays while it's moved past the others" {
  set_time_limit(120s)
  tab = open_tab("/")
  match each("at first", "picked", "left over", "opened") {
    "picked" => show_event(tab, "Ceremony")
    "left over" => for button in ["Edit event", "Remove event"] { tab.click(button) }
    "opened" =>
      tab.store(:local, "wedding", first_backup.replace(`"id":3,"notice"`, `"id":9,"notice"`))
    else => {}
  }

  shown = tab.texts(css("h2"))
  for day in ["2027-06-01", "2027-06-30"] {
    tab.click("Edit event")
    tab.type("Date", day)
    tab.click("Save")
    expect tab.texts(css("h2")) == shown
  }
}

fn event_names(tab: BrowserTab) -> Text { tab.texts(css(".occasions .name")).join(", ") }

test "an event can't be given another's name, until that one is removed" {
  set_time_limit(120s)
  tab = open_tab("/")
  for (was, name) in [("Welcome dinner", "Dinner"), ("Dinner", "DINNER")] {
    edit_event(tab, was, "Name", name)
    expect event_names(tab) == "{name}, Ceremony, Reception, Farewell brunch"
  }

  if each(false, true) {
    tab.click("Add event")
  } else {
    open_event_form(tab, "Reception")
    tab.type("Place", "The Barn")
  }

  tab.type("Name", " dinner ")
  expect tab.is_visible(name_is_taken) and tab.is_disabled("Save")
  tab.type("Name", "Saturday dinner")
  expect not tab.is_visible(name_is_taken)
  tab.click("Save")
  remove_event(tab, "DINNER")
  tab.click("Add event")
  tab.type("Name", "Dinner")
  tab.click("Save")
  expect event_names(tab).contains("Saturday dinner") and event_names(tab).ends_with(", Dinner")
}

test "a backup with two events of one name opens, with a warning until they differ" {
  set_time_limit(120s)
  warning =
    "More than one event is called “Dinner”, so a card’s note can mislead. Rename one under Rules."
  backup = first_backup.replace("Welcome dinner", "Dinner").replace("Reception", "Dinner")
  tab = open_tab("/")
  choose_backup(tab, backup)
  tab.click("Open")
  expect totals(tab) == "16 41 34 20"
  for nth, place in ["The Barn", "The Loft"] { edit_event(tab, "Dinner", "Place", place, nth: nth) }

  tab.click("Households")
  expect tab.texts(css("main .alert")) == [warning]
  hidden = hidden_in(download_links(tab)[0][3])
  expect hidden.contains("The Barn") and hidden.contains("The Loft")
  expect not hidden.contains("More than one")
  edit_event(tab, "Dinner", "Name", "Party", nth: 1)
  tab.click("Households")
  expect tab.count(css("main .alert")) == 0
}
