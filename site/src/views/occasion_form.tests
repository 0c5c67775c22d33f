import test_tabs { BrowserTab, css, open_tab }
import ./reading { drawn_as, hidden_in, totals }
import ./steps {
  choose_backup, download_links, edit_event, first_backup, open_event_form, open_new_event,
  remove_event, show_event,
}

with test_tabs

test "an event that starts from another keeps its exclusions, and takes its place by date" {
  tab = open_tab("/")
  open_new_event(tab, "Mehndi", "Reception")
  tab.type("Date", "2027-06-10")
  tab.click("Save")
  expect totals(tab) == "34 16 41 34 20" and tab.is_visible("Mehndi rules")
  expect drawn_as(tab, "excluded") == "Rex"
}

test "editing an event keeps its rules, and Escape drops the edit" {
  tab = open_tab("/")
  tab.click("Edit event")
  tab.type("Name", "Party")
  tab.press("escape")
  tab.click("Edit event")
  tab.type("Room for how many guests", "0")
  tab.click("Save")
  expect tab.is_visible("Reception rules") and tab.is_visible("34 too many")
}

test "with every event removed, a new one can still be added" {
  tab = open_tab("/")
  for _ in 0..4 {
    tab.click("Edit event")
    tab.click("Remove event")
  }

  expect tab.is_visible("There are no events yet.")
  tab.click("Add event")
  tab.type("Name", "Picnic")
  tab.click("Save")
  expect totals(tab) == "0"
}

test "saving an event's room keeps the place that another tab has given it" {
  (editing, other) = (open_tab("/"), open_tab("/"))
  for each in [editing, other] { each.click("Edit event") }
  other.type("Place", "The Barn")
  other.click("Save")
  editing.type("Room for how many guests", "50")
  editing.click("Save")
  expect other.is_visible("16 of 50 left")
  other.click("Edit event")
  expect other.value("Place") == "The Barn"
}

test "an event's form keeps what was typed when another tab removes or renames the event" {
  (editing, other) = (open_tab("/"), open_tab("/"))
  for each in [editing, other] { each.click("Edit event") }
  editing.type("Place", "The Barn")
  other.type("Name", "Party")
  other.click(each("Save", "Remove event"))
  expect editing.is_disabled("Save") and editing.is_disabled("Remove event")
  expect editing.value("Place") == "The Barn"
  expect editing.is_visible("Another tab has removed or renamed this event, so it can’t be saved.")
}

test "an event that's shown in place of a removed one is still shown when its date changes" {
  tab = open_tab("/")
  tab.click("Edit event")
  tab.click("Remove event")
  tab.click("Edit event")
  tab.type("Date", "2027-06-20")
  tab.click("Save")
  expect tab.texts(css("h2")) == ["Welcome dinner rules"]
}

test "however an event comes to be shown, it stays while it's moved past the others" {
  set_time_limit(120s)
  tab = open_tab("/")
  match each("at first", "picked", "left over", "opened") {
    "picked" => show_event(tab, "Ceremony")
    "left over" => for button in ["Edit event", "Remove event"] { tab.click(button) }
    "opened" =>
      tab.store(:local, "wedding", first_backup.replace(`"id":3,"notice"`, `"id":9,"notice"`))
    else => {}
  }

  shown = tab.texts(css("h2"))
  for day in ["2027-06-01", "2027-06-30"] {
    tab.click("Edit event")
    tab.type("Date", day)
    tab.click("Save")
    expect tab.texts(css("h2")) == shown
  }
}

const name_is_taken =
  "Another event has this name, so guests couldn’t tell them apart. Choose another."

fn event_names(tab: BrowserTab) -> Text { tab.texts(css(".occasions .name")).join(", ") }

test "an event can't be given another's name, until that one is removed" {
  set_time_limit(120s)
  tab = open_tab("/")
  for (was, name) in [("Welcome dinner", "Dinner"), ("Dinner", "DINNER")] {
    edit_event(tab, was, "Name", name)
    expect event_names(tab) == "{name}, Ceremony, Reception, Farewell brunch"
  }

  if each(false, true) {
    tab.click("Add event")
  } else {
    open_event_form(tab, "Reception")
    tab.type("Place", "The Barn")
  }

  tab.type("Name", " dinner ")
  expect tab.is_visible(name_is_taken) and tab.is_disabled("Save")
  tab.type("Name", "Saturday dinner")
  expect not tab.is_visible(name_is_taken)
  tab.click("Save")
  remove_event(tab, "DINNER")
  tab.click("Add event")
  tab.type("Name", "Dinner")
  tab.click("Save")
  expect event_names(tab).contains("Saturday dinner") and event_names(tab).ends_with(", Dinner")
}

test "an event's form refuses a name that another tab has just used" {
  (slow, quick) = (open_tab("/"), open_tab("/"))
  slow.click(each("Add event", "Edit event"))
  quick.click("Add event")
  for tab in [slow, quick] { tab.type("Name", "Picnic") }
  quick.click("Save")
  expect slow.is_visible(name_is_taken) and slow.is_disabled("Save")
}

test "a backup with two events of one name opens, with a warning until they differ" {
  set_time_limit(120s)
  warning =
    "More than one event is called “Dinner”, so a card’s note can mislead. Rename one under Rules."
  backup = first_backup.replace("Welcome dinner", "Dinner").replace("Reception", "Dinner")
  tab = open_tab("/")
  choose_backup(tab, backup)
  tab.click("Open")
  expect totals(tab) == "16 41 34 20"
  for nth, place in ["The Barn", "The Loft"] { edit_event(tab, "Dinner", "Place", place, nth: nth) }

  tab.click("Households")
  expect tab.texts(css("main .alert")) == [warning]
  hidden = hidden_in(download_links(tab)[0][3])
  expect hidden.contains("The Barn") and hidden.contains("The Loft")
  expect not hidden.contains("More than one")
  edit_event(tab, "Dinner", "Name", "Party", nth: 1)
  tab.click("Households")
  expect tab.count(css("main .alert")) == 0
}
