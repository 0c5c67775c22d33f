import test_tabs { css, open_tab }
import ./reading { drawn_as, first_backup, totals }

with test_tabs

test "an event that starts from another keeps its exclusions, and takes its place by date" {
  tab = open_tab("/")
  tab.click("Add event")
  tab.type("Name", "Mehndi")
  tab.type("Date", "2027-06-10")
  tab.type("Start with", "The same guests as Reception")
  tab.click("Save")
  expect totals(tab) == "34 16 41 34 20" and tab.is_visible("Mehndi rules")
  expect drawn_as(tab, "excluded") == "Rex"
}

test "editing an event keeps its rules, and Escape drops the edit" {
  tab = open_tab("/")
  tab.click("Edit event")
  tab.type("Name", "Party")
  tab.press("escape")
  tab.click("Edit event")
  tab.type("Room for how many guests", "0")
  tab.click("Save")
  expect tab.is_visible("Reception rules") and tab.is_visible("34 too many")
}

test "with every event removed, a new one can still be added" {
  tab = open_tab("/")
  for _ in 0..4 {
    tab.click("Edit event")
    tab.click("Remove event")
  }

  expect tab.is_visible("There are no events yet.")
  tab.click("Add event")
  tab.type("Name", "Picnic")
  tab.click("Save")
  expect totals(tab) == "0"
}

test "saving an event's room keeps the place that another tab has given it" {
  (editing, other) = (open_tab("/"), open_tab("/"))
  for each in [editing, other] { each.click("Edit event") }
  other.type("Place", "The Barn")
  other.click("Save")
  editing.type("Room for how many guests", "50")
  editing.click("Save")
  expect other.is_visible("16 of 50 left")
  other.click("Edit event")
  expect other.value("Place") == "The Barn"
}

test "an event's form keeps what was typed when another tab removes or renames the event" {
  (editing, other) = (open_tab("/"), open_tab("/"))
  for each in [editing, other] { each.click("Edit event") }
  editing.type("Place", "The Barn")
  other.type("Name", "Party")
  other.click(each("Save", "Remove event"))
  expect editing.is_disabled("Save") and editing.is_disabled("Remove event")
  expect editing.value("Place") == "The Barn"
  expect editing.is_visible("Another tab has removed or renamed this event, so it can’t be saved.")
}

test "an event that's shown in place of a removed one is still shown when its date changes" {
  tab = open_tab("/")
  tab.click("Edit event")
  tab.click("Remove event")
  tab.click("Edit event")
  tab.type("Date", "2027-06-20")
  tab.click("Save")
  expect tab.texts(css("h2")) == ["Welcome dinner rules"]
}

test "however an event comes to be shown, it stays while it's moved past the others" {
  set_time_limit(120s)
  tab = open_tab("/")
  match each("at first", "picked", "left over", "opened") {
    "picked" => tab.click(css(".occasions .name", text: "Ceremony"))
    "left over" => for button in ["Edit event", "Remove event"] { tab.click(button) }
    "opened" =>
      tab.store(:local, "wedding", first_backup.replace(`"id":3,"notice"`, `"id":9,"notice"`))
    else => {}
  }

  shown = tab.texts(css("h2"))
  for day in ["2027-06-01", "2027-06-30"] {
    tab.click("Edit event")
    tab.type("Date", day)
    tab.click("Save")
    expect tab.texts(css("h2")) == shown
  }
}
