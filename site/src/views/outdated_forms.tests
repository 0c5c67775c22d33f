// A form that adds someone, or an event, while another tab changes whom or what it's about.
import test_tabs { BrowserTab, css, open_tab }
import ./reading { choose, disc, start_afresh, totals }

with test_tabs

const person_has_changed = "Another tab has changed who this is about, so it can’t be saved."

const event_has_changed =
  "Another tab has removed or renamed the event that this starts with, so it can’t be saved."

fn begin(tab: BrowserTab, button: Str, relative: Str, name: Str) {
  tab.press_in(disc(relative), "enter")
  tab.click(button)
  tab.type("Name", name)
}

test "a relative isn't added to whoever has their place in the wedding that another tab opens" {
  set_time_limit(120s)
  tab = open_tab("/")
  start_afresh(tab)
  for button in ["Guests", "Paste friends"] { tab.click(button) }
  tab.type("One household on each line", "Al One\nBen Two\nCy Three\nDi Four")
  for button in ["Add 4 friends", "Rules"] { tab.click(button) }
  (button, relative) = each(("Add a child", "Di"), ("Add a partner", "Di"), ("Add a parent", "Cy"))
  begin(tab, button, relative, "Ed Five")
  other = open_tab("/")
  for step in ["Wedding file", "Open the sample", "Open"] { other.click(step) }
  expect tab.is_visible(person_has_changed) and tab.is_disabled("Save")
  expect not tab.has_text(css("dialog:has(form) :is(h2, .warning)"), "Leela")
  tab.press_in("Name", "enter")
  expect totals(other) == "16 41 34 20" and tab.value("Name") == "Ed Five"
}

test "a relative isn't added once another tab has removed or renamed whom they're linked to" {
  set_time_limit(120s)
  (button, relative, changed) = each(
    ("Add a child", "Wendy", "Wendy"),
    ("Add a parent", "Hugo", "Hugo"),
    ("Add a sibling", "Isha", "Usha"),
  )
  (tab, other) = (open_tab("/"), open_tab("/"))
  begin(tab, button, relative, "Ed Five")
  other.press_in(disc(changed), "enter")
  if changed == "Hugo" {
    other.click("Edit details")
    other.type("Name", "Ian Wells")
    other.click("Save")
  } else {
    other.click("Remove {changed}")
  }

  expect tab.is_visible(person_has_changed) and tab.is_disabled("Save")
}

test "an event isn't added once another tab has removed or renamed the one that it starts with" {
  set_time_limit(120s)
  (tab, other) = (open_tab("/"), open_tab("/"))
  tab.click("Add event")
  tab.type("Name", "Picnic")
  tab.type("Start with", "The same guests as Welcome dinner")
  other.click(css(".occasions .name", text: "Welcome dinner"))
  other.click("Edit event")
  other.type("Name", "Drinks")
  other.click(each("Remove event", "Save"))
  expect tab.is_visible(event_has_changed) and tab.is_disabled("Save")
  tab.type("Start with", "The same guests as Reception")
  tab.click("Save")
  expect totals(other).ends_with("41 34 20 34")
}

test "another tab's other changes don't stop a relative or an event from being added" {
  set_time_limit(120s)
  (tab, other) = (open_tab("/"), open_tab("/"))
  is_event = each(false, true)
  if is_event {
    tab.click("Add event")
    tab.type("Name", "Picnic")
    tab.type("Start with", "The same guests as Welcome dinner")
  } else {
    begin(tab, "Add a child", "Arjun", "Ivy Rao")
    tab.type("Age on the day", "5")
  }

  choose(other, "Zoe", "Welcome dinner", "Exclude by name")
  tab.click("Save")
  expect totals(other) == if is_event { "15 41 34 20 15" } else { "16 42 35 21" }
}
