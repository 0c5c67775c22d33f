// A form can't be saved once another tab has changed whom or what it's about.
import json
import test_tabs { BrowserTab, css, open_tab }
import ../../rules/family { Details }
import ../../rules/forms { try_edit_person }
import ../../rules/plan { Plan }
import ../reading { name_is_taken, saved_plan, shown_in, totals }
import ../steps {
  choose, edit_person, fill_in, open_event_form, open_form_for, open_new_event, open_paste,
  open_wedding, remove_person, start_afresh,
}

with test_tabs

const person_has_changed = "Another tab has changed who this is about, so it can’t be saved."

const event_has_changed =
  "Another tab has removed or renamed the event that this starts with, so it can’t be saved."

test "a relative isn't added to whoever has their place in the wedding that another tab opens" {
  set_time_limit(120s)
  tab = open_tab("/")
  start_afresh(tab)
  open_paste(tab, "Al One\nBen Two\nCy Three\nDi Four")
  for button in ["Add 4 friends", "Rules"] { tab.click(button) }
  (button, relative) = each(("Add a child", "Di"), ("Add a partner", "Di"), ("Add a parent", "Cy"))
  open_form_for(tab, relative, button, entries: [("Name", "Ed Five")])
  other = open_tab("/")
  for step in ["Wedding file", "Open the sample", "Open"] { other.click(step) }
  expect tab.is_visible(person_has_changed) and tab.is_disabled("Save")
  expect not tab.has_text(css("dialog:has(form) :is(h2, .warning)"), "Leela")
  tab.press_in("Name", "enter")
  expect totals(other) == "16 41 34 20" and tab.value("Name") == "Ed Five"
}

test "a relative isn't added once another tab has removed or renamed whom they're linked to" {
  set_time_limit(120s)
  (button, relative, changed) = each(
    ("Add a child", "Wendy", "Wendy"),
    ("Add a parent", "Hugo", "Hugo"),
    ("Add a sibling", "Isha", "Usha"),
  )
  (tab, other) = (open_tab("/"), open_tab("/"))
  open_form_for(tab, relative, button, entries: [("Name", "Ed Five")])
  if changed == "Hugo" {
    edit_person(other, changed, "Name", "Ian Wells")
  } else {
    remove_person(other, changed)
  }

  expect tab.is_visible(person_has_changed) and tab.is_disabled("Save")
}

test "an event isn't added once another tab has removed or renamed the one that it starts with" {
  set_time_limit(120s)
  (tab, other) = (open_tab("/"), open_tab("/"))
  open_new_event(tab, "Picnic", "Welcome dinner")
  open_event_form(other, "Welcome dinner")
  other.type("Name", "Drinks")
  other.click(each("Remove event", "Save"))
  expect tab.is_visible(event_has_changed) and tab.is_disabled("Save")
  expect shown_in(tab, "Start with") == "Welcome dinner (removed or renamed)"
  tab.type("Start with", "The same guests as Reception")
  tab.click("Save")
  expect totals(other).ends_with("41 34 20 34")
}

test "another tab's other changes don't stop a relative or an event from being added" {
  set_time_limit(120s)
  (tab, other) = (open_tab("/"), open_tab("/"))
  is_event = each(false, true)
  if is_event {
    open_new_event(tab, "Picnic", "Welcome dinner")
  } else {
    open_form_for(tab, "Arjun", "Add a child")
    fill_in(tab, [("Name", "Ivy Rao"), ("Age on the day", "5")])
  }

  choose(other, "Zoe", "Welcome dinner", "Exclude by name")
  tab.click("Save")
  expect totals(other) == if is_event { "15 41 34 20 15" } else { "16 42 35 21" }
}

const menus: List<Text> = ["Parent", "Other parent", "Comes as a pair with", "Lives with"]

fn small_wedding() -> Plan {
  var plan = Plan("Ada", "Bo")
  gran = plan.add_person(Details { name: "Gran" })
  plan.add_person(Details { name: "Mum", parents: [gran] })
  plan.add_person(Details { name: "Pat" })
  plan
}

// What each of the form's menus shows.
fn chosen(tab: BrowserTab) -> List<Text> { menus.map(it => shown_in(tab, it)) }

fn changed(name: Str, change: Str) -> Plan {
  var plan = small_wedding()
  id = plan.family.people.first_where(it => it.name == name)?.id else panic("nobody has that name")
  opened = plan.family.details(id) else panic("they're in the family")
  match change {
    "remove" => plan.remove_person(id)
    "rename" => try_edit_person(edit plan, id, opened, Details { ..opened, name: "Stranger" })
    else => try_edit_person(edit plan, id, opened, Details { ..opened, age: 50, known_as: "Dear" })
  }

  plan
}

test "any form that adds someone is refused just when someone it means is removed or renamed" {
  set_time_limit(120s)
  button = each("Add someone", "Add a child", "Add a partner", "Add a sibling", "Add a parent")
  tab = open_wedding(small_wedding(), "/#guests", "laptop")
  if button != "Add someone" { tab.click("Mum") }
  tab.click(button)
  tab.type("Name", "Jo")
  if menus.get(each(0..=menus.size)) is some(menu) { tab.type(menu, "Pat") }
  shown = chosen(tab)
  for name in ["Gran", "Mum", "Pat"] {
    is_meant = shown.has(name) or (name == "Mum" and button != "Add someone")
    for change in ["remove", "rename", "edit"] {
      tab.store(:local, "wedding", json.encode(changed(name, change)))
      is_refused = is_meant and change != "edit"
      expect tab.is_disabled("Save") == is_refused
      expect tab.is_visible(person_has_changed) == is_refused
      expect not chosen(tab).has("Stranger")
    }
  }
}

test "someone whom another tab has renamed can be chosen under their new name" {
  tab = open_wedding(small_wedding(), "/#guests", "laptop")
  tab.click("Add someone")
  fill_in(tab, [("Name", "Jo"), ("Age on the day", "5"), ("Parent", "Pat")])
  tab.store(:local, "wedding", json.encode(changed("Pat", "rename")))
  expect shown_in(tab, "Parent") == "Pat (removed or renamed)"
  tab.type("Other parent", "Stranger")
  expect tab.is_disabled("Save")
  tab.type("Parent", "Mum")
  expect chosen(tab) == ["Mum", "Stranger", "Nobody", "Mum"]
  tab.click("Save")
  family = saved_plan(tab).family
  jo = family.people.last() else panic("Jo was saved")
  expect jo.parents.map(id => family.short_name(id)) == ["Mum", "Stranger"]
}

test "a parent isn't added to someone whom another tab has given two" {
  set_time_limit(120s)
  (slow, quick) = (open_tab("/"), open_tab("/"))
  for tab in [slow, quick] {
    open_form_for(tab, "Meena", "Add a parent", entries: [("Name", "Hari Nair")])
  }

  quick.click("Save")
  expect slow.is_disabled("Save")
}

test "a form isn't saved over someone in the wedding that another tab has started" {
  set_time_limit(120s)
  editing = open_tab("/")
  open_form_for(editing, "Kamala", "Edit details")
  editing.type("Age on the day", "87")
  other = open_tab("/")
  start_afresh(other)
  open_paste(other, "Ann Lee\nBo Chan")
  other.click("Add 2 friends")
  editing.click("Close")
  expect editing.is_disabled("Save") and editing.value("Age on the day") == "87"
  expect editing.is_visible(person_has_changed)
}

test "an event's form keeps what was typed when another tab removes or renames the event" {
  (editing, other) = (open_tab("/"), open_tab("/"))
  for each in [editing, other] { each.click("Edit event") }
  editing.type("Place", "The Barn")
  other.type("Name", "Party")
  other.click(each("Save", "Remove event"))
  expect editing.is_disabled("Save") and editing.is_disabled("Remove event")
  expect editing.value("Place") == "The Barn"
  expect editing.is_visible("Another tab has removed or renamed this event, so it can’t be saved.")
}

test "an event's form refuses a name that another tab has just used" {
  (slow, quick) = (open_tab("/"), open_tab("/"))
  slow.click(each("Add event", "Edit event"))
  quick.click("Add event")
  for tab in [slow, quick] { tab.type("Name", "Picnic") }
  quick.click("Save")
  expect slow.is_visible(name_is_taken) and slow.is_disabled("Save")
}
