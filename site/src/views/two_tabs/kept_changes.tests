// Two tabs share a wedding, and neither undoes the other's changes. So a form that's open while
// another tab saves has to give the same wedding as one that's opened afterward.
import test_tabs { BrowserTab, css, open_tab }
import ../../rules/family { Details }
import ../../rules/occasion { Occasion }
import ../../rules/person { Person, PersonId }
import ../../rules/plan { Plan }
import ../reading { drawn_as, paste_summary, saved_plan, shown_in, statuses, totals }
import ../steps {
  choose, edit_person, fill_in, only_on_the_tree, open_form_for, open_paste, open_wedding,
  remove_person, visit_cards,
}

with test_tabs

// Each is a field's label, and what's put in it.
const person_entries: List<(Str, Str)> = [
  ("Name", "Rohan Nair"),
  ("Known as", "Ro"),
  ("Age on the day", "12"),
  ("Parent", "Sunil Rao"),
  ("Other parent", "Anita Rao"),
  ("Comes as a pair with", "Wendy Adams"),
  ("Lives with", "Dan Okafor"),
  ("Email", "rohan@example.com"),
  ("Friend groups", "Choir,"),
  (only_on_the_tree, ""),
]

const event_entries: List<(Str, Str)> = [
  ("Name", "Party"),
  ("Date", "2027-06-20"),
  ("Time", "20:30"),
  ("Place", "The Barn"),
  ("Room for how many guests", "50"),
]

// The sample would take several times as long to draw.
fn open_small_wedding(address: Str, browser: Str) -> BrowserTab {
  var plan = Plan("Priya Rao", "Theo Marsh")
  usha = plan.add_person(Details { name: "Usha Cole" })
  martin = plan.add_person(Details { name: "Martin Cole", partner: usha, lives_with: usha })
  plan.add_person(Details {
    name: "Rohan Cole",
    age: 10,
    parents: [usha, martin],
    lives_with: usha,
  })

  for name in ["Sunil Rao", "Anita Rao", "Wendy Adams", "Dan Okafor"] {
    plan.add_person(Details { name })
  }

  open_wedding(plan, address, browser)
}

fn save(tab: BrowserTab, entries: [(Str, Str)]) {
  fill_in(tab, entries)
  tab.press_in("Name", "enter")
}

// A change of name is left out, since the open form is then refused.
fn all_but(entries: [(Str, Str)], label: Str) -> List<(Str, Str)> {
  entries.filter(it => it.0 != label and it.0 != "Name")
}

// The order of someone's parents and groups means nothing.
fn saved(tab: BrowserTab) -> (List<(Person, PersonId?)>, List<Occasion>) {
  plan = saved_plan(tab)
  people = plan.family.people.map(
    it => (
      Person { ..it, parents: it.parents.sorted_by(id => Int(id)), groups: it.groups.sorted() },
      plan.family.partner_of(it.id),
    )
  )
  (people, plan.occasions)
}

// This ends on Rohan's sheet, since the table doesn't list someone who's only on the tree.
fn change_rohan(tab: BrowserTab, change: Str, spared: Str) {
  match change {
    "edit him" => {
      open_form_for(tab, "Rohan Cole", "Edit details")
      save(tab, all_but(person_entries, spared) + [("Friend groups", "Work,")])
    }
    "move his mother" => {
      open_form_for(tab, "Usha Cole", "Edit details")
      save(tab, [("Lives with", "Wendy Adams")])
      tab.click("Close")
      tab.click("Rohan Cole")
    }
    else => {
      remove_person(tab, "Usha")
      tab.click("Rohan Cole")
    }
  }
}

test "a person's form saves just the field that was changed in it" {
  set_time_limit(120s)
  entry = person_entries[each(0..person_entries.size)]
  change = each("edit him", "move his mother", "remove his mother")

  // With his mother gone, the form that's opened afterward has his father in her place.
  if change == "remove his mother" and entry.0.lower_ascii().ends_with("parent") { return }

  early = open_small_wedding("/#guests", "at once")
  open_form_for(early, "Rohan Cole", "Edit details")
  change_rohan(open_tab("/#guests", browser: "at once"), change, entry.0)
  save(early, [entry])

  late = open_small_wedding("/#guests", "in turn")
  change_rohan(late, change, entry.0)
  late.click("Edit details")
  save(late, [entry])
  expect saved(early) == saved(late)
}

test "an event's form saves just the field that was changed in it" {
  set_time_limit(120s)
  entry = event_entries[each(0..event_entries.size)]
  (early, other) = (open_small_wedding("/", "at once"), open_tab("/", browser: "at once"))
  for tab in [early, other] { tab.click("Edit event") }
  save(other, all_but(event_entries, entry.0))
  save(early, [entry])

  late = open_small_wedding("/", "in turn")
  late.click("Edit event")
  save(late, all_but(event_entries, "Name") + [entry])
  expect saved(early) == saved(late)
}

test "a form that's open while another tab excludes and removes people undoes neither" {
  set_time_limit(120s)
  editing = open_tab("/")
  open_form_for(editing, "Rohan", "Edit details")
  editing.type("Age on the day", "12")
  other = open_tab("/")
  choose(other, "Rohan", "Reception", "Exclude by name")
  remove_person(other, "Martin")
  editing.click("Save")
  expect drawn_as(other, "excluded") == "Rex; Rohan, 12" and totals(other) == "16 40 33 20"
  expect visit_cards(other).has("Usha Cole, Isha Cole and Rohan Cole")
}

test "saving an age keeps the partner, home and group that another tab has given someone" {
  set_time_limit(120s)
  editing = open_tab("/")
  open_form_for(editing, "Wendy", "Edit details")
  other = open_tab("/#guests")
  open_paste(other, "Wendy Adams & Ivo Marek", group: "University,")
  other.click("Add 1 friend")
  editing.type("Age on the day", "40")
  editing.click("Save")
  expect totals(editing) == "16 42 36 22" and visit_cards(other).has("Wendy Adams and Ivo Marek")
}

test "saving an event's room keeps the place that another tab has given it" {
  (editing, other) = (open_tab("/"), open_tab("/"))
  for each in [editing, other] { each.click("Edit event") }
  other.type("Place", "The Barn")
  other.click("Save")
  editing.type("Room for how many guests", "50")
  editing.click("Save")
  expect other.is_visible("16 of 50 left")
  other.click("Edit event")
  expect other.value("Place") == "The Barn"
}

test "an open paste follows the people whom another tab adds" {
  (tab, other) = (open_tab("/"), open_tab("/"))
  for each in [tab, other] { open_paste(each, "Cy Young", group: "Choir") }
  other.click("Add 1 friend")
  expect paste_summary(tab) == "Nobody is new. Already in the wedding: Cy Young."
  tab.click("Confirm")
  expect tab.texts(css("hgroup h2")) == ["42 guests"]
  tab.click("Rules")
  expect totals(tab) == "16 42 34 20"
}

test "two tabs' markings are both kept" {
  (first, second) = (open_tab("/#households"), open_tab("/#households"))
  first.click("Mark as sent for Usha Cole, Martin Cole, Isha Cole and Rohan Cole")
  second.click("Mark as sent for Wendy Adams")
  expect statuses(first) == "15 2 0" and statuses(second) == "15 2 0"
}

test "two tabs share a wedding, and neither can undo the other's work" {
  (first, second) = (open_tab("/"), open_tab("/"))
  first.click("Remove rule 4")
  second.click("Invite Poppy (Reception)")
  expect totals(first) == "16 41 31 20" and totals(second) == "16 41 31 20"
  expect first.is_disabled("Undo")
}

test "an edit is saved even once another tab has renamed or removed someone in its menus" {
  set_time_limit(120s)
  (is_removed, shown, expected, card) = each(
    (false, "Wendy Bell", "17 41 35 21", "Ben Marsh and Wendy Bell"),
    (true, "", "16 40 34 20", "Ben Marsh"),
  )
  (editing, other) = (open_tab("/"), open_tab("/"))
  open_form_for(editing, "Ben", "Edit details", entries: [("Lives with", "Wendy Adams")])
  if is_removed {
    remove_person(other, "Wendy")
  } else {
    edit_person(other, "Wendy", "Name", "Wendy Bell")
  }

  expect shown_in(editing, "Lives with") == shown
  editing.click("Save")
  expect totals(other) == expected and visit_cards(other).has(card)
}
