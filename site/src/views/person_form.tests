import random
import test_tabs { BrowserTab, css, open_tab }
import ../rules/family { Details, Side }
import ../rules/plan { Plan }
import ./reading { drawn_as, offered_in, saved_plan, shown_in, totals }
import ./steps {
  choose, edit_person, fill_in, only_on_the_tree, open_form_for, open_paste, open_wedding,
  remove_person, visit_cards,
}

with test_tabs

test "a new partner comes wherever the rules bring partners" {
  tab = open_tab("/")
  open_form_for(tab, "Wendy", "Add a partner")
  tab.type("Name", "Val Ito")
  tab.click("Save")
  expect totals(tab) == "16 42 34 20" and not tab.is_visible("Add a partner")
}

test "a new child lives with their parents only if they're under eighteen" {
  (age, expected) = each(("17", "17 42 35 21"), ("18", "16 42 34 20"))
  tab = open_tab("/")
  open_form_for(tab, "Alice", "Add a child")
  tab.type("Name", "Ivy Okoye")
  tab.type("Age on the day", age)
  tab.press("enter")
  expect totals(tab) == expected
}

fn add_ivy(entries: [(Str, Str)]) -> BrowserTab {
  tab = open_tab("/#guests")
  tab.click("Add someone")
  tab.type("Name", "Ivy Rao")
  fill_in(tab, entries)
  tab
}

// The head counts, and whom Ivy's card is to.
fn save_ivy(tab: BrowserTab) -> Text {
  for button in ["Save", "Rules"] { tab.click(button) }
  "{totals(tab)}: {visit_cards(tab).filter(it => it.contains("Ivy")).join("; ")}"
}

test "a new child lives with their parent, whichever of the age and the parent comes first" {
  set_time_limit(120s)
  age = ("Age on the day", "5")
  parent = (each("Parent", "Other parent"), "Arjun Rao")
  tab = add_ivy(each([age, parent], [parent, age]))
  expect shown_in(tab, "Lives with") == "Arjun Rao"
  expect save_ivy(tab) == "17 42 35 21: Arjun Rao, Chloe Rao, Zoe Rao, Kai Rao and Ivy Rao"
}

test "a new child's home follows a later age or parent" {
  set_time_limit(120s)
  (change, home, saved) = each(
    (("Age on the day", "22"), "Nobody", "Ivy Rao"),
    (("Parent", "Nikhil Rao"), "Nikhil Rao", "Nikhil Rao, Jess Rao, Mila Rao and Ivy Rao"),
  )
  tab = add_ivy([("Parent", "Arjun Rao"), ("Age on the day", "5"), change])
  expect shown_in(tab, "Lives with") == home and save_ivy(tab) == "16 42 34 20: {saved}"
}

test "a home that's been chosen for a new child stays" {
  tab = add_ivy([("Lives with", "Leela Nair"), ("Age on the day", "5"), ("Parent", "Arjun Rao")])
  expect shown_in(tab, "Lives with") == "Leela Nair"
    and save_ivy(tab) == "17 42 35 21: Leela Nair and Ivy Rao"
}

table Entry    | label: Str       | text: Str {
  just_a_child | "Age on the day" | "17"
  just_grown   | "Age on the day" | "18"
  no_age       | "Age on the day" | ""
  mum          | "Parent"         | "Mum"
  dad          | "Parent"         | "Dad"
  no_parent    | "Parent"         | "Nobody"
  gran         | "Other parent"   | "Gran"
  no_other     | "Other parent"   | "Nobody"
  with_gran    | "Lives with"     | "Gran"
  alone        | "Lives with"     | "Nobody"
}

// Mum, Dad and Gran each live alone. The form is for Jo, and `home` is what it opens with, if
// that's to be left alone.
fn check_home(button: Str, parent: Str, home: Str?, entries: [Entry]) {
  var plan = Plan("Ada", "Bo")
  for name in ["Mum", "Dad", "Gran"] { plan.add_person(Details { name }) }
  tab = open_wedding(plan, "/#guests", "laptop")
  if button != "Add someone" { tab.click("Dad") }
  tab.click(button)
  tab.type("Name", "Jo")
  var filled = Map<Str, Str>(), fixed = home, expected = home else "Nobody"
  filled["Parent"] = parent
  for entry in entries {
    // Nobody can be their own parent, and choosing what a menu shows changes nothing.
    if button == "Edit details" and entry == :dad { continue }
    if entry.label == "Lives with" and entry.text == expected { continue }
    tab.type(entry.label, entry.text)
    filled[entry.label] = entry.text
    if entry.label == "Lives with" { fixed = entry.text }
    parents =
      ["Parent", "Other parent"].filter_map(it => filled.get(it)).filter(it => it != "Nobody")
    is_child = filled.get("Age on the day") == "17"
    expected = fixed else (if is_child { parents.first() else "Nobody" } else { "Nobody" })
    expect shown_in(tab, "Lives with") == expected
  }

  tab.click("Save")
  people = saved_plan(tab).family.people
  jo = people.first_where(it => it.name == "Jo") else panic("Jo was saved")
  housemates = people.filter(it => it.household == jo.household and it.id != jo.id)
  expect housemates.map(it => it.name).join("") == expected.replace("Nobody", "")
}

test "a home goes by what a form has in it, and not by the order it was put in" {
  set_time_limit(120s)
  (seed, count) = each((1, 20), (2, 20), (3, 20), (4, 0))
  var dice = random.new(u32(seed))
  drawn = List.filled_by(count, _ => Entry.all[dice.below(Entry.all.size)])

  // The end tries each change of age and parents, however few were drawn.
  sweep: List<Entry> = [
    :just_a_child, :gran, :mum, :dad, :no_parent, :just_grown, :just_a_child, :no_other, :mum,
    :no_age,
  ]
  entries = drawn + sweep
  match each("Add someone", "Add a child", "Add a partner", "Edit details") {
    "Add a child" => check_home("Add a child", "Dad", none, entries)
    "Add a partner" => check_home("Add a partner", "Nobody", "Dad", entries)
    "Edit details" => check_home("Edit details", "Nobody", "Nobody", entries)
    else => check_home("Add someone", "Nobody", none, entries)
  }
}

test "a birthday carries a cousin over the age limit, and changes nothing else" {
  tab = open_tab("/")
  open_form_for(tab, "Rohan", "Edit details")
  tab.type("Age on the day", "12")
  tab.click("Save")
  expect totals(tab) == "16 41 35 20"
  tab.visit("/#households")
  expect tab.count(css(".invitation")) == 17
}

test "a form with no name or an impossible age isn't saved, and Cancel forgets it" {
  tab = open_tab("/")
  open_form_for(tab, "Ben", "Add a sibling")
  expect tab.is_disabled("Save")
  tab.type("Name", "Jo")
  tab.type("Age on the day", each("200", "ten"))
  tab.click("Save")
  tab.click("Cancel")
  tab.click("Add a sibling")
  expect totals(tab) == "16 41 34 20" and tab.value("Name") == ""
}

test "taking someone's partner comes with a warning" {
  tab = open_tab("/")
  open_form_for(tab, "Wendy", "Edit details")
  tab.type("Comes as a pair with", "Nora Kim")
  expect tab.is_visible("Eli will no longer be in a pair.")
  tab.click("Save")
  expect totals(tab) == "16 40 34 20" and tab.is_visible("Everyone else")
}

test "joining a group brings its invitations, however it's typed" {
  tab = open_tab("/")
  open_form_for(tab, "Wendy", "Edit details")
  tab.type("Friend groups", "university")
  tab.click("Save")
  expect totals(tab) == "16 41 35 21"
}

test "someone who's only on the tree isn't counted, but still links cousins" {
  tab = open_tab("/")
  open_form_for(tab, "Leela", "Edit details")
  tab.click(only_on_the_tree)
  tab.click("Save")
  expect totals(tab) == "15 40 33 19"
}

test "undoing a removal brings back the person's exclusion too" {
  tab = open_tab("/")
  remove_person(tab, "Rex")
  expect totals(tab) == "16 40 34 20" and drawn_as(tab, "excluded") == ""
  tab.click("Undo")
  expect drawn_as(tab, "excluded") == "Rex"
}

test "a second parent is paired with the first" {
  tab = open_tab("/")
  open_form_for(tab, "Meena", "Add a parent")
  tab.type("Name", "Hari Nair")
  tab.click("Save")
  expect totals(tab) == "17 42 35 21"
  tab.click("Close")
  choose(tab, "Hari", "Reception", "Exclude by name")
  expect tab.is_visible("Leela is invited, but not Hari")
}

test "the couple's own child is close family" {
  tab = open_tab("/")
  open_form_for(tab, "Wendy", "Edit details")
  tab.type("Parent", "Theo Marsh")
  tab.click("Save")
  expect totals(tab) == "17 41 35 21"
}

test "editing or removing someone leaves their partner excluded, and the other cards alone" {
  set_time_limit(120s)
  cards = visit_cards(open_tab("/", browser: "untouched"))
  (is_removed, card) = each((false, "Tara Fox and Rex Dalton"), (true, "Rex Dalton"))
  tab = open_tab("/")
  if is_removed { remove_person(tab, "Tara") } else { edit_person(tab, "Tara", "Name", "Tara Fox") }

  expect drawn_as(tab, "excluded") == "Rex"
  choose(tab, "Rex", "Ceremony", "Invite by name")
  expect visit_cards(tab) == cards.map(it => it.replace("Tara Rao and Rex Dalton", card))
}

test "a rule finds its group however that's typed, even if nobody else is in it" {
  set_time_limit(120s)
  tab = open_tab("/")
  tab.type("Rule 4: who", "Work friends")
  expect totals(tab) == "16 41 32 20"
  remove_person(tab, "Grace")
  expect totals(tab) == "16 39 30 20"
  match each("edit", "add", "paste") {
    "edit" => open_form_for(tab, "Wendy", "Edit details")
    "add" => {
      tab.click("Guests")
      tab.click("Add someone")
      tab.type("Name", "Wendy Bell")
    }
    else => open_paste(tab, "Wendy Bell")
  }

  tab.type("Friend groups", "work,")
  tab.click(css("form .primary"))
  tab.visit("/#rules")
  expect tab.texts(css(".total"))[2] == "31"
}

test "a new parent can't be given their own child as a parent" {
  tab = open_tab("/")
  open_form_for(tab, "Meena", "Add a parent")
  offered = offered_in(tab, "Parent")
  expect offered.has("Walter Marsh") and not offered.has("Meena Rao")
}

test "whichever parent a form offers is saved, along with the link that the form is for" {
  set_time_limit(120s)
  var plan = Plan("Ada", "Bo")
  gran = plan.add_person(Details { name: "Gran" })
  mum = plan.add_person(Details { name: "Mum", parents: [gran] })
  plan.family.add_parent(mum, Side.first.host)
  plan.add_person(Details { name: "Kid", parents: [Side.first.host] })
  tab = open_wedding(plan, "/#guests", "laptop")
  button = each("Add a parent", "Add a child", "Add a sibling", "Add a partner", "Edit details")
  open_form_for(tab, "Mum", button)
  offered = offered_in(tab, "Other parent")[1..].map(it => Text(it))
  expect offered.has("Bo")
  for name in offered {
    tab.type("Name", "Jo")
    tab.type("Other parent", name)
    tab.click("Save")
    family = saved_plan(tab).family
    jo = family.people.first_where(it => it.name == "Jo") else panic("Jo was saved")
    expect jo.parents.any(id => family.short_name(id) == name)
    expect match button {
      "Add a parent" => family.parents_of(mum).has(jo.id)
      "Add a child" => jo.parents.has(mum)
      "Add a partner" => family.partner_of(mum) == jo.id
      else => jo.parents.has(gran)
    }

    tab.click("Close")
    tab.click("Undo")
    open_form_for(tab, "Mum", button)
  }
}

test "two friends of the same name can be told apart when one is chosen" {
  tab = open_tab("/#guests")
  open_paste(tab, "John & Mary Smith\nJohn & Sue Brown")
  tab.click("Add 4 friends")
  tab.click("Add someone")
  expect offered_in(tab, "Lives with").filter(it => it.starts_with("John"))
    == ["John (Friend (Other), with Mary Smith)", "John (Friend (Other), with Sue Brown)"]
}

test "an email address is saved through other edits, with a warning if it looks wrong" {
  warning = "This doesn’t look like an email address yet."
  (typed, is_doubtful) = each((" Ben@example.com ", false), ("ben at example", true), (" ", false))
  tab = open_tab("/")
  open_form_for(tab, "Ben", "Edit details")
  tab.type("Email", typed)
  expect tab.is_visible(warning) == is_doubtful
  for button in ["Save", "Edit details"] { tab.click(button) }
  tab.type("Age on the day", "20")
  for button in ["Save", "Edit details"] { tab.click(button) }
  expect tab.value("Email") == typed.trim()
}

test "a new child's home follows a parent who's only on the tree" {
  tab = open_tab("/")
  open_form_for(tab, "Dev", "Add a child", entries: [("Name", "Ivy Rao"), ("Age on the day", "5")])
  expect shown_in(tab, "Lives with") == "Dev Rao"
  tab.click("Save")
  expect totals(tab) == "16 42 35 20" and visit_cards(tab).has("Ivy Rao")
}
