import test_tabs { BrowserTab, css, open_tab, role }
import ./reading { drawn_as }
import ./steps { edit_person }

with test_tabs

test "each event shows its head count, and the room that's left" {
  tab = open_tab("/")
  expect tab.texts(css(".occasions .name"))
    == ["Welcome dinner", "Ceremony", "Reception", "Farewell brunch"]
  expect tab.texts(css(".total")) == ["16", "41", "34", "20"]
  expect tab.texts(css(".ages")) == [
    "13 adults, 3 children",
    "33 adults, 8 children",
    "29 adults, 5 children",
    "17 adults, 3 children",
  ]
  expect tab.texts(css(".room"))
    == ["4 of 20 left", "19 of 60 left", "2 of 36 left", "0 of 20 left"]
}

test "the trees show who comes to the reception, and why" {
  tab = open_tab("/")
  expect drawn_as(tab, "brought")
    == "Anita; Chloe; Colin; Eli; Finn, 5; Jess; Kai, 3; Lucas, 13; Marco; Martin; Sam; Zoe, 7"
  expect drawn_as(tab, "uninvited") == "Grace; Hugo; Mila, 4; Poppy, 9; Rohan, 10; Wendy"
  expect drawn_as(tab, "excluded") == "Rex"
  expect drawn_as(tab, "tree_only") == "Dev"
  expect tab.texts(css(".person:has(.flag) .name")).sorted() == ["Poppy, 9", "Rex", "Rohan, 10"]
  expect tab.is_visible(role(:button, "Jess Rao: Comes with Nikhil, by rule 3"))
}

// Where someone's disc is, as "x,y".
fn place_of(tab: BrowserTab, name: Str) -> Text {
  moved = tab.attribute(css(".person[aria-label^='{name}']"), "transform") else panic("no disc")
  moved.replace("translate(", "").replace(")", "")
}

test "lines join the right people" {
  tab = open_tab("/")
  ends = ["x1", "y1", "x2", "y2"].filter_map(name => tab.attribute(css(".parted"), name))
  expect ends.join(",") == "{place_of(tab, "Rex")},{place_of(tab, "Tara")}"
  from_leela =
    ".trees section:first-child polyline[points^='{place_of(tab, "Leela").cut(',').0},60 ']"
  expect tab.count(css(from_leela)) == 2
  for daughter in ["Meena", "Usha"] {
    expect tab.count(css("{from_leela}[points$=' {place_of(tab, daughter)}']")) == 1
  }
}

test "choices by name are listed beside the rules that they overrule" {
  tab = open_tab("/")
  expect tab.texts(css("[aria-label='Decided by name'] li > div")) == ["Rex Dalton"]
  tab.click("Rex Dalton, Reception: Excluded by name")
  tab.click("Follow the rules")
  expect tab.count(css("[aria-label='Decided by name']")) == 0
}

test "a name of several words is wrapped on the tree, and not cut short" {
  (name, known_as, lines) = each(
    ("Usha", "Aunt Usha", "Aunt Usha"),
    ("Usha", "Great Aunt Usha", "Great / Aunt Usha"),
    ("Rohan", "Juan Luis", "Juan / Luis, 10"),
    ("Rohan", "Christopher", "Chris…, 10"),
  )
  tab = open_tab("/")
  edit_person(tab, name, "Known as", known_as)
  expect tab.texts(css(".person[aria-label^='{name}'] tspan")).join(" / ") == lines
}
