import test_tabs { BrowserTab, css, open_tab, role }
import ./reading { disc, drawn_as, start_afresh, totals }

with test_tabs

fn add_relative(tab: BrowserTab, to: Str, button: Str, name: Str) {
  tab.press_in(to, "enter")
  tab.click(button)
  tab.type("Name", name)
  tab.click("Save")
  tab.click("Close")
}

fn choose_file(tab: BrowserTab, text: Str) {
  tab.add_file("backup.json", "application/json", text.bytes)
  tab.click("Wedding file")
  tab.type("Open a backup", "backup.json")
}

fn backup(tab: BrowserTab) -> Text {
  tab.click("Wedding file")
  tab.click("Download a backup")
  tab.downloads()[0].text()
}

test "a new couple can grow a tree as far as a cousin, whom a rule then finds" {
  tab = open_tab("/")
  start_afresh(tab)
  expect totals(tab) == "0" and tab.is_visible("Ada & Bo")
  add_relative(
    tab,
    css(".trees section:first-child [aria-label^='Ada King']"),
    "Add a parent",
    "Mum",
  )
  add_relative(tab, disc("Mum"), "Add a parent", "Gran")
  add_relative(tab, disc("Mum"), "Add a sibling", "Aunt")
  add_relative(tab, disc("Aunt"), "Add a child", "Cal")
  expect totals(tab) == "4"
  tab.type("Rule 1: who", "first cousins")
  expect drawn_as(tab, "invited") == "Cal"
}

test "a backup opens in another browser, once that's agreed to" {
  tab = open_tab("/")
  tab.click("Remove rule 4")
  laptop = open_tab("/", browser: "laptop")
  start_afresh(laptop)
  choose_file(laptop, backup(tab))
  (answer, expected) = each(("Open", "16 41 30 20"), ("Cancel", "0"))
  laptop.click(answer)
  expect totals(laptop) == expected
}

test "a damaged backup is refused" {
  tab = open_tab("/")
  text = backup(tab)
  choose_file(
    tab,
    each("", text.first_bytes(500), text.replace(`"id":2,"notice"`, `"id":1,"notice"`)),
  )
  expect tab.is_visible("That file isn’t a wedding backup, so nothing has changed.")
}

test "the couple are told if what was saved can't be read" {
  tab = open_tab("/")
  tab.store(:local, "wedding", "\{}")
  tab.reload()
  expect tab.has_text(css(".alert"), "can’t be read")
}
