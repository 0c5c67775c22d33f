import test_tabs { BrowserTab, css, open_tab }
import ./reading { drawn_as, statuses, totals }
import ./steps {
  choose_backup, edit_person, first_backup, follow, open_all_sent, open_paste, save_person,
  start_afresh,
}

with test_tabs

fn backup(tab: BrowserTab) -> Text {
  tab.click("Wedding file")
  tab.click("Download a backup")
  tab.downloads()[0].text()
}

test "a new couple can grow a tree as far as a cousin, whom a rule then finds" {
  tab = open_tab("/")
  start_afresh(tab)
  expect totals(tab) == "0" and tab.is_visible("Ada & Bo")
  save_person(tab, "Ada King", "Add a parent", [("Name", "Mum")])
  save_person(tab, "Mum", "Add a parent", [("Name", "Gran")])
  save_person(tab, "Mum", "Add a sibling", [("Name", "Aunt")])
  save_person(tab, "Aunt", "Add a child", [("Name", "Cal")])
  expect totals(tab) == "4"
  tab.type("Rule 1: who", "first cousins")
  expect drawn_as(tab, "invited") == "Cal"
}

test "a backup opens in another browser, once that's agreed to" {
  tab = open_tab("/")
  tab.click("Remove rule 4")
  laptop = open_tab("/", browser: "laptop")
  start_afresh(laptop)
  choose_backup(laptop, backup(tab))
  (answer, expected) = each(("Open", "16 41 30 20"), ("Cancel", "0"))
  laptop.click(answer)
  expect totals(laptop) == expected
}

test "a damaged backup is refused" {
  tab = open_tab("/")
  text = backup(tab)
  choose_backup(
    tab,
    each("", text.first_bytes(500), text.replace(`"id":2,"notice"`, `"id":1,"notice"`)),
  )
  expect tab.is_visible("That file isn’t a wedding backup, so nothing has changed.")
}

test "the couple are told if what was saved can't be read" {
  tab = open_tab("/")
  tab.store(:local, "wedding", "\{}")
  tab.reload()
  expect tab.has_text(css(".alert"), "can’t be read")
}

test "the heading, cards and links call the couple what they're known as" {
  tab = open_tab("/")
  tab.click("Start your own wedding")
  tab.type("Your name", " Mary Jane Watson")
  tab.type("Your partner’s name", "Juan Carlos Ruiz")
  expect tab.attribute("Known as (you)", "placeholder") == "Mary"
  expect tab.attribute("Known as (your partner)", "placeholder") == "Juan"
  tab.type("Known as (you)", "Mary Jane")
  tab.type("Known as (your partner)", "Juan Carlos ")
  tab.click("Start")
  open_paste(tab, "Cy Young")
  tab.click("Add 1 friend")
  tab.click("Households")
  if each(false, true) { tab.reload() }
  expect tab.texts(css("h1, .invitation h2"))
    == ["Mary Jane & Juan Carlos", "Mary Jane & Juan Carlos"]
  link = tab.attribute("Preview for Cy Young", "href") else panic("there's no link")
  expect follow(link).texts(css("h2")) == ["Mary Jane & Juan Carlos"]

  tab.click("Rules")
  edit_person(tab, "Juan", "Known as", " ")
  expect tab.texts(css("h1")) == ["Mary Jane & Juan"]
}

test "an old backup opens, and what an aunt is known as changes her flag but not her card" {
  tab = open_tab("/")
  start_afresh(tab)
  choose_backup(tab, first_backup)
  tab.click("Open")
  expect totals(tab) == "16 41 34 20" and tab.texts(css("h1")) == ["Priya & Theo"]
  edit_person(tab, "Usha", "Known as", "Aunt Usha")
  expect totals(tab) == "16 41 34 20"
  tab.click("Fairness")
  expect tab.texts(css(".finding p")).has("Meena is invited, but not Aunt Usha")
  tab.click("Households")
  expect tab.texts(css(".addressees")).has("Usha Cole, Martin Cole, Isha Cole and Rohan Cole")
  tab.click("Guests")
  expect tab.texts(css(".guest b")).has("Usha Cole")
}

test "the sample's cards aren't shown without a warning, in place of a wedding that can't be read" {
  tab = open_tab("/#households")
  tab.store(:local, "wedding", "\{}")
  tab.reload()
  expect tab.has_text(css("main"), "can’t be read")
}

test "a backup has what's been sent, and the sample, an old backup and a new wedding have nothing" {
  tab = open_all_sent()
  text = backup(tab)
  match each("sample", "old backup", "new wedding") {
    "sample" => for button in ["Wedding file", "Open the sample", "Open"] { tab.click(button) }
    "old backup" => {
      choose_backup(tab, first_backup)
      tab.click("Open")
    }
    else => {
      start_afresh(tab)
      save_person(tab, "Ada King", "Add a parent", [("Name", "Mum")])
    }
  }

  tab.click("Households")
  expect statuses(tab).ends_with(" 0 0") and tab.count(css(".invitation")) > 0
  choose_backup(tab, text)
  tab.click("Open")
  expect statuses(tab) == "0 17 0"
}
