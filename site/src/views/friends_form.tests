import test_tabs { BrowserTab, css, open_tab, wait }
import ./reading { downloaded_rows, paste_summary, saved_plan, shown_in, totals }
import ./steps {
  download_links, open_form_for, open_paste, remove_person, start_afresh, visit_cards,
}

with test_tabs

const confirm = css("dialog button.primary")
const no_group_note = "With no group chosen, new people go in a group called “Other”."

// The number of guests, and then each head count.
fn counts(tab: BrowserTab) -> Text {
  tab.click("Guests")
  guests = tab.texts(css("hgroup h2")).join("")
  tab.click("Rules")
  "{guests}: {totals(tab)}"
}

// Whom each of a guest's cards is to, and whom its events are for.
fn cards(tab: BrowserTab, name: Str) -> List<Text> {
  tab.click("Households")
  tab.type("Find a guest", name)
  tab.texts(css(".addressees, .only"))
}

test "a pasted friend who's already in the wedding is counted once, and stays excluded" {
  tab = open_tab("/")
  open_paste(tab, "Dan Okafor\nRex Dalton", group: "University")
  expect paste_summary(tab) == "Nobody is new. Already in the wedding: Dan Okafor and Rex Dalton."
  expect tab.is_visible("A different person of the same name goes in by “Add someone”.")
  tab.click(confirm)
  expect counts(tab) == "41 guests: 16 41 34 22"
  expect cards(tab, "Rex") == ["Tara Rao and Rex Dalton", "For Tara Rao"]
  tab.click("Undo")
  expect counts(tab) == "41 guests: 16 41 34 20"
}

// These are as someone's details show them.
fn partner_and_groups(tab: BrowserTab, name: Str) -> Text {
  tab.click("Guests")
  tab.type(css("input[type=search]"), name)
  wait(1s)
  open_form_for(tab, name, "Edit details")
  shown =
    [shown_in(tab, "Comes as a pair with")] + tab.texts(css(".groups span > span:first-child"))
  tab.click("Cancel")
  tab.click("Close")
  shown.join(", ")
}

test "a recognized friend keeps her spelling and groups, and pasting again changes nothing" {
  tab = open_tab("/")
  open_paste(tab, "wendy   ADAMS & Ivo Marek", group: "University")
  expect paste_summary(tab) == "1 person is new. Already in the wedding: Wendy Adams."
  tab.click("Add 1 friend")
  expect counts(tab) == "42 guests: 16 42 36 22"
  expect partner_and_groups(tab, "Wendy Adams") == "Ivo Marek, Choir, University"
  expect cards(tab, "Wendy") == ["Wendy Adams and Ivo Marek"]
  saved = tab.stored(:local, "wedding") else panic("the paste was saved")
  open_paste(tab, "wendy   ADAMS & Ivo Marek", group: "University")
  tab.click(confirm)
  expect tab.stored(:local, "wedding") == saved
}

test "a newcomer joins a friend's household without taking her from her partner" {
  tab = open_tab("/")
  open_paste(tab, "Nora Kim & Pia Holm", group: "Work")
  tab.click(confirm)
  expect counts(tab) == "42 guests: 16 42 34 20"
  expect partner_and_groups(tab, "Nora Kim") == "Eli Stern, University, Work"
  expect partner_and_groups(tab, "Pia Holm") == "Nobody, Work"
  expect cards(tab, "Pia")[0] == "Nora Kim, Eli Stern and Pia Holm"
}

test "a repeated name is added once, a single word each time, and a host never" {
  tab = open_tab("/")
  open_paste(
    tab,
    "Theo Marsh\nCy Young\nCy Young\nJohn & Mary Smith\nJohn & Sue Brown",
    group: "Choir",
  )
  expect paste_summary(tab)
    == "5 people are new. Already in the wedding: Theo Marsh. "
      + "Repeated here, and added once: Cy Young."
  tab.click("Add 5 friends")
  expect tab.is_visible("Added 5 friends.")
  expect counts(tab) == "46 guests: 16 46 34 20"
}

test "a name that several people have stops the paste until it's taken out" {
  tab = open_tab("/#guests")
  tab.click("Add someone")
  tab.type("Name", "Dan Okafor")
  tab.click("Save")
  open_paste(tab, "Cy Young\nDan Okafor", group: "Choir")
  expect tab.has_text(css("dialog"), "More than one person is called Dan Okafor.")
  expect tab.is_disabled(confirm) and tab.texts(css("hgroup h2")) == ["42 guests"]
  tab.type("One household on each line", "Cy Young")
  tab.click(confirm)
  expect counts(tab) == "43 guests: 16 42 34 20"
}

test "friends who are pasted without a group are among all friends" {
  tab = open_tab("/")
  start_afresh(tab)
  open_paste(tab, "John & Mary Smith")
  expect tab.is_visible(no_group_note)
  tab.click("Add 2 friends")
  tab.click("Rules")
  for circle in ["all friends", "Other friends"] {
    tab.type("Rule 1: who", circle)
    expect totals(tab) == "2"
  }
}

test "with no group chosen, those who are already in the wedding gain none" {
  tab = open_tab("/")
  open_paste(tab, "Rex Dalton\nCy Young")
  tab.click(confirm)
  expect partner_and_groups(tab, "Rex Dalton") == "Tara Rao"
    and partner_and_groups(tab, "Cy Young") == "Nobody, Other"
}

test "a group that's still being typed when the paste is confirmed counts as chosen" {
  tab = open_tab("/")
  open_paste(tab, "Cy Young", group: "Work")
  expect not tab.is_visible(no_group_note)
  tab.click("Remove: Work")
  tab.type("Friend groups", "Rowing")
  tab.click(confirm)
  expect partner_and_groups(tab, "Cy Young") == "Nobody, Rowing"
}

test "a rule about an emptied group called \"other\" finds friends who are pasted with no group" {
  tab = open_tab("/")
  start_afresh(tab)
  open_paste(tab, "Cy Young", group: "other")
  tab.click(confirm)
  tab.click("Rules")
  tab.type("Rule 1: who", "other friends")
  remove_person(tab, "Cy")
  open_paste(tab, "Di Fox")
  tab.click(confirm)
  expect counts(tab) == "1 guest: 1"
}

test "each friend gets a plus-one of their own, and only one however often it's pasted" {
  set_time_limit(120s)
  tab = open_tab("/")
  lines = "Ann Lee & Plus One\nBo Chan & Plus One\nCy Young & Plus One"
  open_paste(tab, lines, group: "University")
  expect paste_summary(tab) == "6 people are new."
  tab.click(confirm)
  expect counts(tab) == "47 guests: 16 47 40 26"
  friends = ["Ann Lee", "Bo Chan", "Cy Young"]
  expect cards(tab, "Plus") == friends.map(it => "{it} and Plus One")
  pasted = saved_plan(tab)
  for at in [44, 46, 48] {
    expect pasted.family.partner_of(pasted.family.people[at].id) == pasted.family.people[at + 1].id
  }

  open_paste(tab, lines, group: "University")
  expect paste_summary(tab).starts_with("Nobody is new.")
  tab.click(confirm)
  expect saved_plan(tab) == pasted
  open_paste(tab, "plus  one & Wendy Adams", group: "Choir")
  expect paste_summary(tab) == "1 person is new. Already in the wedding: Wendy Adams."
  tab.click(confirm)
  expect counts(tab) == "48 guests: 16 48 40 26"
  expect cards(tab, "Wendy") == ["Wendy Adams and plus one"]
  expect partner_and_groups(tab, "Wendy Adams") == "plus one, Choir"
}

test "the other placeholders keep their lines apart too, and a real name still joins them" {
  set_time_limit(120s)
  tab = open_tab("/")
  open_paste(
    tab,
    "Ann Lee & Plus 1\nBo Chan & Plus 1\nCy Young & + 1\nDi Four & + 1",
    group: "University",
  )
  expect paste_summary(tab) == "8 people are new."
  tab.click(confirm)
  expect counts(tab) == "49 guests: 16 49 42 28"
  expect cards(tab, "1")
    == ["Ann Lee and Plus 1", "Bo Chan and Plus 1", "Cy Young and + 1", "Di Four and + 1"]
  tab.click("Undo")
  open_paste(tab, "Ann Lee & Bo Chan\nCy Young & Bo Chan", group: "University")
  expect paste_summary(tab) == "3 people are new. Repeated here, and added once: Bo Chan."
}

test "two housemates' lines share a placeholder, unless the second has another" {
  set_time_limit(120s)
  known = "Already in the wedding: Dan Okafor and Sofia Reyes."
  (second, summary, expected, card) = each(
    (
      "Plus One",
      "1 person is new. {known} Repeated here, and added once: Plus One.",
      "42 guests: 16 42 35 21",
      "Dan Okafor, Sofia Reyes and Plus One",
    ),
    (
      "Plus 1",
      "2 people are new. {known}",
      "43 guests: 16 43 36 22",
      "Dan Okafor, Sofia Reyes, Plus One and Plus 1",
    ),
  )
  tab = open_tab("/")
  open_paste(tab, "Dan Okafor & Plus One\nSofia Reyes & {second}", group: "University")
  expect paste_summary(tab) == summary
  tab.click(confirm)
  expect counts(tab) == expected and cards(tab, "Plus") == [card]
  expect partner_and_groups(tab, "Dan Okafor") == "Plus One, University, Choir"
}

test "a placeholder is looked for in a home that an earlier line began, and not in a host's" {
  tab = open_tab("/")
  lines = "Ann Lee & Bo Chan\nPlus One & Bo Chan\nAnn Lee & Plus One\nTheo Marsh & Plus One"
  open_paste(tab, lines, group: "University")
  expect paste_summary(tab)
    == "4 people are new. Already in the wedding: Theo Marsh. "
      + "Repeated here, and added once: Bo Chan, Ann Lee and Plus One."
  tab.click(confirm)
  expect counts(tab) == "45 guests: 16 45 38 24"
  expect visit_cards(tab)[17..] == ["Ann Lee, Bo Chan and Plus One", "Plus One"]
}

test "a pasted name that looks like a formula is as typed on its card, and is quoted in a CSV" {
  tab = open_tab("/")
  open_paste(tab, "=Cy Young & + 1", group: "Choir")
  tab.click(confirm)
  expect counts(tab) == "43 guests: 16 43 34 20"
  expect cards(tab, "Cy") == ["=Cy Young and + 1"]
  expect download_links(tab).map(it => it[0]) == ["'=Cy Young and + 1"]
  for button in ["Guests", "Download CSV"] { tab.click(button) }
  expect downloaded_rows(tab)[42..].map(it => it[0]) == ["'=Cy Young", "'+ 1"]
}
