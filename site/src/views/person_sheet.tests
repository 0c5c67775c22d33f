import test_tabs { css, open_tab }
import ./reading { disc, drawn_as, totals }
import ./steps { choose, remove_person, save_person }

with test_tabs

test "a click on the tree gives the reason for each of someone's invitations" {
  tab = open_tab("/")
  tab.click(disc("Lucas"))
  expect tab.texts(css(".about")) == ["Theo’s cousin’s child, aged 13"]
  expect tab.texts(css("dialog .reason")) == [
    "Not invited by any rule",
    "Invited by rule 1",
    "Comes with Owen, by rule 3",
    "Not invited by any rule",
  ]
}

test "inviting someone with their partner doesn't get round the partner's exclusion" {
  tab = open_tab("/")
  choose(tab, "Tara", "Reception", "Invite by name, with Rex")
  choose(tab, "Tara", "Welcome dinner", "Invite by name, with Rex")
  expect totals(tab) == "18 41 34 20" and drawn_as(tab, "excluded") == "Rex"
  choose(tab, "Rex", "Reception", "Follow the rules")
  expect totals(tab) == "18 41 35 20" and drawn_as(tab, "excluded") == ""
}

test "excluding someone also drops those whom only they bring" {
  tab = open_tab("/")
  choose(tab, "Owen", "Reception", "Exclude by name")
  expect totals(tab) == "16 41 31 20"
}

test "removing a grandmother drops her branch, until that's undone" {
  tab = open_tab("/")
  remove_person(tab, "Leela")
  expect totals(tab) == "15 36 30 19"
  tab.click("Fairness")
  expect tab.texts(css("[aria-label='Invited to nothing'] .finding p"))
    == ["Usha Cole", "Martin Cole", "Isha Cole", "Rohan Cole"]
  for button in ["Undo", "Rules"] { tab.click(button) }
  expect totals(tab) == "16 41 34 20"
}

test "inviting someone with their partner brings the next one, once that partner is removed" {
  tab = open_tab("/")
  choose(tab, "Grace", "Reception", "Invite by name, with Hugo")
  expect totals(tab) == "16 41 36 20"
  remove_person(tab, "Hugo")
  expect totals(tab) == "16 40 35 20"
  save_person(tab, "Grace", "Add a partner", [("Name", "Ian Wells")])
  expect totals(tab) == "16 41 36 20"
  expect tab.attribute(disc("Ian"), "aria-label") == "Ian Wells: Invited by name, with Grace"
}
