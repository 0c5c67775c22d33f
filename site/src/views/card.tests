// The note on a changed card.
import test_tabs { BrowserTab, css, open_tab }
import ./reading { changes, hidden_in, statuses, totals }
import ./steps {
  choose, copy_link, download_links, edit_event, edit_person, fill_in, follow, only_on_the_tree,
  open_all_sent, open_event_form, open_new_event, remove_event, set_age_limit, show_event,
}

with test_tabs

const coles = "Usha Cole, Martin Cole, Isha Cole and Rohan Cole"
const replaces = "This card replaces your last one."

const only_below =
  "Not everything on your last card still applies. You’re invited only to what’s listed below."

fn notes(tab: BrowserTab) -> List<Text> { tab.texts(css(".invitation .note")) }

// The addressees of the cards that have a note.
fn noted(tab: BrowserTab) -> List<Text> { tab.texts(css(".invitation:has(.note) .addressees")) }

test "a card that's Not sent or Sent has no note, even in its link" {
  tab = open_tab("/#households")
  expect notes(tab).is_empty()
  expect tab.is_visible(
    "Copy or print a changed card first, since marking it as sent takes its note off."
  )
  link = copy_link(tab, "Leela Nair")
  hidden = hidden_in(link)
  expect hidden.contains("Leela") and not hidden.contains("note")
  tab.click("Mark all as sent")
  expect notes(tab).is_empty() and copy_link(tab, "Leela Nair") == link
  edit_event(tab, "Farewell brunch", "Room for how many guests", "30")
  tab.click("Households")
  expect notes(tab).is_empty()
}

test "a new place is noted on each changed card, however it's opened, until it's undone" {
  tab = open_all_sent()
  edit_event(tab, "Farewell brunch", "Place", "The Barn")
  tab.click("Households")
  note = "{replaces} The Farewell brunch is now at The Barn."
  expect statuses(tab) == "0 9 8" and notes(tab) == List.filled(8, note)
  expect noted(tab) == tab.texts(css(".household:has(.status.warning) .addressees"))
  link = each(
    tab.attribute("Preview for Leela Nair", "href") else panic("she has a card"),
    copy_link(tab, "Leela Nair"),
    download_links(tab)[1][3],
  )
  expect follow(link).texts(css(".addressees, .note, .entry h3"))
    == ["Leela Nair", note, "Welcome dinner", "Ceremony", "Reception", "Farewell brunch"]
  tab.click("Undo")
  expect notes(tab).is_empty()
}

test "a gain is noted until the card is marked as sent, and stays in the link that was copied" {
  tab = open_all_sent()
  tab.click("Invite Rohan (Reception)")
  expect totals(tab) == "16 41 35 20"
  tab.click("Households")
  note = "{replaces} Rohan is now invited to the Reception."
  expect noted(tab) == [coles] and notes(tab) == [note]
  tab.click("By guest")
  expect noted(tab) == ["Rohan Cole"] and notes(tab) == [note]
  tab.click("By household")
  link = copy_link(tab, coles)
  tab.click("Mark as sent for {coles}")
  expect notes(tab).is_empty() and notes(follow(link)) == [note]
  expect copy_link(tab, coles) != link
}

test "a loss is noted with no reason, and the event isn't named on a card that it has gone from" {
  tab = open_all_sent()
  set_age_limit(tab, "16")
  expect totals(tab) == "16 41 32 20"
  tab.click("Households")
  expect noted(tab) == [coles, "Owen Doyle, Marco Doyle, Lucas Doyle and Poppy Doyle"]
  expect notes(tab)
    == ["Isha", "Lucas"].map(it => "{replaces} {it} is no longer invited to the Reception.")

  tab.click("By guest")
  expect noted(tab) == ["Isha Cole", "Lucas Doyle"]
    and notes(tab) == List.filled(2, "{replaces} {only_below}")
  expect changes(tab) == ["Isha has lost Reception", "Lucas has lost Reception"]
  hidden = hidden_in(copy_link(tab, "Isha Cole"))
  expect hidden.contains("Ceremony") and not hidden.contains("Reception")
}

test "a new name, a new time and a cleared place are each said once, in any browser" {
  tab = open_all_sent()
  open_event_form(tab, "Reception")
  fill_in(tab, [("Name", "Party"), ("Time", "19:00"), ("Place", "")])
  for button in ["Save", "Households"] { tab.click(button) }
  note = "{replaces} The Reception is now called Party. It now starts at 7:00 PM."
    + " Its place is to be confirmed."
  expect notes(tab) == List.filled(15, note)
  expect tab.texts(css(".invitation:not(:has(.note)) .addressees"))
    == ["Wendy Adams", "Grace Liu and Hugo Brandt"]
  link = copy_link(tab, "Kamala Rao, Raj Rao and Meena Rao")
  expect notes(follow(link, language: each("en-US", "en-GB", "fr"))) == [note]
}

test "those who gain a new event share a sentence" {
  tab = open_all_sent()
  open_new_event(tab, "Picnic", "Welcome dinner")
  for button in ["Save", "Households"] { tab.click(button) }
  expect notes(tab).size == 6
  tab.type("Find a guest", "Arjun")
  expect notes(tab) == ["{replaces} Arjun, Chloe, Zoe and Kai are now invited to the Picnic."]
}

test "a note says nothing of someone who's only on the tree, though the couple's list does" {
  tab = open_all_sent()
  edit_person(tab, "Martin", only_on_the_tree)
  expect totals(tab) == "16 40 33 20"
  tab.click("Households")
  expect statuses(tab) == "0 16 1" and notes(tab) == [replaces]
  expect noted(tab) == ["Usha Cole, Isha Cole and Rohan Cole"]
  expect changes(tab) == ["Martin has lost Ceremony and Reception"]
}

test "a note speaks of a housemate who's now invited to nothing" {
  tab = open_all_sent()
  choose(tab, "Rex", "Ceremony", "Exclude by name")
  tab.click("Households")
  expect noted(tab) == ["Tara Rao"]
  expect notes(tab) == ["{replaces} Rex is no longer invited to the Ceremony."]
}

test "guests who've all lost an event are told so last, with nothing of the event" {
  set_time_limit(120s)
  tab = open_all_sent()
  show_event(tab, "Farewell brunch")
  tab.click("Remove rule 2")
  edit_event(tab, "Ceremony", "Time", "15:00")
  expect totals(tab) == "16 41 34 16"
  tab.click("Fairness")
  expect tab.count(css("[aria-label='Invited, then dropped'] .finding")) == 4
  tab.click("Households")
  expect tab.is_visible(
    "If an event is gone from a card, its note says that only what’s listed still applies."
  )
  moved = "The Ceremony now starts at 3:00 PM."
  expect notes(tab).size == 17 and notes(tab).count(it => it == "{replaces} {moved}") == 15
  for names in ["Nora Kim and Eli Stern", "Dan Okafor and Sofia Reyes"] {
    expect tab.texts(css("[aria-label='{names}'] .note p")) == [replaces, moved, only_below]
    link = copy_link(tab, names)
    expect follow(link).texts(css(".note p")) == [replaces, moved, only_below]
    hidden = hidden_in(link)
    expect hidden.contains("2027-06-12")
    for secret in ["brunch", "2027-06-13", "11:00", "Meena"] { expect not hidden.contains(secret) }
  }
}

test "a loss is told by name while a housemate has the event, and otherwise without it" {
  set_time_limit(120s)
  tab = open_all_sent()
  show_event(tab, "Welcome dinner")
  choose(tab, "Zoe", "Welcome dinner", "Exclude by name")
  expect totals(tab) == "15 41 34 20"
  tab.click("Households")
  expect notes(tab) == ["{replaces} Zoe is no longer invited to the Welcome dinner."]
  tab.click("By guest")
  expect noted(tab) == ["Zoe Rao"] and notes(tab) == ["{replaces} {only_below}"]
  tab.click("Undo")
  remove_event(tab, "Farewell brunch")
  tab.click("Households")
  expect notes(tab) == List.filled(8, "{replaces} {only_below}")
}
