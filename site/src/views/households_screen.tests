import test_tabs { css, open_blank_tab, open_tab }
import ./reading { hidden_in }
import ./steps { choose, copy_link, follow, remove_event }

with test_tabs

test "a card lists a household's events, and says whom one is for if it isn't for all" {
  tab = open_tab("/#households")
  expect tab.count(css(".invitation")) == 17
  tab.type("Find a guest", "poppy")
  expect tab.texts(css(".addressees")) == ["Owen Doyle, Marco Doyle, Lucas Doyle and Poppy Doyle"]
  expect tab.texts(css(".entry > *")) == [
    "Ceremony",
    "Saturday, June 12, 2027 · 2:00 PM",
    "The Walled Garden",
    "Reception",
    "Saturday, June 12, 2027 · 6:00 PM",
    "The Orangery",
    "For Owen Doyle, Marco Doyle and Lucas Doyle",
  ]
  tab.type("Find a guest", "nobody")
  expect tab.is_visible("No guest has that name.")
}

test "a household that's invited to nothing gets no card and no link" {
  tab = open_tab("/")
  choose(tab, "Wendy", "Ceremony", "Exclude by name")
  tab.click("Households")
  tab.type("Find a guest", "Wendy")
  expect tab.texts(css(".household"))
    == ["There’s no card for Wendy Adams, since they’re invited to nothing."]
}

test "a link opens in a guest's own browser, and holds nothing but their card" {
  tab = open_tab("/#households")
  link = copy_link(tab, "Grace Liu and Hugo Brandt")
  hidden = hidden_in(link)
  expect hidden.contains("Ceremony")
  for secret in ["Welcome", "Reception", "Orangery", "brunch", "Rex"] {
    expect not hidden.contains(secret)
  }

  phone = follow(link)
  expect phone.texts(css(".addressees, h2, h3"))
    == ["Grace Liu and Hugo Brandt", "Priya & Theo", "Ceremony"]
  expect phone.count(css("a, button")) == 0
}

test "every guest is on just one card, and its link holds that card" {
  set_time_limit(120s)
  tab = open_tab("/#households")
  tab.click(each("By household", "By guest"))
  phone = open_blank_tab(browser: "phone")
  var addressed = List<Text>()
  for at in 1..=tab.count(css(".household")) {
    card = ".household:nth-child({at})"
    link = tab.attribute(css("{card} a"), "href") else panic("there's no link")
    phone.visit("/{link}")
    expect phone.texts(css("main")) == tab.texts(css("{card} .invitation"))
    addressed += phone.texts(css(".addressees"))[0]
      .replace(" and ", ", ")
      .split_text(", ")
      .map(it => Text(it))
  }

  expect addressed.size == 41 and Set.of(addressed).size == 41
}

test "a link that was cut short says so" {
  tab = open_tab("/#invitation=eyJob3N0")
  expect tab.is_visible("This link is incomplete. Please ask the couple to send it again.")
}

test "a guest's own card leaves out the events that only their housemates may attend" {
  tab = open_tab("/#households")
  tab.type("Find a guest", "Rex")
  expect tab.texts(css(".entry h3")) == ["Ceremony", "Reception"]
  tab.click("By guest")
  expect tab.texts(css(".addressees, .entry h3")) == ["Rex Dalton", "Ceremony"]
}

test "a link from the page's first version still opens" {
  encoded = "eyJob3N0cyI6IlByaXlhICYgVGhlbyIsImFkZHJlc3NlZXMiOlsiR3JhY2UgTGl1IiwiSHVnbyBC"
    + "cmFuZHQiXSwiZW50cmllcyI6W3sibm90aWNlIjp7Im5hbWUiOiJDZXJlbW9ueSIsImRhdGUiOiIy"
    + "MDI3LTA2LTEyIiwic3RhcnRzIjoiMTQ6MDA6MDAiLCJwbGFjZSI6IlRoZSBXYWxsZWQgR2FyZGVu"
    + "In0sIm5hbWVzIjpbIkdyYWNlIExpdSIsIkh1Z28gQnJhbmR0Il19XX0"
  expect open_tab("/#invitation={encoded}").texts(css(".addressees, h2, h3"))
    == ["Grace Liu and Hugo Brandt", "Priya & Theo", "Ceremony"]
}

// test/print.mjs tests where the sheets of paper end.
test "a printout has the cards that were found, and nothing else that's on the screen" {
  set_time_limit(120s)
  tab = open_tab("/")
  choose(tab, "Hugo", "Ceremony", "Exclude by name")
  remove_event(tab, "Reception")
  tab.click("Households")
  tab.type("Find a guest", "Grace")
  others: List<Text> = [
    "Removed Reception. Undo brings it back.",
    "Households",
    "By guest",
    "Copy link",
    "Print",
    "Print on one side of the paper, or each card will have someone else’s on its back.",
  ]
  expect others.filter(it => tab.is_visible(it)) == others
  tab.set_printing(true)
  expect tab.screen().lines()[1..] == [
    "Grace Liu Priya & Theo would love you to join them"
      + " Ceremony Saturday, June 12, 2027 · 2:00 PM The Walled Garden",
  ]
}
