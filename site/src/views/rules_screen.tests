import test_tabs { css, open_tab }

with test_tabs

test "each event shows its head count, and the room that's left" {
  tab = open_tab("/")
  expect tab.texts(css(".occasions .name"))
    == ["Welcome dinner", "Ceremony", "Reception", "Farewell brunch"]
  expect tab.texts(css(".total")) == ["16", "41", "34", "20"]
  expect tab.texts(css(".ages")) == [
    "13 adults, 3 children",
    "33 adults, 8 children",
    "29 adults, 5 children",
    "17 adults, 3 children",
  ]
  expect tab.texts(css(".room"))
    == ["4 of 20 left", "19 of 60 left", "2 of 36 left", "0 of 20 left"]
}
