import time

test "the schedule goes by date and then time, with undated occasions last" {
  var plan = Plan("Ada", "Bo")
  for (name, day, hour) in [("Dance", 10, 20), ("Lunch", 10, 9), ("Drinks", 9, 21)] {
    notice = Notice {
      name,
      date: time.Date.of(2027, 6, day),
      starts: time.TimeOfDay.of(hour, 0, 0),
    }

    plan.add_occasion(notice, none, [])
  }

  expect plan.schedule().map(it => it.notice.name) == ["Drinks", "Lunch", "Dance", "Ceremony"]
}
