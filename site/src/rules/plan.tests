import time
import ./sample { sample_plan }

test "the schedule goes by date and then time, with undated occasions last" {
  var plan = Plan("Ada", "Bo")
  for (name, day, hour) in [("Dance", 10, 20), ("Lunch", 10, 9), ("Drinks", 9, 21)] {
    notice = Notice {
      name,
      date: time.Date.of(2027, 6, day),
      starts: time.TimeOfDay.of(hour, 0, 0),
    }

    plan.add_occasion(notice, none, [])
  }

  expect plan.schedule().map(it => it.notice.name) == ["Drinks", "Lunch", "Dance", "Ceremony"]
}

test "a backup is refused if it would count someone twice, or has half a couple or no host" {
  text = json.encode(sample_plan())
  expect read_plan(text) == sample_plan()
  (sound, damaged) = each(
    (`"id":17,"name"`, `"id":16,"name"`),
    (`[16,17]`, `[16,4]`),
    (`"id":1,"name"`, `"id":-1,"name"`),
  )
  expect text.contains(sound) and read_plan(text.replace(sound, damaged)) is none
}

test "names that differ only in case or spaces are shared, and each is listed once" {
  var plan = Plan("Ada", "Bo")
  for name in [" High tea", "Dance", "HIGH \u{a0}TEA ", "Hightea", "high tea", "ceremony"] {
    plan.add_occasion(Notice { name }, none, [])
  }

  expect plan.shared_names() == ["Ceremony", "High tea"]
}

test "an event that shares its name can keep it or take a free one, but not be given it anew" {
  var plan = Plan("Ada", "Bo")
  for name in ["Tea", "Tea"] { plan.add_occasion(Notice { name }, none, []) }
  (name, is_saved) = each(("Tea", true), ("Tea party", true), ("TEA", false), ("ceremony ", false))
  (opened, entered) = (copy plan.occasions[2], Notice { name, place: "The Barn" })
  plan.update_occasion(opened, entered, none)
  expect plan.occasions[2].notice == if is_saved { entered } else { opened.notice }
}
