import time
import ./sample { sample_plan }

test "the schedule goes by date and then time, with undated occasions last" {
  var plan = Plan("Ada", "Bo")
  for (name, day, hour) in [("Dance", 10, 20), ("Lunch", 10, 9), ("Drinks", 9, 21)] {
    notice = Notice {
      name,
      date: time.Date.of(2027, 6, day),
      starts: time.TimeOfDay.of(hour, 0, 0),
    }

    plan.add_occasion(notice, none, [])
  }

  expect plan.schedule().map(it => it.notice.name) == ["Drinks", "Lunch", "Dance", "Ceremony"]
}

test "a group is spelled as a clause has it, and two clauses' spellings are both kept" {
  var plan = Plan("Ada", "Bo")
  clauses = ["Choir", "Work", "work"].map(name => Clause { circle: :group(name) })
  plan.add_occasion(Notice { name: "Tea" }, none, clauses)
  expect plan.spell_as_in_clauses([" CHOIR ", "Work", "work", "Golf", " "])
    == ["Choir", "Work", "work", "Golf", " "]
}

test "a backup is refused if it would count someone twice, or has half a couple or no host" {
  text = json.encode(sample_plan())
  expect read_plan(text) == sample_plan()
  (sound, damaged) = each(
    (`"id":17,"name"`, `"id":16,"name"`),
    (`[16,17]`, `[16,4]`),
    (`"id":1,"name"`, `"id":-1,"name"`),
  )
  expect text.contains(sound) and read_plan(text.replace(sound, damaged)) is none
}
