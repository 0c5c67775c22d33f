import time
import ./sample { sample_plan }

test "the schedule goes by date and then time, with undated occasions last" {
  var plan = Plan("Ada", "Bo")
  for (name, day, hour) in [("Dance", 10, 20), ("Lunch", 10, 9), ("Drinks", 9, 21)] {
    notice = Notice {
      name,
      date: time.Date.of(2027, 6, day),
      starts: time.TimeOfDay.of(hour, 0, 0),
    }

    plan.add_occasion(notice, none, [])
  }

  expect plan.schedule().map(it => it.notice.name) == ["Drinks", "Lunch", "Dance", "Ceremony"]
}

test "a group is spelled as a clause has it, and two clauses' spellings are both kept" {
  var plan = Plan("Ada", "Bo")
  clauses = ["Choir", "Work", "work"].map(name => Clause { circle: :group(name) })
  plan.add_occasion(Notice { name: "Tea" }, none, clauses)
  expect plan.spell_as_in_clauses([" CHOIR ", "Work", "work", "Golf", " "])
    == ["Choir", "Work", "work", "Golf", " "]
}

table Spelling | text: Str {
  blank        | ""
  other        | "other"
  shouted      | "OTHER"
  choir        | "Choir"
  quiet        | " choir"
}

type FewIds = Int where 2 <= it <= 4

type Step =
  | add(Spelling)
  | regroup(FewIds, Spelling)
  | paste(Spelling)
  | write_rules
  | empty_the_groups

fn Plan.take_step(edit self, step: Step) {
  match step {
    :add(group) => @add_person(Details { groups: [group.text] })
    :regroup(id, group) => {
      opened = @family.details(PersonId(id)) else return
      @update_person(PersonId(id), opened, Details { ..opened, groups: [group.text] })
    }
    :paste(group) => @add_friends([["Guest"]], [group.text])
    :write_rules => {
      clauses = @family.groups().map(name => Clause { circle: :group(name) })
      @add_occasion(Notice { name: "Tea" }, none, clauses)
    }
    :empty_the_groups => for id in @family.people.map(it => it.id) { @remove_person(id) }
  }
}

test "however people get into a group, they and its rules spell it alike" (steps: List<Step>) {
  var plan = Plan("Ada", "Bo")
  for step in steps {
    plan.take_step(step)
    in_rules = plan.occasions
      .flat_map(it => it.clauses)
      .filter_map(it => if it.circle is :group(name) { copy name } else { none })
    spellings = Set.of(in_rules + plan.family.groups()).keys()
    expect Set.of(spellings.map(it => it.lower_ascii())).size == spellings.size
  }
}

test "a backup is refused if it would count someone twice, or has half a couple or no host" {
  text = json.encode(sample_plan())
  expect read_plan(text) == sample_plan()
  (sound, damaged) = each(
    (`"id":17,"name"`, `"id":16,"name"`),
    (`[16,17]`, `[16,4]`),
    (`"id":1,"name"`, `"id":-1,"name"`),
  )
  expect text.contains(sound) and read_plan(text.replace(sound, damaged)) is none
}

test "names that differ only in case or spaces are shared, and each is listed once" {
  var plan = Plan("Ada", "Bo")
  for name in [" High tea", "Dance", "HIGH \u{a0}TEA ", "Hightea", "high tea", "ceremony"] {
    plan.add_occasion(Notice { name }, none, [])
  }

  expect plan.shared_names() == ["Ceremony", "High tea"]
}

test "an event that shares its name can keep it or take a free one, but not be given it anew" {
  var plan = Plan("Ada", "Bo")
  for name in ["Tea", "Tea"] { plan.add_occasion(Notice { name }, none, []) }
  (name, is_saved) = each(("Tea", true), ("Tea party", true), ("TEA", false), ("ceremony ", false))
  (opened, entered) = (copy plan.occasions[2], Notice { name, place: "The Barn" })
  plan.update_occasion(opened, entered, none)
  expect plan.occasions[2].notice == if is_saved { entered } else { opened.notice }
}
