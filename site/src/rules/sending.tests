import json
import time
import ./backup { read_plan }
import ./clause { Clause }
import ./family { Details }
import ./forms { try_edit_person }
import ./occasion { Notice }

const everyone = Clause { circle: :everyone }

// Cy and Di live together, and Ed lives alone. All three are invited to the Ceremony and to Tea.
fn small_wedding() -> Plan {
  var plan = Plan("Ada", "Bo")
  plan.add_person(Details { name: "Cy" })
  plan.add_person(Details { name: "Di", lives_with: cy })
  plan.add_person(Details { name: "Ed" })
  plan.add_occasion(Notice { name: "Tea" }, none, [everyone])
  plan
}

const cy = PersonId(2)
const di = PersonId(3)
const ed = PersonId(4)
const tea = 2

fn home_of(plan: Plan, id: PersonId) -> Audience {
  :household(plan.family.find(id)?.household else panic("they're in the family"))
}

fn edit_details(edit plan: Plan, id: PersonId, change: fn(Details) -> Details) {
  opened = plan.family.details(id) else panic("they're in the family")
  try_edit_person(edit plan, id, opened, change(opened))
}

// What Cy, Di and Ed hold.
fn held(plan: Plan) -> List<Text> {
  [cy, di, ed].map(id => plan.holdings.held_by(id).values().map(it => it.name).join("+"))
}

test "marking a card replaces what its people hold, and is saved" {
  var plan = small_wedding()
  mark_as_sent(edit plan, [home_of(plan, cy)])
  expect held(plan) == ["Ceremony+Tea", "Ceremony+Tea", ""]
  plan.change_occasion(tea, it => it.choose(cy, :exclude))
  mark_as_sent(edit plan, [:individual(cy), :individual(ed)])
  expect held(plan) == ["Ceremony", "Ceremony+Tea", "Ceremony+Tea"]
  expect read_plan(json.encode(plan)) == plan
  mark_as_not_sent(edit plan, home_of(plan, di))
  expect held(plan) == ["", "", "Ceremony+Tea"]
}

test "a housemate who's now invited to nothing is left holding nothing" {
  var plan = small_wedding()
  mark_as_sent(edit plan, [home_of(plan, cy)])
  if each(false, true) {
    edit_details(edit plan, di, it => Details { ..it, is_tree_only: true })
  } else {
    for edit occasion in plan.occasions { occasion.choose(di, :exclude) }
  }

  mark_as_sent(edit plan, [home_of(plan, cy)])
  expect held(plan) == ["Ceremony+Tea", "", ""]
}

test "a new event or person isn't taken for the newest one, which was removed" {
  var plan = small_wedding()
  mark_as_sent(edit plan, [:individual(ed)])
  plan.occasions.retain(it => it.id != tea)
  plan.remove_person(ed)
  expect plan.add_occasion(Notice { name: "Tea" }, none, [everyone]) != tea
  expect plan.add_person(Details { name: "Ed" }) != ed
  expect held(plan) == ["", "", "Ceremony+Tea"]
}

test "a removed person's last name is kept, but only if they hold something" {
  var plan = small_wedding()
  mark_as_sent(edit plan, [:individual(ed)])
  edit_details(edit plan, ed, it => Details { ..it, name: "Edward Fox", known_as: "Ted" })
  for id in [di, ed] { plan.remove_person(id) }
  expect plan.holdings.former_names.values().map(it => "{it.full}, {it.short}")
    == ["Edward Fox, Ted"]
}

fn status(plan: Plan, audience: Audience) -> Status? {
  status_of(plan, guests_of(plan.family), audience)
}

test "each of an event's details changes a card, until it's changed back" {
  var plan = small_wedding()
  home = home_of(plan, cy)
  expect status(plan, home) == :not_sent
  mark_as_sent(edit plan, [home])
  sent = Notice { name: "Tea" }
  notice = each(
    Notice { name: "High tea" },
    Notice { ..sent, date: time.Date.of(2027, 6, 1) },
    Notice { ..sent, starts: time.TimeOfDay.of(16, 0, 0) },
    Notice { ..sent, place: "The Barn" },
  )
  plan.change_occasion(tea, it => it.notice = copy notice)
  expect status(plan, home) == :changed
  expect differences_for(plan, guests_of(plan.family), :individual(di))
    == [Difference { shift: :altered, person: di, occasion_id: tea, notice }]
  plan.change_occasion(tea, it => it.notice = copy sent)
  expect status(plan, home) == :sent
}

test "a household is Changed if only some of it were sent cards, and has no status with no card" {
  var plan = small_wedding()
  mark_as_sent(edit plan, [:individual(cy), :individual(ed)])
  expect status(plan, home_of(plan, cy)) == :changed and status(plan, :individual(cy)) == :sent
  for edit occasion in plan.occasions { occasion.choose(di, :exclude) }
  expect status(plan, home_of(plan, cy)) == :sent and status(plan, :individual(di)) is none
  plan.occasions.clear()
  expect status(plan, home_of(plan, ed)) is none
}
