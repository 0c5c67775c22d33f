// Sends a made-up wedding's cards in waves while it goes on changing, and compares the page's
// records with a notebook that's kept by hand.
import messages
import random
import time
import ../cards { card_for }
import ./dropped { all_dropped, mark_as_told }
import ./family { Details }
import ./forms { try_edit_person }
import ./guests { guests_of }
import ./invitation { Audience }
import ./occasion { Choice, Notice }
import ./pencil { invited_by_hand }
import ./person { Person, PersonId }
import ./plan { Plan }
import ./sending { Shift, Status, differences_for, mark_as_not_sent, mark_as_sent, status_of }
import ./updates { Update, news_for }
import ./whole_wedding { grow_family, make_up_occasion, pick }

with Intl = messages.English {}

// The notebook numbers events for itself, so it would notice an id that was used again.
data Line { person: PersonId, event: Int, notice: Notice }

// `ids` has the id that the plan gave to each event that there's ever been, and `events` has the
// numbers of those that are left, in the plan's order.
data Mailing { plan: Plan, notebook: List<Line> = [], ids: List<Int> = [], events: List<Int> = [] }

fn Mailing.true_lines(self) -> List<Line> {
  var lines = List<Line>()
  for at, occasion in @plan.occasions {
    for invited in invited_by_hand(@plan.family, occasion) {
      lines.push(Line { person: invited.id, event: @events[at], notice: occasion.notice })
    }
  }

  lines
}

fn Mailing.card_of(self, someone: Person, is_by_household: Bool) -> (Audience, List<PersonId>) {
  if not is_by_household { return (:individual(someone.id), [someone.id]) }
  housemates = @plan.family.people.filter(it => it.household == someone.household)
  (:household(someone.household), housemates.map(it => it.id))
}

fn Mailing.add_event(edit self, edit dice: random.Rng) {
  clauses = make_up_occasion(edit dice, @plan.family, "Tea").clauses
  @events.push(@ids.size)
  @ids.push(@plan.add_occasion(Notice { name: "Tea" }, none, clauses))
}

fn Mailing.mark(edit self, edit dice: random.Rng, is_sent: Bool) {
  (audience, people) = @card_of(pick(edit dice, @plan.family.people), dice.below(3) > 0)
  @notebook.retain(it => not people.has(it.person))
  if is_sent {
    @notebook += @true_lines().filter(it => people.has(it.person))
    mark_as_sent(edit @plan, [audience])
  } else {
    mark_as_not_sent(edit @plan, audience)
  }
}

fn Mailing.take_step(edit self, edit dice: random.Rng) {
  id = pick(edit dice, @plan.family.people).id
  other = pick(edit dice, @plan.family.people).id
  opened = @plan.family.details(id) else panic("they're in the family")
  at = dice.below(@events.size)
  match dice.below(20) {
    0 => @plan.remove_person(id)
    1 => @plan.add_person(Details { name: opened.name, lives_with: id, groups: ["Work"] })
    2 => try_edit_person(edit @plan, id, opened, Details {
      ..opened,
      name: "Moved",
      lives_with: other,
    })
    3 => try_edit_person(edit @plan, id, opened, Details {
      ..opened,
      is_tree_only: not opened.is_tree_only,
    })
    4 => @plan.occasions[at].choose(id, pick(edit dice, Choice.all))
    5 => @plan.occasions[at].notice.place = pick(edit dice, ["", "The Barn"])
    6 => {
      @plan.remove_occasion(@ids[@events[at]])
      _ = @events.remove(at)
      @add_event(edit dice)
    }
    7 => @mark(edit dice, false)
    8 => if not @notebook.is_empty() {
      told = @notebook.remove(dice.below(@notebook.size))
      mark_as_told(edit @plan, told.person, @ids[told.event])
    }
    9 => @plan.occasions[at].notice.name = pick(edit dice, ["Tea", "Party", "Dance"])
    10 => @plan.occasions[at].notice.date = pick(edit dice, [none, time.Date.of(2027, 6, 1)])
    11 => @plan.occasions[at].notice.starts = pick(edit dice, [none, time.TimeOfDay.of(19, 0, 0)])
    else => @mark(edit dice, true)
  }
}

fn make_up_mailing(seed: u32) -> Mailing {
  var dice = random.new(seed)
  var mailing = Mailing { plan: Plan { family: grow_family(edit dice) } }
  for _ in 0..3 { mailing.add_event(edit dice) }
  for _ in 0..dice.below(40) { mailing.take_step(edit dice) }

  mailing
}

fn has_event(lines: [Line], line: Line) -> Bool {
  lines.any(it => it.person == line.person and it.event == line.event)
}

test "each card's status and list are as they are by hand" (seed: u32, is_by_household: Bool) {
  mailing = make_up_mailing(seed)
  (guests, truth) = (guests_of(mailing.plan.family), mailing.true_lines())
  for guest in guests {
    (audience, people) = mailing.card_of(guest.person, is_by_household)
    held = mailing.notebook.filter(it => people.has(it.person))
    due = truth.filter(it => people.has(it.person))
    var expected = List<(Shift, Line)>()
    for line in held.filter(it => not has_event(due, it)) { expected.push((:lost, line)) }
    for line in due.filter(it => not held.has(it)) {
      expected.push((if has_event(held, line) { :altered } else { :gained }, line))
    }

    found = differences_for(mailing.plan, guests, audience)
    expect found.size == expected.size
    expect Set.of(found.map(it => (it.shift, it.person, it.occasion_id)))
      == Set.of(expected.map(((shift, it)) => (shift, it.person, mailing.ids[it.event])))

    var status: Status? = :changed
    if held.size == due.size and held.all(it => due.has(it)) { status = :sent }
    if held.is_empty() { status = :not_sent }
    if due.is_empty() { status = none }
    expect status_of(mailing.plan, guests, audience) == status
  }
}

// Goes through the card's people one at a time, and adds whatever each of them hasn't heard.
fn Mailing.updates_by_hand(self, truth: [Line], people: [PersonId]) -> List<Update> {
  var updates = List<Update>()
  for event in @events {
    due = truth.filter(it => it.event == event and people.has(it.person))
    var update = Update { notice: due.first()?.notice else continue }
    for person in people.filter(it => @plan.family.is_guest(it)) {
      is_due = due.any(it => it.person == person)
      held = @notebook.first_where(it => it.event == event and it.person == person)?.notice else {
        if is_due { update.gained.push(person) }
        continue
      }

      is_old_name = held.name != update.notice.name and not update.old_names.has(held.name)
      if is_old_name { update.old_names.push(held.name) }
      if not is_due { update.lost.push(person) }
      if is_due and held.date != update.notice.date { update.has_new_date = true }
      if is_due and held.starts != update.notice.starts { update.has_new_time = true }
      if is_due and held.place != update.notice.place { update.has_new_place = true }
    }

    updates.push(update)
  }

  updates
}

test "what each card's guests are told is as it is by hand" (seed: u32, is_by_household: Bool) {
  mailing = make_up_mailing(seed)
  (plan, truth) = (mailing.plan, mailing.true_lines())
  guests = guests_of(plan.family)
  for guest in guests {
    (audience, people) = mailing.card_of(guest.person, is_by_household)
    expect news_for(plan.holdings, guests, plan.occasions, audience).updates
      == mailing.updates_by_hand(truth, people)
  }
}

test "no guest who has lost an event gets a card that's silent about it" (
  seed: u32,
  is_by_household: Bool,
) {
  mailing = make_up_mailing(seed)
  (plan, truth) = (mailing.plan, mailing.true_lines())
  guests = guests_of(plan.family)
  for guest in guests {
    (audience, people) = mailing.card_of(guest.person, is_by_household)
    listed = truth.filter(it => people.has(it.person)).map(it => it.event)
    if listed.is_empty() { continue }
    losses = mailing.notebook.filter(
      it => people.has(it.person) and plan.family.is_guest(it.person) and not has_event(truth, it)
    )

    status = status_of(plan, guests, audience)
    note = card_for(plan, guests, plan.schedule(), audience, status).note else []
    is_warned = note.last() is some(last) and last.starts_with("Not everything on your last card")
    expect is_warned == losses.any(it => not listed.has(it.event))
    for loss in losses.filter(it => listed.has(it.event)) {
      name = plan.family.short_name(loss.person)
      expect note.any(it => it.contains(name) and it.contains("no longer invited"))
    }
  }
}

// There's one date and one time. So events with the date come first, those with the time come after
// those without, and the removed come last.
fn Mailing.turn_of(self, event: Int) -> Int {
  notice = @plan.occasions[@events.find(event) else return 4].notice
  (if notice.date is none { 2 } else { 0 }) + (if notice.starts is none { 0 } else { 1 })
}

test "the dropped are as they are by hand" (seed: u32) {
  mailing = make_up_mailing(seed)
  truth = mailing.true_lines()
  expected = mailing.notebook
    .filter(it => not has_event(truth, it))
    .sorted_by(it => (mailing.turn_of(it.event), mailing.ids[it.event], Int(it.person)))
  flags = all_dropped(mailing.plan, guests_of(mailing.plan.family))
  expect flags.map(it => (it.person, it.occasion_id, it.notice))
    == expected.map(it => (it.person, mailing.ids[it.event], it.notice))
  for flag in flags {
    is_removed = mailing.plan.family.find(flag.person) is none
    expect not is_removed or mailing.plan.holdings.former_names.has(flag.person)
  }
}

test "the made-up mailings have every status, and every kind of difference" {
  var statuses = Set<Status?>(), shifts = Set<Shift>()
  for seed in 0..20 {
    plan = make_up_mailing(u32(seed)).plan
    guests = guests_of(plan.family)
    for audience in guests.map(it => Audience.household(it.person.household)) {
      _ = statuses.add(status_of(plan, guests, audience))
      for each in differences_for(plan, guests, audience) { _ = shifts.add(each.shift) }
    }
  }

  expect statuses.size == 4 and shifts.size == 3
}

test "the made-up mailings have every kind of news for a guest" {
  var updates = List<Update>()
  for seed in 0..60 {
    plan = make_up_mailing(u32(seed)).plan
    guests = guests_of(plan.family)
    for audience in guests.map(it => Audience.household(it.person.household)) {
      updates += news_for(plan.holdings, guests, plan.occasions, audience).updates
    }
  }

  expect updates.any(it => it.gained.size > 1) and updates.any(it => not it.lost.is_empty())
  expect updates.any(it => not it.old_names.is_empty()) and updates.any(it => it.has_new_place)
  expect updates.any(it => it.has_new_date) and updates.any(it => it.has_new_time)
}
