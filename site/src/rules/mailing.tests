// Sends a made-up wedding's cards in waves while it goes on changing, and compares the page's
// records with a notebook that's kept by hand.
import random
import ./dropped { all_dropped, mark_as_told }
import ./family { Details }
import ./guests { guests_of }
import ./invitation { Audience }
import ./occasion { Choice, Notice }
import ./pencil { invited_by_hand }
import ./person { Person, PersonId }
import ./plan { Plan }
import ./sending { Shift, Status, differences_for, mark_as_not_sent, mark_as_sent, status_of }
import ./whole_wedding { grow_family, make_up_occasion, pick }

// The notebook numbers events for itself, so it would notice an id that was used again.
data Line { person: PersonId, event: Int, notice: Notice }

// `ids` has the id that the plan gave to each event that there's ever been, and `events` has the
// numbers of those that are left, in the plan's order.
data Mailing { plan: Plan, notebook: List<Line> = [], ids: List<Int> = [], events: List<Int> = [] }

fn Mailing.true_lines(self) -> List<Line> {
  var lines = List<Line>()
  for at, occasion in @plan.occasions {
    for invited in invited_by_hand(@plan.family, occasion) {
      lines.push(Line { person: invited.id, event: @events[at], notice: occasion.notice })
    }
  }

  lines
}

fn Mailing.card_of(self, someone: Person, is_by_household: Bool) -> (Audience, List<PersonId>) {
  if not is_by_household { return (:individual(someone.id), [someone.id]) }
  housemates = @plan.family.people.filter(it => it.household == someone.household)
  (:household(someone.household), housemates.map(it => it.id))
}

fn Mailing.add_event(edit self, edit dice: random.Rng) {
  clauses = make_up_occasion(edit dice, @plan.family, "Tea").clauses
  @events.push(@ids.size)
  @ids.push(@plan.add_occasion(Notice { name: "Tea" }, none, clauses))
}

fn Mailing.mark(edit self, edit dice: random.Rng, is_sent: Bool) {
  (audience, people) = @card_of(pick(edit dice, @plan.family.people), dice.below(3) > 0)
  @notebook.retain(it => not people.has(it.person))
  if is_sent {
    @notebook += @true_lines().filter(it => people.has(it.person))
    mark_as_sent(edit @plan, [audience])
  } else {
    mark_as_not_sent(edit @plan, audience)
  }
}

fn Mailing.take_step(edit self, edit dice: random.Rng) {
  id = pick(edit dice, @plan.family.people).id
  other = pick(edit dice, @plan.family.people).id
  opened = @plan.family.details(id) else panic("they're in the family")
  at = dice.below(@events.size)
  match dice.below(15) {
    0 => @plan.remove_person(id)
    1 => @plan.add_person(Details { name: opened.name, lives_with: id, groups: ["Work"] })
    2 => @plan.update_person(id, opened, Details { ..opened, name: "Moved", lives_with: other })
    3 => @plan.update_person(id, opened, Details {
      ..opened,
      is_tree_only: not opened.is_tree_only,
    })
    4 => @plan.occasions[at].choose(id, pick(edit dice, Choice.all))
    5 => @plan.occasions[at].notice.place = pick(edit dice, ["", "The Barn"])
    6 => {
      _ = @plan.occasions.remove(at)
      _ = @events.remove(at)
      @add_event(edit dice)
    }
    7 => @mark(edit dice, false)
    8 => if not @notebook.is_empty() {
      told = @notebook.remove(dice.below(@notebook.size))
      mark_as_told(edit @plan, told.person, @ids[told.event])
    }
    else => @mark(edit dice, true)
  }
}

fn make_up_mailing(seed: u32) -> Mailing {
  var dice = random.new(seed)
  var mailing = Mailing { plan: Plan { family: grow_family(edit dice) } }
  for _ in 0..3 { mailing.add_event(edit dice) }
  for _ in 0..dice.below(30) { mailing.take_step(edit dice) }

  mailing
}

fn has_event(lines: [Line], line: Line) -> Bool {
  lines.any(it => it.person == line.person and it.event == line.event)
}

test "each card's status and list are as they are by hand" (seed: u32, is_by_household: Bool) {
  mailing = make_up_mailing(seed)
  (guests, truth) = (guests_of(mailing.plan.family), mailing.true_lines())
  for guest in guests {
    (audience, people) = mailing.card_of(guest.person, is_by_household)
    held = mailing.notebook.filter(it => people.has(it.person))
    due = truth.filter(it => people.has(it.person))
    var expected = List<(Shift, Line)>()
    for line in held.filter(it => not has_event(due, it)) { expected.push((:lost, line)) }
    for line in due.filter(it => not held.has(it)) {
      expected.push((if has_event(held, line) { :altered } else { :gained }, line))
    }

    found = differences_for(mailing.plan, guests, audience)
    expect found.size == expected.size
    expect Set.of(found.map(it => (it.shift, it.person, it.occasion_id)))
      == Set.of(expected.map(((shift, it)) => (shift, it.person, mailing.ids[it.event])))

    var status: Status? = :changed
    if held.size == due.size and held.all(it => due.has(it)) { status = :sent }
    if held.is_empty() { status = :not_sent }
    if due.is_empty() { status = none }
    expect status_of(mailing.plan, guests, audience) == status
  }
}

test "the dropped are as they are by hand" (seed: u32) {
  mailing = make_up_mailing(seed)
  truth = mailing.true_lines()
  expected = mailing.notebook
    .filter(it => not has_event(truth, it))
    .sorted_by(it => (not mailing.events.has(it.event), mailing.ids[it.event], Int(it.person)))
  flags = all_dropped(mailing.plan, guests_of(mailing.plan.family))
  expect flags.map(it => (it.person, it.occasion_id, it.notice))
    == expected.map(it => (it.person, mailing.ids[it.event], it.notice))
  for flag in flags {
    is_removed = mailing.plan.family.find(flag.person) is none
    expect not is_removed or mailing.plan.holdings.former_names.has(flag.person)
  }
}

test "the made-up mailings have every status, and every kind of difference" {
  var statuses = Set<Status?>(), shifts = Set<Shift>()
  for seed in 0..20 {
    plan = make_up_mailing(u32(seed)).plan
    guests = guests_of(plan.family)
    for audience in guests.map(it => Audience.household(it.person.household)) {
      _ = statuses.add(status_of(plan, guests, audience))
      for each in differences_for(plan, guests, audience) { _ = shifts.add(each.shift) }
    }
  }

  expect statuses.size == 4 and shifts.size == 3
}
