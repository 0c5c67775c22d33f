// The wedding that's open. Every change goes through `change`, so it's saved and can be undone.
import storage
import extra/undo
import ./rules/backup { read_plan }
import ./rules/guests { guests_of, tree_only_of }
import ./rules/occasion { Choice, Occasion }
import ./rules/person { PersonId }
import ./rules/plan { Plan }
import ./rules/sample { sample_plan }

var history = undo.History<Plan>.new(max_steps: 200)

live store =
  storage.slot("wedding", sample_plan(), from_text: read_plan, on.outside_change: @history.clear())

pub live plan = @store.value
pub live family = @plan.family
pub live guests = guests_of(@family)
pub live tree_only = tree_only_of(@family)
pub live occasions = @plan.schedule()
pub live is_unreadable = @store.is_unreadable
pub live can_undo = @history.can_undo()
pub live can_redo = @history.can_redo()

// Returns whether that made any difference.
pub fn change(make_change: pure fn(edit Plan)) -> ignorable Bool {
  before = @store.change(saved => {
    was = copy saved
    make_change(edit saved)
    was
  })

  if before == @plan { return false }
  @history.record(before)
  true
}

pub fn open(opened: Plan) { change(it => it = copy opened) }

pub fn change_occasion(id: Int, make_change: pure fn(edit Occasion)) {
  change(it => it.change_occasion(id, make_change))
}

pub fn choose(occasion_id: Int, id: PersonId, choice: Choice?) {
  change_occasion(occasion_id, it => it.choose(id, choice))
}

pub fn undo_change() {
  var restored = copy @plan
  if @history.undo(edit restored) { @store.set(restored) }
}

pub fn redo_change() {
  var restored = copy @plan
  if @history.redo(edit restored) { @store.set(restored) }
}
