// The steps that Undo and Redo go through. Each call is given the plan as it's saved `now`.
//
// A run is a series of small changes that counts as one step, such as the presses of a field's
// arrow. It ends when the field is left, or at any other step, Undo or Redo.
import extra/undo { History }
import ../rules/garden { Garden }

var steps = History<Garden>.new(max_steps: 200)

// The plan from before the run that's under way, for as long as the run has left it changed.
var before_run: Garden? = none

pub live can_undo = @before_run is not none or @steps.can_undo()
pub live can_redo = @before_run is none and @steps.can_redo()

// What each change in a run has to be worked out from, so that none builds on the last.
pub fn start_of_run(now: Garden) -> Garden { @before_run else now }

pub fn end_run() {
  if @before_run.take() is some(before) { @steps.record(before) }
}

// A run that comes back to where it began leaves no step.
internal fn record_in_run(now: Garden, changed: Garden) {
  start = start_of_run(now)
  @before_run = if changed == start { none } else { start }
}

internal fn record(now: Garden) {
  end_run()
  @steps.record(now)
}

internal fn undo(take now: Garden) -> Garden? {
  end_run()
  if @steps.undo(edit now) { now } else { none }
}

internal fn redo(take now: Garden) -> Garden? {
  end_run()
  if @steps.redo(edit now) { now } else { none }
}

internal fn forget() {
  @steps.clear()
  @before_run = none
}
