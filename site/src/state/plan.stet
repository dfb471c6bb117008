// The plan that's being worked on, which is saved in the browser, and the ways to replace it.
//
// `shown` and `saved` are the same plan except during a drag, when `shown` is the drag's draft.
// - Draw from `shown`, so that the page follows a drag.
// - Work out every change from `saved`, so that half a drag is never kept. Draw from it too
//   whatever has to hold still during a drag, or is too slow to follow one.
import storage
import ../rules/example { example_garden }
import ../rules/garden { Garden }
import ./draft
import ./history
import ./viewing

internal const storage_key = "flower-border"

live store = storage.slot(storage_key, example_garden(), on.outside_change: follow_other_tab())

pub live saved = @store.value
pub live shown = draft.garden else @saved

// Whether what the browser has can't be read, so that the example stands in for it.
pub live is_unreadable = @store.is_unreadable

// Saves a plan, as one step of the history. One that's no different only ends the draft.
pub fn replace_with(take changed: Garden) {
  if changed == @saved { return draft.discard() }
  history.record(@saved)
  save(changed)
}

pub fn change(make_change: fn(edit Garden)) {
  var changed = @saved
  make_change(edit changed)
  replace_with(changed)
}

// Saves a plan as the latest of a run, or begins a run with it.
pub fn continue_run(take changed: Garden) {
  history.record_in_run(@saved, changed)
  save(changed)
}

pub fn step_back() { save(history.undo(@saved) else return) }
pub fn step_forward() { save(history.redo(@saved) else return) }

fn save(garden: Garden) {
  @store.set(garden)
  catch_up()
}

// Undo mustn't erase another tab's work.
fn follow_other_tab() {
  history.forget()
  catch_up()
}

// Every change to the saved plan ends here, whichever tab made it.
fn catch_up() {
  draft.discard()
  viewing.keep_spot()
}
