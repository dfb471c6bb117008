// The plan that's being worked on, which is saved in the browser, its history and its chosen spot.
import storage
import extra/undo { History }
import ../rules/choice { Choice }
import ../rules/example { example_garden }
import ../rules/garden { Garden }

live store = storage.slot("flower-border", example_garden(), on.outside_change: start_afresh())

// A saved plan that can't be read is moved to this key by the next save.
live set_aside =
  storage.slot("flower-border.unread", "", from_text: read_as_it_is, to_text: as_it_is)

var history = History<Garden>.new(max_steps: 200)

// The plan as it would be if the drag that's under way ended now. It isn't saved.
var draft: Garden? = none

// The plan from before a run of small steps, for as long as they've left it changed. The run goes
// into the history as one step when it ends.
var before_run: Garden? = none

// This is renewed at each change to the saved plan, so it's never more than a step behind.
var choice = Choice { spots: @store.value.spots, index: 0 }

pub live saved = @store.value
pub live spot_index = @choice.index_in(@saved.spots)
pub live garden = @draft else @saved
pub live has_draft = @draft is not none
pub live is_unreadable = @store.is_unreadable
pub live has_set_aside = not @set_aside.value.is_empty()
pub live can_undo = @before_run is not none or @history.can_undo()
pub live can_redo = @before_run is none and @history.can_redo()

// What each step of a run has to be worked out from, so that no step builds on the last.
pub live start_of_run = @before_run else @saved

fn as_it_is(text: Text) -> Text { text }
fn read_as_it_is(text: Str) -> Text? { text }

// The text of the plan that couldn't be read, whether or not it has been set aside yet.
pub fn unread_text() -> Text {
  if @is_unreadable { Storage.get(:local, "flower-border") else "" } else { @set_aside.value }
}

pub fn discard_set_aside() { @set_aside.set("") }

pub fn choose_spot(index: Size) { @choice = Choice { spots: @saved.spots, index } }

fn save(garden: Garden) {
  @store.set(garden)
  choose_spot(@spot_index)
}

// Another tab has changed the plan, and Undo mustn't erase its work.
fn start_afresh() {
  @history.clear()
  (@draft, @before_run) = (none, none)
  choose_spot(@spot_index)
}

// Saves a plan, as one step of the history.
pub fn replace_with(take changed: Garden) {
  @draft = none
  if changed == @saved { return }
  end_run()
  @history.record(@saved)
  save(changed)
}

// Saves a plan in place of the last step of the run, or begins a run with it.
pub fn continue_run(take changed: Garden) {
  @draft = none
  @before_run = if changed == @start_of_run { none } else { @start_of_run }
  save(changed)
}

pub fn end_run() {
  if @before_run.take() is some(before) { @history.record(before) }
}

pub fn change(make_change: fn(edit Garden)) {
  var changed = @saved
  make_change(edit changed)
  replace_with(changed)
}

pub fn show_draft(take changed: Garden) { @draft = changed }
pub fn drop_draft() { @draft = none }

pub fn keep_draft() {
  if @draft.take() is some(changed) { replace_with(changed) }
}

pub fn step_back() {
  var earlier = copy @saved
  @draft = none
  end_run()
  if @history.undo(edit earlier) { save(earlier) }
}

pub fn step_forward() {
  var later = copy @saved
  @draft = none
  end_run()
  if @history.redo(edit later) { save(later) }
}
