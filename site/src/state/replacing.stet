// Putting another plan in place of the gardener's, once they've agreed.
import browser
import json
import widgets/toasts
import ../rules/example { empty_garden, example_garden }
import ../rules/garden { Garden }
import ./editing
import ./plan

pub type Replacement = empty_bed | example | file(Garden)
pub type Answer = save_first | replace | cancel

// What the gardener is being asked about, if anything.
pub var proposed: Replacement? = none
var given = Answer.cancel

pub fn answer(answer: Answer) { (@given, @proposed) = (answer, none) }

pub fn save_copy() {
  Files.download(File([json.encode(plan.saved)], "flower-border.json"))
}

fn is_just_the_example() -> Bool { plan.saved == example_garden() }

fn ask_about(replacement: Replacement) -> Answer {
  @proposed = replacement
  await until @proposed is none
  @given
}

pub action propose(replacement: Replacement) {
  queue if running

  // Work is only replaced once the gardener has agreed, and has any copy that they asked for.
  claim before plan.replace_with(_) {
    is_just_the_example returned true
      or last ask_about returned :replace
      or (last ask_about returned :save_first and save_copy called)
  }

  if not is_just_the_example() {
    match await ask_about(replacement) {
      :save_first => save_copy()
      :replace => {}
      :cancel => return
    }
  }

  (garden, news) = match replacement {
    :empty_bed => (empty_garden(plan.saved.species), "Started an empty bed.")
    :example => (example_garden(), "Opened the example.")
    :file(opened) => (opened, "Opened the file.")
  }

  plan.replace_with(garden)
  editing.select(none)
  toasts.show("{news} Undo brings back the plan that you had.")
}
