// Swapping one plant for another, and saying what came of it.
import widgets/toasts
import ../rules/swap_outcome { Obstacle, Outcome, Tally, outcome_of }
import ./plan

pub fn swap(from: Int, to: Int) {
  // It's one step of Undo, however many groups it changes.
  claim plan.replace_with.calls.size == 1 and plan.change never called

  var after = copy plan.saved
  after.swap_species(from, to)
  outcome = outcome_of(plan.saved, after, from, to)
  news = describe(outcome, after.species_for(from).name, after.species_for(to).name)
  plan.replace_with(after)
  if outcome.is_as_asked() {
    toasts.show(news, kind: :success, duration: 8s)
  } else {
    toasts.show(news, kind: :warning, duration: 20s)
  }
}

fn describe(outcome: Outcome, former: Str, name: Str) -> Text {
  var sentences: List<Text> = ["Swapped {former} for {name} in {groups_in_words(outcome.swapped)}."]
  if not outcome.in_ground.is_empty() {
    sentences.push(
      "{former} stays in {groups_in_words(outcome.in_ground)}, since it's in the ground there."
    )
  }

  if not outcome.obstacles.is_empty() {
    reasons = in_words(outcome.obstacles.map(obstacle => reason_for(obstacle)))
    sentences.push("{name} is wider, and in the old places it would {reasons}.")
  }

  if outcome.moved.plants > 0 {
    sentences.push("So {plants_in_words(outcome.moved)} had to move: see the planting plan.")
  }

  if outcome.left_out.plants > 0 {
    sentences.push("For lack of room, {plants_in_words(outcome.left_out)} had to be left out.")
  }

  if outcome.gained.plants > 0 {
    sentences.push("There's now room for {plants_in_words(outcome.gained)} that didn't fit before.")
  }

  sentences.join(" ")
}

table reason_for(obstacle: Obstacle) -> Text {
  :edge     => "cross the bed's edge"
  :neighbor => "share ground with a neighbor"
  :spacing  => "be closer than its spacing"
}

fn plants_in_words(tally: Tally) -> Text {
  "{tally.plants.with_noun("plant", "plants")} in {groups_in_words(tally.groups)}"
}

fn groups_in_words(numbers: [Int]) -> Text {
  noun = if numbers.size == 1 { "group" } else { "groups" }
  "{noun} {in_words(numbers.map(number => "{number}"))}"
}

fn in_words(items: [Text]) -> Text {
  if items.size < 2 { return items.join("") }
  "{items[..items.size - 1].join(", ")} and {items[items.size - 1]}"
}
