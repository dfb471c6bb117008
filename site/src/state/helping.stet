// The changes that the page works out for the gardener.
import widgets/toasts
import ../rules/garden { Garden }
import ../rules/placing { Faults, faults_of, improve, with_new_group }
import ../rules/spacing { Harm, spaced_out }
import ./editing
import ./plan
import ./viewing

pub fn add_group(species: Int) {
  editing.select(plan.saved.next_group())
  plan.replace_with(with_new_group(plan.saved, species, viewing.viewer))
  viewing.bring_into_sight()
}

pub fn space_out(number: Int) {
  spaced = spaced_out(plan.saved, number) catch harm {
    toasts.show(describe_harm(plan.saved, harm), kind: :warning, duration: 12s)
    return
  }

  plan.replace_with(spaced)
  editing.select(number)
}

fn describe_harm(garden: Garden, harm: Harm) -> Text {
  losses = harm.short.map(
    it => "only {it.fitted} of the {it.wanted} plants in {garden.group_name(it.group)} would fit"
  )
  crowding = harm.crowded.map(it => {
    (first, second) = (garden.group_name(it.first), garden.group_name(it.second))
    "{first} and {second} would crowd each other from year {it.from}"
  })

  reasons = (losses + crowding).join(", and ")
  "Nothing has changed. At normal spacing, {reasons}. Try moving the group, or planting fewer."
}

pub fn find_better_place(number: Int) {
  editing.select(number)
  better = improve(plan.saved, number, viewing.viewer, viewing.year) else {
    toasts.show("No better place turned up. Try fewer plants, or move the group's neighbors.")
    return
  }

  news = describe_gains(
    faults_of(plan.saved, viewing.viewer, viewing.year),
    faults_of(better, viewing.viewer, viewing.year),
  )
  deed = describe_move(plan.saved, better, number)
  plan.replace_with(better)
  viewing.bring_into_sight()
  toasts.show("{deed}: {news}.", kind: :success)
}

fn describe_move(before: Garden, after: Garden, number: Int) -> Text {
  for other, group in after.groups {
    if other != number and before.groups.get(other) != group {
      return "Swapped with {after.group_name(other)}"
    }
  }

  "Moved"
}

fn describe_gains(before: Faults, after: Faults) -> Text {
  var gains = List<Text>()
  if after.hidden_flowers < before.hidden_flowers {
    fewer = before.hidden_flowers - after.hidden_flowers
    gains.push("{fewer.with_noun("fewer flower", "fewer flowers")} hidden over the year")
  }

  if after.bare_months < before.bare_months { gains.push("fewer bare months") }
  if after.squeezes.size < before.squeezes.size { gains.push("less crowding") }
  if after.missing_plants < before.missing_plants { gains.push("more plants fit") }
  gains.join(", ")
}
