// The places that the bed is seen from.
import icons { Icon }
import unicode
import ../art/chart { meters }
import ../rules/garden { Setting, Spot }
import ../rules/species { Name }
import ../state/plan
import ../state/viewing

pub view SpotsForm() {
  fn add() {
    plan.change(garden => garden.add_spot(garden.next_spot()))
    viewing.look_from(plan.saved.spots.size - 1)
  }

  <div class="stack spots-form" tabindex="-1">
    <p class="muted">
      "Drag a spot on the plan to where you stand or sit. The view, the counts and the advice all follow the one that's chosen."
    </p>
    for index, spot in plan.shown.spots key index { <SpotCard index={index} spot={spot}/> }
    <button on.click={add()}><Icon name={icons.plus}/>"Add a spot"</button>
  </div>
}

view SpotCard(index: Size, spot: Spot) {
  live distance = spot.at.distance(plan.shown.bed.outline.bounds().center())

  fn set(changed: Spot) { plan.change(garden => garden.set_spot(index, changed)) }

  fn rename(typed: Str) {
    if Name.of(unicode.trim(typed)) is some(name) { set(Spot { ..spot, name }) }
  }

  fn remove() { plan.change(garden => garden.remove_spot(index)) }

  <div class="spot" class.chosen={index == viewing.spot_index}>
    <header>
      <input
        type="radio"
        name="chosen-spot"
        aria-label="Look from {spot.name}"
        checked={index == viewing.spot_index}
        on.change={viewing.look_from(index)}
      />
      <input aria-label="Name of spot {index + 1}" value={"{spot.name}"} on.change={rename(value)}/>
      // The second click of a double click would land on the next spot's button.
      <button
        class="ghost icon small"
        aria-label="Remove {spot.name}"
        disabled={plan.shown.spots.size == 1}
        on.click={if event.click_count < 2 { remove() }}
      >
        <Icon name={icons.trash_2}/>
      </button>
    </header>
    <label>
      "Kind"
      <select
        aria-label="Kind of {spot.name}"
        value={spot.setting}
        on.change={set(Spot { ..spot, setting: value, eye: value.eye })}
      >
        for setting in Setting.all { <option value={setting.name}>{setting.label}</option> }
      </select>
    </label>
    <label>
      "Eye height in cm"
      <input
        type="number"
        aria-label="Eye height at {spot.name}"
        value={spot.eye}
        on.change={set(Spot { ..spot, eye: value })}
      />
    </label>
    <small class="muted">"{meters(@distance)} from the middle of the bed"</small>
  </div>
}
