// The markers on the plan: groups' labels, the bed's corners, and the viewing spots.
import icons { Icon }
import widgets/toasts
import ../art/chart { label_place, meters }
import ../rules/garden { Spot }
import ../rules/group { Group }
import ../rules/moves { Handle, without_corner }
import ../rules/outline { Outline, Point }
import ../state/editing
import ../state/panels
import ../state/plan
import ../state/viewing
import ./pickers { SettingIcon }

// A button that sits at a point of the plan, and is moved by dragging or with the arrow keys.
// Having an `on.pointermove`, even an empty one, makes it follow the pointer beyond its own edges.
// The moves then bubble up to the plan, which handles them (plot.stet).
view Pin(handle: Handle, at: Point, children: view(), ...button) {
  live place = panels.chart.percent_of(at)

  <button
    class="plain pin"
    style.--across="{@place.0}%"
    style.--down="{@place.1}%"
    on.pointerdown={editing.grab(handle, event)}
    on.pointermove={}
    on.keydown={editing.nudge(handle, event)}
    ...
  >
    children()
  </button>
}

pub view GroupLabel(number: Int, group: Group) {
  name = plan.shown.species.get(group.species)?.name else return
  is_in_ground = plan.shown.is_in_ground(number)

  <Pin
    class="label"
    class.short={plan.shown.bed.count_of(number) < group.count}
    class.in-ground={is_in_ground}
    handle={:group(number)}
    at={label_place(plan.shown, number, group)}
    aria-label="Group {number}, {name}"
    aria-description={if is_in_ground { some("In the ground") } else { none }}
    aria-pressed={editing.selected == number}
    on.click={editing.select(number)}
  >
    if is_in_ground { <Icon name={icons.lock}/> }
    "{number}"
    <span class="name">
      {name} if is_in_ground { ", in the ground" }
    </span>
  </Pin>
}

pub view OutlineHandles(outline: Outline) {
  fn remove(index: Size) {
    reshaped = without_corner(plan.saved, index) catch refusal {
      return editing.refuse_outline(refusal)
    }

    if reshaped is some(garden) {
      plan.replace_with(garden)
    } else {
      toasts.show("The bed needs that corner to keep a shape.")
    }
  }

  fn remove_on_delete(index: Size, event: KeyEvent) {
    if event.key is not ("Delete" | "Backspace") { return }
    event.stop_propagation()
    remove(index)
  }

  for index, edge in outline.edges() key index {
    <span on.keydown={if not event.repeat { remove_on_delete(index, event) }} role="presentation">
      <Pin
        id="corner-{index}"
        class="corner"
        handle={:corner(index)}
        at={edge.from}
        aria-label="Corner {index + 1}"
        on.dblclick={remove(index)}
      />
    </span>
    <Pin
      class="edge"
      handle={:edge(index)}
      at={edge.middle()}
      aria-label="New corner after {index + 1}"
    />
  }
}

pub view SpotMarker(index: Size, spot: Spot) {
  live distance = spot.at.distance(plan.shown.bed.outline.bounds().center())

  <Pin
    class="spot"
    handle={:spot(index)}
    at={spot.at}
    aria-label="Move {spot.name}"
    aria-pressed={index == viewing.spot_index}
    on.click={viewing.look_from(index)}
  >
    <SettingIcon setting={spot.setting}/>
    <span class="name">"{spot.name}, {meters(@distance)}"</span>
  </Pin>
}
