// What's selected, and what's being dragged.
import ../rules/moves { Handle, after_move }
import ./plan

// A press has to travel this many pixels to become a drag, so that a click moves nothing.
const drag_threshold = 4.0

data Drag { handle: Handle, pointer: Int, from_x: F64, from_y: F64, has_moved: Bool = false }

var drag: Drag? = none
var chosen_group: Int? = none

// The group that was chosen may since have been removed.
pub live selected = if @chosen_group is some(number) and plan.garden.groups.has(number) {
  some(number)
} else {
  none
}

pub live is_dragging = @drag is not none

pub fn select(group: Int?) { @chosen_group = group }

pub fn remove_selected() {
  number = @selected else return
  plan.change(garden => garden.remove_group(number))
  select(none)
}

pub fn grab(handle: Handle, event: PointerEvent) {
  if event.button != 0 { return }

  // A second finger takes over from the first, whose drag is given up.
  plan.drop_draft()
  @drag = Drag { handle, pointer: event.id, from_x: event.client_x, from_y: event.client_y }
  if handle is :group(number) { select(number) }
}

// Each draft starts from the saved plan, so whatever the drag passes over is left as it was.
pub fn follow(event: PointerEvent, centimeters_per_pixel: F64) {
  held = @drag else return
  (dx, dy) = (event.client_x - held.from_x, event.client_y - held.from_y)
  if event.id != held.pointer or (not held.has_moved and dx.hypot(dy) < drag_threshold) { return }
  @drag = Drag { ..held, has_moved: true }
  moved =
    after_move(plan.saved, held.handle, dx * centimeters_per_pixel, dy * centimeters_per_pixel)
  if moved is some(garden) { plan.show_draft(garden) }
}

pub fn release(event: PointerEvent) {
  if @drag?.pointer != event.id { return }
  @drag = none
  plan.keep_draft()
}

pub fn cancel_drag() {
  @drag = none
  plan.drop_draft()
}

pub fn nudge(handle: Handle, event: KeyEvent) {
  step = if event.shift { 50.0 } else { 10.0 }
  (dx, dy) = match event.key {
    "ArrowLeft" => (-step, 0.0)
    "ArrowRight" => (step, 0.0)
    "ArrowUp" => (0.0, -step)
    "ArrowDown" => (0.0, step)
    else => return
  }

  event.prevent_default()
  event.stop_propagation()
  cancel_drag()
  if after_move(plan.saved, handle, dx, dy) is some(garden) { plan.replace_with(garden) }
}
