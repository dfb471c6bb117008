// What's selected, and what's being dragged. A drag ends in `release`, which saves its draft, or in
// `cancel_drag`, which doesn't.
import browser { document }
import page
import widgets/toasts
import ../art/chart { Chart }
import ../rules/garden { InGround }
import ../rules/moves { Handle, after_move, with_species_at }
import ../rules/outline { Point }
import ./draft
import ./plan
import ./viewing

// A press has to travel this many pixels to become a drag, so that a click moves nothing.
const drag_threshold = 4.0

// Either something on the plan is being moved, or a species is being carried there from the list.
type Held = on_plan(Handle) | from_list(species: Int)

// `refusal` is why the plan hasn't followed the pointer to `to`.
data Drag {
  held: Held,
  pointer: Int,
  from: (F64, F64),
  to: (F64, F64)? = none,
  refusal: InGround? = none,
}

var drag: Drag? = none
var chosen_group: Int? = none

// The group that was chosen may since have been removed.
pub live selected = if @chosen_group is some(number) and plan.shown.groups.has(number) {
  some(number)
} else {
  none
}

pub live is_dragging = @drag is not none

// A species that's being carried, and where the pointer is, until it's over the bed.
pub live in_the_air: (Int, F64, F64)? = match @drag {
  some(Drag { held: :from_list(species), to: some((x, y)), .. }) if draft.garden is none =>
    (species, x, y)
  else => none
}

pub fn select(group: Int?) { @chosen_group = group }

fn ask_to_untick(number: Int) {
  toasts.show("{plan.saved.group_name(number)} stays where it is. Untick “In the ground” first.")
}

pub fn refuse_outline(refusal: InGround) {
  names = plan.saved.group_names(refusal.groups)
  toasts.show("That outline would cut into what's in the ground: {names}.", duration: 12s)
}

fn refuse_move(handle: Handle, refusal: InGround) {
  if handle is :group(number) { ask_to_untick(number) } else { refuse_outline(refusal) }
}

pub fn remove_selected() {
  number = @selected else return
  if plan.saved.is_in_ground(number) { return ask_to_untick(number) }
  plan.change(garden => garden.remove_group(number))
  select(none)
}

// Whatever is being moved becomes the selected group, or the chosen spot.
fn attend_to(handle: Handle) {
  match handle {
    :group(number) => select(number)
    :spot(index) => viewing.look_from(index)
    :corner(_) | :edge(_) => {}
  }
}

fn begin(held: Held, event: PointerEvent) {
  if event.button != 0 { return }

  // A second finger takes over from the first, whose drag is given up.
  cancel_drag()
  @drag = Drag { held, pointer: event.id, from: (event.client_x, event.client_y) }
  if held is :on_plan(handle) { leave_field_for(handle) }
}

// Selecting a group removes the last one's fields, and a field only saves what's typed in it if it
// has lost the focus first.
action leave_field_for(handle: Handle) {
  restart if running

  if document.active_element is some(field) and page.exists("input:focus") {
    field.blur()
    await next_draw()
  }

  attend_to(handle)
}

pub fn grab(handle: Handle, event: PointerEvent) { begin(:on_plan(handle), event) }

pub fn pick_up(species: Int, event: PointerEvent) { begin(:from_list(species), event) }

// Notes where the pointer is. Returns how far it has come, if it's dragging anything.
fn track(event: PointerEvent) -> (F64, F64)? {
  current = try @drag
  (dx, dy) = (event.client_x - current.from.0, event.client_y - current.from.1)
  if event.id != current.pointer { return none }
  if current.to is none and dx.hypot(dy) < drag_threshold { return none }
  @drag = Drag { ..current, to: (event.client_x, event.client_y), refusal: none }
  (dx, dy)
}

// The point of the garden that the pointer is at, which may be beyond the plan's edge.
data Aim { place: Point, is_over_plan: Bool }

fn aim_of(event: PointerEvent, chart: Chart) -> Aim? {
  box = try page.rect("#plan")
  (across, down) = ((event.client_x - box.x) / box.width, (event.client_y - box.y) / box.height)
  is_over_plan = 0.0 <= across <= 1.0 and 0.0 <= down <= 1.0
  Aim { place: chart.point_at(across, down), is_over_plan }
}

// How far a drag of so many pixels moves something, in centimeters. A distant spot's marker is held
// at the frame's edge (pins.css), so a spot goes to the pointer, however far that has come.
fn shift_of(handle: Handle, pixels: (F64, F64), event: PointerEvent, chart: Chart) -> (F64, F64)? {
  if handle is :spot(index) and plan.saved.spots.get(index) is some(spot) {
    place = (try aim_of(event, chart)).place
    return (F64(place.x - spot.at.x), F64(place.y - spot.at.y))
  }

  centimeters_per_pixel = F64(chart.bounds.width()) / event.width
  (pixels.0 * centimeters_per_pixel, pixels.1 * centimeters_per_pixel)
}

// `event` is that of the element that the chart fills. Each draft starts from the saved plan, so
// whatever the drag passes over is left as it was.
pub fn follow(event: PointerEvent, chart: Chart) {
  pixels = track(event) else return
  some(:on_plan(handle)) = @drag?.held else return
  (dx, dy) = shift_of(handle, pixels, event, chart) else return
  moved = after_move(plan.saved, handle, dx, dy) catch refusal {
    if edit @drag is some(current) { current.refusal = refusal }
    return
  }

  if moved is some(garden) { draft.show(garden) }
}

pub fn carry(event: PointerEvent, chart: Chart) {
  if track(event) is none { return }
  some(:from_list(species)) = @drag?.held else return
  if aim_of(event, chart) is some(aim)
      and aim.is_over_plan
      and with_species_at(plan.saved, species, aim.place) is some(garden) {
    draft.show(garden)
  } else {
    draft.discard()
  }
}

pub fn release(event: PointerEvent) {
  if @drag?.pointer != event.id { return }
  if @drag?.held is some(:from_list(_)) and draft.garden is not none {
    select(plan.saved.next_group())
  }

  if @drag is some(Drag { held: :on_plan(handle), refusal: some(refusal), .. }) {
    refuse_move(handle, refusal)
  }

  @drag = none
  if draft.garden is some(dropped) { plan.replace_with(dropped) }
}

pub fn cancel_drag() {
  @drag = none
  draft.discard()
}

pub fn nudge(handle: Handle, event: KeyEvent) {
  step = if event.shift { 50.0 } else { 10.0 }
  (dx, dy) = match event.key {
    "ArrowLeft" => (-step, 0.0)
    "ArrowRight" => (step, 0.0)
    "ArrowUp" => (0.0, -step)
    "ArrowDown" => (0.0, step)
    else => return
  }

  event.prevent_default()
  event.stop_propagation()
  cancel_drag()
  attend_to(handle)
  moved = after_move(plan.saved, handle, dx, dy) catch refusal {
    return refuse_move(handle, refusal)
  }

  plan.replace_with(moved else return)

  // The next press should move the corner that this one made, and not make another.
  if handle is :edge(index) { Window.focus("corner-{index + 1}") }
}
