// The bed's shape and size.
import widgets/toasts
import ../art/sketch { outline_path }
import ../rules/garden { Garden }
import ../rules/outline { Bounds, Outline }
import ../rules/shapes { Shape }
import ../state/editing
import ../state/history
import ../state/plan

type Length = Int where 50 <= it <= 3000, "A bed is from 50 to 3000 cm each way."

// The plan with a new outline, or none once the gardener has been told why it's refused. Corners
// are rounded to the centimeter, so even a stretch can make a narrow bed cross itself.
fn reshaped(take garden: Garden, take outline: Outline) -> Garden? {
  is_sound = garden.reshape(outline) catch refusal {
    editing.refuse_outline(refusal)
    return none
  }

  if is_sound { return garden }
  toasts.show("Part of the bed would be too narrow, so it hasn't changed.")
  none
}

fn start_from(shape: Shape) {
  outline = shape.filling(plan.saved.bed.outline.bounds())
  plan.replace_with(reshaped(plan.saved, outline) else return)
}

pub view BedForm() {
  // Whether a field's number was last changed by typing, and not by its arrows.
  var is_typed = false
  live outline = plan.shown.bed.outline
  live bounds = @outline.bounds()

  // A stretch rounds each corner and digs up what's left outside, so steps mustn't add up.
  fn resize(width: Int, depth: Int) {
    from = if @is_typed { plan.saved } else { history.start_of_run(plan.saved) }
    garden = reshaped(from, from.bed.outline.resized(width, depth)) else return
    if @is_typed { plan.replace_with(garden) } else { plan.continue_run(garden) }
  }

  <div class="stack bed-form">
    <h3>"Start from a shape"</h3>
    <div class="shapes">
      for shape in Shape.all {
        <button on.click={start_from(shape)}>
          <svg viewBox="0 0 100 56" aria-hidden="true">
            <path
              d={outline_path(shape.filling(Bounds { left: 0, top: 0, right: 100, bottom: 56 }))}
            />
          </svg>
          {shape.label}
        </button>
      }
    </div>
    <h3>"Size"</h3>
    // A browser calls a step a replacement, or has no name for it.
    <div
      class="sizes"
      on.input={@is_typed = event.input_type is not ("insertReplacementText" | "")}
      on.focusout={history.end_run()}
    >
      <label>
        "Width in cm"
        <input
          type="number"
          value={Length.of(@bounds.width())}
          on.change={if value is some(width) { resize(width, @bounds.depth()) }}
        />
      </label>
      <label>
        "Depth in cm"
        <input
          type="number"
          value={Length.of(@bounds.depth())}
          on.change={if value is some(depth) { resize(@bounds.width(), depth) }}
        />
      </label>
    </div>
    <p id="area">"The bed covers {@outline.square_meters().to_fixed(1)} m²."</p>
    <h3>"Make it your own"</h3>
    <p class="muted">
      "On the plan, drag a square to move a corner, or a dot to add one. Double-click a corner to remove it. The grid's lines are a meter apart."
    </p>
  </div>
}
