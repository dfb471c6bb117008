// The bed's shape and size.
import widgets/toasts
import ../art/sketch { outline_path }
import ../rules/outline { Bounds, Outline }
import ../rules/shapes { Shape }
import ../state/editing
import ../state/plan

type Length = Int where 50 <= it <= 3000, "A bed is from 50 to 3000 cm each way."

// Corners are rounded to the centimeter, so even a stretch can make a narrow bed cross itself.
fn reshape(take outline: Outline) {
  var garden = plan.saved
  is_sound = garden.reshape(outline) catch refusal { return editing.refuse_outline(refusal) }
  if is_sound {
    plan.replace_with(garden)
  } else {
    toasts.show("Part of the bed would be too narrow, so it hasn't changed.")
  }
}

pub view BedForm() {
  live outline = plan.garden.bed.outline
  live bounds = @outline.bounds()

  fn resize(width: Int, depth: Int) { reshape(plan.saved.bed.outline.resized(width, depth)) }

  <div class="stack bed-form">
    <h3>"Start from a shape"</h3>
    <div class="shapes">
      for shape in Shape.all {
        <button on.click={reshape(shape.filling(plan.saved.bed.outline.bounds()))}>
          <svg viewBox="0 0 100 56" aria-hidden="true">
            <path
              d={outline_path(shape.filling(Bounds { left: 0, top: 0, right: 100, bottom: 56 }))}
            />
          </svg>
          {shape.label}
        </button>
      }
    </div>
    <h3>"Size"</h3>
    <div class="sizes">
      <label>
        "Width in cm"
        <input
          type="number"
          value={Length.of(@bounds.width())}
          on.change={if value is some(width) { resize(width, @bounds.depth()) }}
        />
      </label>
      <label>
        "Depth in cm"
        <input
          type="number"
          value={Length.of(@bounds.depth())}
          on.change={if value is some(depth) { resize(@bounds.width(), depth) }}
        />
      </label>
    </div>
    <p id="area">"The bed covers {@outline.square_meters().to_fixed(1)} m²."</p>
    <h3>"Make it your own"</h3>
    <p class="muted">
      "On the plan, drag a square to move a corner, or a dot to add one. Double-click a corner to remove it. The grid's lines are a meter apart."
    </p>
  </div>
}
