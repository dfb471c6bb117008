// The box that says whether a group is in the ground.
import ../state/plan

pub view GroundBox(number: Int, ...input) {
  fn tick(is_ticked: Bool) {
    plan.change(garden => if is_ticked {
      garden.mark_in_ground(number, 0)
    } else {
      garden.unmark_in_ground(number)
    })
  }

  <label>
    <input
      type="checkbox"
      checked={plan.shown.is_in_ground(number)}
      disabled={plan.shown.bed.count_of(number) == 0}
      on.change={tick(checked)}
      ...
    />
    "In the ground"
  </label>
}
