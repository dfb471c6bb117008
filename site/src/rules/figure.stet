// A plant as it stands before a viewer, and what it hides. The view is drawn from these same
// figures, so the picture and the counts agree.
//
// A figure is a flat shape that faces the viewer: a column with a rounded top. Lengths are in
// centimeters.
import ./bed { Plant }
import ./garden { EyeHeight }
import ./species { Form, Height }

// Bearings are in ten-thousandths of a radian, from straight ahead, and grow to the right.
pub const radian = 10_000
pub const half_turn = 31_416

pub type Bearing = Int where -half_turn <= it <= half_turn
pub type Distance = Int where 1 <= it <= 12_000
pub type Radius = Int where 1 <= it <= 150
pub type Offset = Int where -150 <= it <= 150

// The middle of a flower, measured from the foot of its plant.
pub data Bloom { across: Offset, up: Height }

pub data Figure {
  plant: Plant,
  bearing: Bearing,
  distance: Distance,
  radius: Radius,
  height: Height,
  // The height of the part that's too leafy to see through.
  leafy: Height,
  blooms: List<Bloom>,
}

// The height of a rounded top, at some distance from the middle of the plant.
pub fn crown(height: Height, radius: Radius, offset: Offset) -> Int {
  require offset.abs() <= radius
  claim 0 <= result <= height

  height - min(height, radius) * 2 * offset * offset / (3 * radius * radius)
}

// The angle between two directions, going the shorter way round.
fn angle_between(a: Int, b: Int) -> Int {
  claim 0 <= result <= half_turn

  turn = (a - b).floor_mod(2 * half_turn)
  min(turn, 2 * half_turn - turn)
}

// Whether this figure is in the way, for an eye that looks at one of `target`'s flowers.
pub fn Figure.hides(self, target: Figure, bloom: Bloom, eye: EyeHeight) -> Bool {
  // A plant hides nothing that's beside it or in front of it, and so can't hide its own flowers.
  claim if result { @distance < target.distance }

  // It can't hide anything if it's no higher than both the eye and the flower.
  claim if result { @leafy > min(eye, bloom.up) }

  // A flower that's straight behind it is hidden if it's higher than both.
  claim if @distance < target.distance
      and @bearing == target.bearing
      and bloom.across == 0
      and @leafy > max(eye, bloom.up) {
    result
  }

  if @distance >= target.distance { return false }
  bearing = target.bearing + bloom.across * radian / target.distance
  offset = angle_between(@bearing, bearing) * @distance / radian
  if offset >= @radius { return false }

  // This compares the line of sight's height with the plant's, with both multiplied by a distance.
  sight = eye * (target.distance - @distance) + bloom.up * @distance
  sight < crown(@leafy, @radius, offset) * target.distance
}

// Scatters flowers evenly over a plant. A wider plant has more, and every plant has at least one.
pub fn scatter_blooms(form: Form, height: Height, radius: Radius, seed: u8) -> List<Bloom> {
  claim not result.is_empty()

  count = (2 * radius / form.flower_gap).clamp(1, 20)
  List.filled_by(count, i => {
    // Each flower has its own strip of the plant's width, and steps of 62% keep neighbors at
    // different heights.
    strip = 100 * i + 25 + (Int(seed) * 29 + i * 41) % 51
    across = radius * 85 * (2 * strip - 100 * count) / (10_000 * count)
    percent = form.lowest + (form.highest - form.lowest) * ((Int(seed) * 17 + i * 62) % 100) / 100
    Bloom { across, up: crown(height, radius, across) * percent / 100 }
  })
}
