// A plant as it stands before a viewer, and what it hides. The view is drawn from these same
// figures, so the picture and the counts agree.
//
// A figure is a flat shape that faces the viewer: a column with a rounded top. Lengths are in
// centimeters.
import ./bed { Plant }
import ./garden { EyeHeight }
import ./species { Form, Height }

// Bearings are in ten-thousandths of a radian, from straight ahead, and grow to the right.
pub const radian = 10_000
pub const half_turn = 31_416

pub type Bearing = Int where -half_turn <= it <= half_turn
pub type Distance = Int where 1 <= it <= 12_000
pub type Radius = Int where 1 <= it <= 150
pub type Offset = Int where -150 <= it <= 150

// The middle of a flower, measured from the foot of its plant.
pub data Bloom { across: Offset, up: Height }

pub data Figure {
  plant: Plant,
  bearing: Bearing,
  distance: Distance,
  radius: Radius,
  height: Height,
  // The height of the part that's too leafy to see through.
  leafy: Height,
  blooms: List<Bloom>,
}

// The height of a rounded top, at some distance from the middle of the plant.
pub fn crown(height: Height, radius: Radius, offset: Offset) -> Int {
  require offset.abs() <= radius
  claim 0 <= result <= height
  claim if offset == 0 { result == height }
  claim 3 * (height - result) <= 2 * min(height, radius)
  claim if offset.abs() == radius { result == height - 2 * min(height, radius) / 3 }

  height - min(height, radius) * 2 * offset * offset / (3 * radius * radius)
}

// The angle between two directions, going the shorter way round.
fn angle_between(a: Int, b: Int) -> Int {
  claim 0 <= result <= half_turn

  turn = (a - b).floor_mod(2 * half_turn)
  min(turn, 2 * half_turn - turn)
}

// The angle between two figures' middles, across the seam behind the viewer if that's shorter.
spec fn Figure.angle_from(self, other: Figure) -> Int {
  apart = (@bearing - other.bearing).abs()
  min(apart, 2 * half_turn - apart)
}

// Whether the middle of this figure is at least `gap` centimeters to one side of the line from the
// eye to the middle of `target`.
pub spec fn Figure.is_aside(self, target: Figure, gap: Int) -> Bool {
  @angle_from(target) * @distance >= gap * radian
}

// Whether the line from the eye to one of `target`'s flowers is lower than `level` as it passes
// this figure.
spec fn Figure.is_passed_below(self, level: Int, target: Figure, bloom: Bloom, eye: Int) -> Bool {
  (level - eye) * target.distance > (bloom.up - eye) * @distance
}

// Whether this figure is in the way, for an eye that looks at one of `target`'s flowers.
pub fn Figure.hides(self, target: Figure, bloom: Bloom, eye: EyeHeight) -> Bool {
  // A plant hides nothing that's beside it or in front of it, and so can't hide its own flowers.
  claim if result { @distance < target.distance }

  // It can't hide anything if it's no higher than both the eye and the flower.
  claim if result { @leafy > min(eye, bloom.up) }

  // A flower that's straight behind it is hidden if it's higher than both.
  claim if @distance < target.distance
      and @bearing == target.bearing
      and bloom.across == 0
      and @leafy > max(eye, bloom.up) {
    result
  }

  // It hides nothing if it's well off to one side, or if the line of sight passes over its leaves.
  claim if @is_aside(target, @radius + bloom.across.abs()) { not result }
  claim if result { @is_passed_below(@leafy, target, bloom, eye) }

  // It does hide a flower whose line of sight is within its width, and below its rounded top.
  claim if @distance < target.distance
      and not @is_aside(target, @radius - bloom.across.abs())
      and @is_passed_below(@leafy - 2 * min(@leafy, @radius) / 3, target, bloom, eye) {
    result
  }

  if @distance >= target.distance { return false }
  bearing = target.bearing + bloom.across * radian / target.distance
  offset = angle_between(@bearing, bearing) * @distance / radian
  proof offset_is_bounded(self, target, bloom, bearing)
  if offset >= @radius { return false }

  // This compares the line of sight's height with the plant's, with both multiplied by a distance.
  sight = eye * (target.distance - @distance) + bloom.up * @distance
  sight < crown(@leafy, @radius, offset) * target.distance
}

// As it passes a nearer figure, the line to a flower is no farther from the line to its plant's
// middle than the flower itself is.
proof fn offset_is_bounded(near: Figure, target: Figure, bloom: Bloom, bearing: Int) {
  require near.distance < target.distance
  require bearing == target.bearing + bloom.across * radian / target.distance

  spec offset = angle_between(near.bearing, bearing) * near.distance / radian
  claim if near.is_aside(target, near.radius + bloom.across.abs()) { offset >= near.radius }
  claim if not near.is_aside(target, near.radius - bloom.across.abs()) { offset < near.radius }

  spec shift = (bearing - target.bearing).abs()
  spec angle = angle_between(near.bearing, bearing)

  // The flower turns the line by `shift`.
  prove shift * target.distance <= bloom.across.abs() * radian

  // That moves it less at the nearer figure than at its own.
  prove shift * near.distance <= bloom.across.abs() * radian
  prove (angle - near.angle_from(target)).abs() <= shift
}

// Scatters flowers evenly over a plant. A wider plant has more, and every plant has at least one.
pub fn scatter_blooms(form: Form, height: Height, radius: Radius, seed: u8) -> List<Bloom> {
  claim 1 <= result.size <= 20
  claim every bloom in result { bloom.across.abs() <= radius and bloom.up <= height }

  count = (2 * radius / form.flower_gap).clamp(1, 20)
  List.filled_by(count, i => {
    // Each flower has its own strip of the plant's width, and steps of 62% keep neighbors at
    // different heights.
    strip = 100 * i + 25 + (Int(seed) * 29 + i * 41) % 51
    across = radius * 85 * (2 * strip - 100 * count) / (10_000 * count)
    percent = form.lowest + (form.highest - form.lowest) * ((Int(seed) * 17 + i * 62) % 100) / 100
    Bloom { across, up: crown(height, radius, across) * percent / 100 }
  })
}

// A spire's flowers are from 62% to 86% of the way up to its rounded top.
test "flowers are spread across a plant, at the heights that its form gives" (seed: u8) {
  blooms = scatter_blooms(:spire, 200, 45, seed)
  expect blooms.size == 10 and blooms.count(bloom => bloom.across < 0) == 5
  expect blooms[0].across <= -32 and blooms[9].across >= 32
  for bloom in blooms {
    top = crown(200, 45, bloom.across)
    expect top * 62 / 100 <= bloom.up <= top * 86 / 100
  }
}
