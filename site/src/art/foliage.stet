// Draws a plant's leaves, so that they fill the shape that its figure hides things with.
import math { pi }
import ../rules/figure { Radius, crown }
import ../rules/month { Month }
import ../rules/species { Form, Height, Species }
import ./sketch { Ink, Sketch, polygon }

pub type Condition = fresh | full | turning | dry

pub fn condition_of(species: Species, month: Month) -> Condition {
  is_rising = species.heights[Int(month)] > species.heights[Int(month.plus(-1))]
  is_alive = species.is_evergreen or species.is_blooming(month) or is_rising
  match month {
    :march | :april | :may => :fresh
    :october | :november if not species.is_evergreen and (is_alive or month == :october) => :turning
    :november | :december | :january | :february if not is_alive => :dry
    else => :full
  }
}

// The outline of the leaves.
pub data Clump { height: Height, radius: Radius }

// The height of the top, from -1 at the left edge to 1 at the right.
fn Clump.top(self, side: F64) -> F64 {
  F64(crown(@height, @radius, (side * F64(@radius)).to_int_clamped(-@radius, @radius)))
}

pub fn draw_foliage(edit sketch: Sketch, clump: Clump, form: Form, condition: Condition) {
  (radius, height) = (F64(clump.radius), F64(clump.height))
  if condition == :dry or form == :grass {
    draw_body(edit sketch, clump, 0.6)
    draw_blades(
      edit sketch,
      clump,
      count: min(30 + clump.radius * 3, 170),
      width: 0.7 + height / 130.0,
    )
  } else if form is :cup | :globe {
    draw_blades(
      edit sketch,
      clump,
      count: min(6 + clump.radius, 60),
      width: 0.9 + min(radius, height) / 9.0,
    )
  } else {
    draw_body(edit sketch, clump, 0.86)
    draw_leaves(edit sketch, clump, if form is :mound | :bush | :plate { 0.62 } else { 0.36 })
  }
}

// The shade inside the plant, which shows between its leaves.
fn draw_body(edit sketch: Sketch, clump: Clump, size: F64) {
  radius = F64(clump.radius) * size
  top = List
    .filled_by(9, i => F64(i - 4) / 4.0)
    .map(side => (side * radius, -clump.top(side) * size))
  sketch.add(:body, polygon(top + [(radius * 0.75, 0.0), (-radius * 0.75, 0.0)]))
  sketch.oval(:body, 0.0, 0.0, radius * 0.8, radius * 0.2)
}

// Light comes from above and to the left.
fn ink_for(edit sketch: Sketch, side: F64, level: F64) -> Ink {
  brightness = level * 0.7 - side * 0.18 + sketch.between(-0.28, 0.28)
  if brightness > 0.58 { :light } else if brightness > 0.24 { :leaf } else { :deep }
}

fn draw_leaves(edit sketch: Sketch, clump: Clump, plumpness: F64) {
  (radius, height) = (F64(clump.radius), F64(clump.height))
  length = ((radius * (height + radius * 0.3)).sqrt() / 4.2).clamp(3.5, 15.0)
  count =
    (radius * (height + radius * 0.3) * 3.6 / (length * length * plumpness)).to_int_clamped(8, 520)
  for _ in 0..count {
    (side, level) = (sketch.between(-1.0, 1.0), sketch.between(-0.04, 1.06))
    angle = side * (1.9 - level) + sketch.between(-0.6, 0.6)
    size = length * sketch.between(0.75, 1.2)
    (dx, dy) = (angle.sin() * size, -angle.cos() * size)
    x = side * radius * (0.82 + 0.18 * (level * pi * 0.7).sin())

    // The lowest leaves lie on the ground in front of the plant.
    skirt = (1.0 - level).powi(3) * (1.0 - side * side) * radius * 0.3
    y = skirt - min(level, 1.0) * clump.top(side)
    sketch.leaf(ink_for(edit sketch, side, level), x - dx * 0.7, y - dy * 0.7, dx, dy, plumpness)
  }
}

fn draw_blades(edit sketch: Sketch, clump: Clump, count: Int = 10, width: F64 = 1.0) {
  radius = F64(clump.radius)
  for _ in 0..count {
    (side, level) = (sketch.between(-1.1, 1.1), sketch.between(0.15, 1.15).sqrt())
    foot = radius * (side * 0.55 + sketch.between(-0.15, 0.15))
    sketch.blade(
      ink_for(edit sketch, side, 1.3 - level),
      foot,
      side * radius,
      -level * clump.top(side),
      width,
    )
  }
}
