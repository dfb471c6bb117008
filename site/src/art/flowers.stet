// Draws a flower, centered on the very point that's tested for being in view.
import math { tau }
import ../rules/figure { Bloom }
import ../rules/species { Form }
import ./sketch { Ink, Sketch }

pub fn draw_flower(edit sketch: Sketch, form: Form, bloom: Bloom, plant_height: F64) {
  (x, y) = (F64(bloom.across), -F64(bloom.up))
  size = sketch.between(0.88, 1.12)
  if form is not (:mound | :bush) { sketch.blade(:stem, x * 0.45, x, y, 0.55) }
  match form {
    :mound => draw_spray(edit sketch, x, y, min(2.6, 1.2 + plant_height / 30.0) * size)
    :bush => draw_rosette(edit sketch, x, y, min(6.0, 2.6 + plant_height / 32.0) * size)
    :daisy => draw_daisy(edit sketch, x, y, min(5.8, 3.0 + plant_height / 40.0) * size)
    :spire => draw_spire(edit sketch, x, y, min(58.0, plant_height * 0.38) * size)
    :plate => draw_cluster(edit sketch, x, y, 8.0 * size, 2.8 * size)
    :cup => draw_cup(edit sketch, x, y, min(8.5, 3.6 + plant_height / 11.0) * size)
    :globe => draw_globe(edit sketch, x, y, min(7.5, 2.5 + plant_height / 18.0) * size)
    :airy => draw_cluster(edit sketch, x, y, 3.6 * size, 2.2 * size)
    :grass => draw_plume(edit sketch, x, y, plant_height * 0.26 * size)
  }
}

fn draw_ring(edit sketch: Sketch, ink: Ink, x: F64, y: F64, radius: F64, petals: Int) {
  turn = sketch.between(0.0, tau)
  for i in 0..petals {
    angle = turn + tau * F64(i) / F64(petals)
    sketch.dot(ink, x + angle.cos() * radius * 0.55, y + angle.sin() * radius * 0.5, radius * 0.46)
  }
}

fn draw_spray(edit sketch: Sketch, x: F64, y: F64, radius: F64) {
  for side in [-1.0, 1.0] {
    sketch.dot(
      :shade,
      x + side * radius * 1.4,
      y + sketch.between(-1.5, 1.5) * radius,
      radius * 0.7,
    )
  }

  draw_ring(edit sketch, :petal, x, y, radius * 1.15, 5)
  sketch.dot(:heart, x, y, radius * 0.28)
}

fn draw_rosette(edit sketch: Sketch, x: F64, y: F64, radius: F64) {
  draw_ring(edit sketch, :shade, x, y + radius * 0.1, radius * 1.12, 6)
  draw_ring(edit sketch, :petal, x, y - radius * 0.08, radius * 0.9, 5)
  sketch.dot(:heart, x, y - radius * 0.1, radius * 0.2)
}

fn draw_daisy(edit sketch: Sketch, x: F64, y: F64, radius: F64) {
  tilt = sketch.between(0.55, 0.9)
  sketch.oval(:shade, x, y + 0.4, radius * 0.75, radius * 0.75 * tilt)
  for i in 0..10 {
    angle = tau * F64(i) / 10.0
    sketch.leaf(:petal, x, y, angle.cos() * radius * 1.1, angle.sin() * radius * 1.1 * tilt, 0.42)
  }

  sketch.oval(:heart, x, y - 0.3, radius * 0.3, radius * 0.26)
}

fn draw_spire(edit sketch: Sketch, x: F64, y: F64, length: F64) {
  (width, lean) = (0.8 + length / 20.0, sketch.between(-0.07, 0.07) + x / 300.0)
  sketch.leaf(
    :shade,
    x - lean * length * 0.55,
    y + length * 0.55,
    lean * length,
    -length * 1.05,
    width * 2.0 / length,
  )
  for i in 0..16 {
    level = F64(i) / 15.0
    girth = width * (1.0 - level * 0.68)
    side = if i % 2 == 0 { 0.55 } else { -0.55 }
    rise = (level.pow(0.85) - 0.45) * length * 0.9
    sketch.dot(
      if i % 5 == 1 { :shade } else { :petal },
      x + lean * rise + side * girth,
      y - rise,
      girth * 0.68,
    )
  }
}

fn draw_cluster(edit sketch: Sketch, x: F64, y: F64, rx: F64, ry: F64) {
  sketch.oval(:shade, x, y + ry * 0.3, rx * 0.95, ry)
  for i in 0..8 {
    side = F64(i) / 3.5 - 1.0
    lift = (1.0 - side * side) * ry * sketch.between(0.0, 0.7)
    sketch.dot(:petal, x + side * rx * 0.8, y - lift, ry * 0.56)
  }
}

fn draw_cup(edit sketch: Sketch, x: F64, y: F64, length: F64) {
  foot = y + length / 2.0
  sketch.leaf(:shade, x, foot, 0.0, -length * 1.05, 0.6)
  for side in [-1.0, 1.0] {
    sketch.leaf(:petal, x, foot, side * length * 0.33, -length * 0.95, 0.48)
  }
}

fn draw_globe(edit sketch: Sketch, x: F64, y: F64, radius: F64) {
  sketch.dot(:shade, x, y, radius * 0.92)
  for i in 0..22 {
    (angle, reach) = (F64(i) * 2.4, radius * (F64(i) / 22.0).sqrt())
    sketch.dot(
      :petal,
      x + angle.cos() * reach * 0.92,
      y + angle.sin() * reach * 0.92,
      radius * 0.17,
    )
  }
}

fn draw_plume(edit sketch: Sketch, x: F64, y: F64, length: F64) {
  for ink in [Ink.shade, :petal, :petal] {
    lean = x / 4.0 + sketch.between(-0.16, 0.16) * length
    sketch.leaf(
      ink,
      x - lean * 0.3,
      y + length * 0.4,
      lean,
      -length * sketch.between(0.75, 1.0),
      0.11,
    )
  }
}

test "a flower is drawn at the point that's tested" {
  var picture = Sketch(1)
  draw_flower(edit picture, :daisy, Bloom { across: 12, up: 70 }, 80.0)
  petals = picture.layers().first_where(layer => layer.ink == :petal)
  expect petals?.path.starts_with("M12 -70q") == true
}
