// A drawing that's built up from small shapes. All the shapes in one ink share an SVG path, so a
// plant with hundreds of leaves is only a few elements. As in SVG, y grows downward.
import random { Rng }
import ../rules/outline { Outline }

// Inks are painted in this order. The style sheet gives them their colors.
pub type Ink = body | deep | leaf | light | stem | shade | petal | heart

pub data Layer { key ink: Ink, path: Text }

pub type Sketch { paths: List<Text>, rng: Rng }

// The same seed always gives the same drawing.
pub fn Sketch.new(seed: Int) -> Sketch {
  Sketch { paths: List.filled(Ink.all.size, ""), rng: random.new(seed) }
}

pub fn Sketch.layers(self) -> List<Layer> {
  Ink.all
    .map(ink => Layer { ink, path: @paths[Int(ink)] })
    .filter(layer => not layer.path.is_empty())
}

pub fn Sketch.between(edit self, low: F64, high: F64) -> F64 { low + (high - low) * @rng.float() }

pub fn pair(x: F64, y: F64) -> Text { "{(x * 10.0).round() / 10.0} {(y * 10.0).round() / 10.0}" }

pub fn polygon(points: [(F64, F64)]) -> Text { "M{points.map(((x, y)) => pair(x, y)).join("L")}z" }

pub fn outline_path(outline: Outline) -> Text {
  polygon(outline.corners.map(corner => (F64(corner.x), F64(corner.y))))
}

pub fn oval_path(x: F64, y: F64, rx: F64, ry: F64) -> Text {
  arc = "a{pair(rx, ry)} 0 1 1"
  "M{pair(x - rx, y)}{arc} {pair(2.0 * rx, 0.0)}{arc} {pair(-2.0 * rx, 0.0)}"
}

// Every shape is traced clockwise, so that overlapping ones don't cut holes in each other.
pub fn Sketch.add(edit self, ink: Ink, path: Str) { @paths[Int(ink)].add(path) }

pub fn Sketch.oval(edit self, ink: Ink, x: F64, y: F64, rx: F64, ry: F64) {
  @add(ink, oval_path(x, y, rx, ry))
}

pub fn Sketch.dot(edit self, ink: Ink, x: F64, y: F64, radius: F64) {
  @oval(ink, x, y, radius, radius)
}

// A pointed leaf from (x, y) to (x + dx, y + dy). `plumpness` is its width over its length.
pub fn Sketch.leaf(edit self, ink: Ink, x: F64, y: F64, dx: F64, dy: F64, plumpness: F64) {
  (side_x, side_y) = (dy * plumpness, -dx * plumpness)
  out = "q{pair(dx / 2.0 + side_x, dy / 2.0 + side_y)} {pair(dx, dy)}"
  back = "q{pair(-dx / 2.0 - side_x, -dy / 2.0 - side_y)} {pair(-dx, -dy)}"
  @add(ink, "M{pair(x, y)}{out}{back}")
}

// A blade or a stem, which rises straight from the ground and arches over to its tip.
pub fn Sketch.blade(edit self, ink: Ink, foot: F64, x: F64, y: F64, width: F64) {
  bend = foot + (x - foot) * 0.25
  up = "Q{pair(bend - width, y * 0.75)} {pair(x, y)}"
  down = "Q{pair(bend + width, y * 0.75)} {pair(foot + width / 2.0, 0.0)}"
  @add(ink, "M{pair(foot - width / 2.0, 0.0)}{up}{down}z")
}
