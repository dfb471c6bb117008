import math

fn outline_of(corners: [(Coordinate, Coordinate)]) -> Outline {
  Outline { corners: corners.map(((x, y)) => Point { x, y }) }
}

// An L, whose bottom right quarter is missing.
const ell = outline_of([(0, 0), (200, 0), (200, 100), (100, 100), (100, 200), (0, 200)])

type Near = Int where -20 <= it <= 220
type Radius = Int where 1 <= it <= 60

test "an L holds the circles that are in its square and clear of the gap" (
  x: Near,
  y: Near,
  radius: Radius,
) {
  is_in_square = radius <= x <= 200 - radius and radius <= y <= 200 - radius
  is_clear = F64(max(0, 100 - x)).hypot(F64(max(0, 100 - y))) >= F64(radius)
  expect ell.holds(Point { x, y }, radius) == (is_in_square and is_clear)
  expect Outline { corners: ell.corners.reversed() }.holds(Point { x, y }, radius)
    == (is_in_square and is_clear)
}

test "a circle may touch a slanting edge, and may not cross it" {
  triangle = outline_of([(0, 0), (400, 0), (0, 300)])
  expect triangle.holds(Point { x: 100, y: 100 }, 100)
  expect not triangle.holds(Point { x: 101, y: 100 }, 100)
}

test "the largest bed can be measured" {
  huge = outline_of([(-4000, -4000), (4000, -4000), (4000, 4000), (-4000, 4000)])
  expect huge.is_sound() and huge.holds(Point { x: 3900, y: 3900 }, 75)
  expect huge.square_meters() == 6400.0
}

expect ell.square_meters() == 3.0
expect ell.is_sound()
expect not outline_of([(0, 0), (300, 100), (300, 0), (0, 200)]).is_sound()
expect not outline_of([(0, 0), (100, 0), (200, 0)]).is_sound()
expect ell.resized(401, 100).bounds() == Bounds { left: -100, top: 50, right: 301, bottom: 150 }

type Side = Int where 50 <= it <= 3000

test "a resized outline has the size that was asked for, and doesn't move along a side that's kept" (
  a: Point,
  b: Point,
  c: Point,
  length: Side,
) {
  outline = Outline { corners: [a, b, c] }
  if not outline.is_sound() { return }
  wider = outline.resized(length, outline.bounds().depth())
  deeper = outline.resized(outline.bounds().width(), length)
  expect (wider.bounds().width(), deeper.bounds().depth()) == (length, length)
  expect wider.corners.map(it => it.y) == [a.y, b.y, c.y]
  expect deeper.corners.map(it => it.x) == [a.x, b.x, c.x]
}

test "an outline may touch itself at a corner or along an edge, and may not cross there" {
  for (corners, crosses) in [
    (outline_of([(0, 0), (200, 0), (200, 200), (100, 0), (0, 200)]).corners, false),
    (outline_of([(0, 0), (300, 0), (300, 200), (200, 0), (100, 0), (0, 200)]).corners, false),
    (outline_of([(0, 0), (200, 0), (200, 0), (200, 200), (0, 200)]).corners, false),
    (outline_of([(0, 0), (300, 300), (300, -100), (100, 100), (0, 200)]).corners, true),
    (outline_of([(0, 0), (100, 100), (300, 300), (300, -100), (100, 100), (0, 200)]).corners, true),
    (outline_of([(0, 0), (400, 0), (400, -100), (200, 0), (100, 0), (0, 200)]).corners, true),
    (ell.corners + ell.corners, true),
  ] {
    expect Outline { corners }.crosses_itself() == crosses
    expect Outline { corners: corners.reversed() }.crosses_itself() == crosses
  }
}

type Step = Int where 0 <= it <= 4
type Doodle = List<(Step, Step)> where 3 <= it.size <= 7

// On so coarse a grid, corners often fall on edges and on each other.
fn drawn(doodle: Doodle) -> Outline { outline_of(doodle.map(((x, y)) => (50 * x, 50 * y))) }

// A slow model: how many times the outline goes round a point, by adding up angles.
fn turns_round(outline: Outline, x: F64, y: F64) -> Int {
  var angle = 0.0
  for i, from in outline.corners {
    to = outline.corners[(i + 1) % outline.corners.size]
    (ax, ay, bx, by) = (F64(from.x) - x, F64(from.y) - y, F64(to.x) - x, F64(to.y) - y)
    angle += (ax * by - ay * bx).atan2(ax * bx + ay * by)
  }

  (angle / math.tau).round().to_int_clamped()
}

test "an outline is twisted just if it goes round some ground twice, or both ways" (
  doodle: Doodle,
) {
  outline = drawn(doodle)
  edges = outline.edges()
  if edges.any(a => edges.any(b => a.separates(b) and b.separates(a))) { return }
  var turns = Set.of([0])
  for row in 0..40 {
    for column in 0..40 {
      turns.add(turns_round(outline, 5.0 * F64(column) + 1.37, 5.0 * F64(row) + 2.11))
    }
  }

  expect outline.crosses_itself() == (turns.size > 2 or turns.has(2) or turns.has(-2))
}

// A slow model: the distance to the nearest point of any edge.
fn clearance(outline: Outline, x: F64, y: F64) -> F64 {
  var nearest = 1000.0
  for i, from in outline.corners {
    to = outline.corners[(i + 1) % outline.corners.size]
    (dx, dy, px, py) = (F64(to.x - from.x), F64(to.y - from.y), x - F64(from.x), y - F64(from.y))
    share = ((px * dx + py * dy) / max(dx * dx + dy * dy, 1.0)).clamp(0.0, 1.0)
    nearest = min(nearest, (px - share * dx).hypot(py - share * dy))
  }

  nearest
}

test "any bed holds just the circles that it goes round and keeps clear of" (
  doodle: Doodle,
  radius: Radius,
) {
  outline = drawn(doodle)
  if outline.crosses_itself() { return }
  for y in -25..=225 by 25 {
    for x in -25..=225 by 10 {
      room = clearance(outline, F64(x), F64(y)) - F64(radius)

      // Floats can't settle an exact touch, which the examples above do.
      if room.abs() < 0.000001 { continue }
      expect outline.holds(Point { x, y }, radius)
        == (room > 0.0 and turns_round(outline, F64(x), F64(y)) != 0)
    }
  }
}

// A point of this grid that's off an edge is at least a tenth of a centimeter from it.
test "any bed surrounds just the points that it goes round and doesn't touch" (doodle: Doodle) {
  outline = drawn(doodle)
  if outline.crosses_itself() { return }
  for y in -25..=225 by 25 {
    for x in [-25, -1, 0, 1, 25, 49, 50, 51, 75, 100, 124, 125, 126, 150, 199, 200, 201] {
      is_clear = clearance(outline, F64(x), F64(y)) > 0.000001
      expect outline.surrounds(Point { x, y })
        == (is_clear and turns_round(outline, F64(x), F64(y)) != 0)
    }
  }
}

test "a level line's spans are just its points that are inside" (x: Near, y: Near) {
  notched =
    outline_of([(0, 0), (200, 0), (200, 200), (150, 200), (150, 50), (50, 50), (50, 200), (0, 200)])
  expect notched.spans_at(y).any(span => span.from.x <= x < span.to.x)
    == (0 <= x < 200 and 0 <= y < 200 and not (50 <= x < 150 and y >= 50))
}
