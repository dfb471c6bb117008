fn outline_of(corners: [(Coordinate, Coordinate)]) -> Outline {
  Outline { corners: corners.map(((x, y)) => Point { x, y }) }
}

// An L, whose bottom right quarter is missing.
const ell = outline_of([(0, 0), (200, 0), (200, 100), (100, 100), (100, 200), (0, 200)])

type Near = Int where -20 <= it <= 220
type Radius = Int where 1 <= it <= 60

test "an L holds the circles that are in its square and clear of the gap" (
  x: Near,
  y: Near,
  radius: Radius,
) {
  is_in_square = radius <= x <= 200 - radius and radius <= y <= 200 - radius
  is_clear = F64(max(0, 100 - x)).hypot(F64(max(0, 100 - y))) >= F64(radius)
  expect ell.holds(Point { x, y }, radius) == (is_in_square and is_clear)
  expect Outline { corners: ell.corners.reversed() }.holds(Point { x, y }, radius)
    == (is_in_square and is_clear)
}

test "a circle may touch a slanting edge, and may not cross it" {
  triangle = outline_of([(0, 0), (400, 0), (0, 300)])
  expect triangle.holds(Point { x: 100, y: 100 }, 100)
  expect not triangle.holds(Point { x: 101, y: 100 }, 100)
}

test "the largest bed can be measured" {
  huge = outline_of([(-4000, -4000), (4000, -4000), (4000, 4000), (-4000, 4000)])
  expect huge.is_sound() and huge.holds(Point { x: 3900, y: 3900 }, 75)
  expect huge.square_meters() == 6400.0
}

expect ell.square_meters() == 3.0
expect ell.is_sound()
expect not outline_of([(0, 0), (300, 100), (300, 0), (0, 200)]).is_sound()
expect not outline_of([(0, 0), (100, 0), (200, 0)]).is_sound()
expect ell.resized(401, 100).bounds() == Bounds { left: -100, top: 50, right: 301, bottom: 150 }
