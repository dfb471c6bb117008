import ./outline { Bounds }
import ./shapes { Shape }

test "the example's bed has just a plain grid" {
  outline = Shape.curved.filling(Bounds { left: 0, top: 0, right: 720, bottom: 260 })
  expect places_over(outline).size == 59
  expect places_over(outline).all(place => place.x % 55 == 27 and place.y % 55 == 27)
}

// How many points of a grid of about sixty over the bed's bounds are in the bed.
fn plain_grid_size(outline: Outline) -> Int {
  Bounds { left, top, right, bottom } = outline.bounds()
  step = (F64((right - left) * (bottom - top)) / 60.0).sqrt().to_int_clamped(15, 2000)
  var count = 0
  for y in top + step / 2..=bottom by step {
    for x in left + step / 2..=right by step {
      if outline.holds(Point { x, y }, 0) { count += 1 }
    }
  }

  count
}

type Corners = List<Point> where 3 <= it.size <= 6

test "any bed with room for a plant somewhere has places to try, and not too many" (
  corners: Corners,
  share: u8,
) {
  outline = Outline { corners }
  if not outline.is_sound() { return }
  (from, to, part) = (corners[0], outline.edge(1).middle(), F64(share) / 255.0)
  somewhere = from.moved(F64(to.x - from.x) * part, F64(to.y - from.y) * part)
  places = places_over(outline)
  expect places.size <= max(60, plain_grid_size(outline))
  if outline.holds(somewhere, 10) { expect places.any(place => outline.holds(place, 2)) }
}

test "a sliver has no more places for their being farther apart" {
  corners = [(0, 0), (1084, 0), (46, -9)].map(((x, y)) => Point { x, y })
  expect places_over(Outline { corners }).size <= 60
}
