import ./combs { Comb }
import ./outline { Bounds }
import ./shapes { Shape }

test "the example's bed has just a plain grid" {
  outline = Shape.curved.filling(Bounds { left: 0, top: 0, right: 720, bottom: 260 })
  expect places_over(outline).size == 59
  expect places_over(outline).all(place => place.x % 55 == 27 and place.y % 55 == 27)
}

// How many points of a grid of about sixty over the bed's bounds are in the bed.
fn plain_grid_size(outline: Outline) -> Int {
  Bounds { left, top, right, bottom } = outline.bounds()
  step = (F64((right - left) * (bottom - top)) / 60.0).sqrt().to_int_clamped(15, 2000)
  var count = 0
  for y in top + step / 2..=bottom by step {
    for x in left + step / 2..=right by step {
      if outline.holds(Point { x, y }, 0) { count += 1 }
    }
  }

  count
}

type Corners = List<Point> where 3 <= it.size <= 6

test "any bed with room for a plant somewhere has places to try, and not too many" (
  corners: Corners,
  share: u8,
) {
  outline = Outline { corners }
  if not outline.is_sound() { return }
  (from, to, part) = (corners[0], outline.edge(1).middle(), F64(share) / 255.0)
  somewhere = from.moved(F64(to.x - from.x) * part, F64(to.y - from.y) * part)
  places = places_over(outline)
  expect places.size <= max(60, plain_grid_size(outline))
  if outline.holds(somewhere, 10) { expect places.any(place => outline.holds(place, 2)) }
}

test "a sliver has no more places for their being farther apart" {
  corners = [(0, 0), (1084, 0), (46, -9)].map(((x, y)) => Point { x, y })
  expect places_over(Outline { corners }).size <= 60
}

test "in any border of narrow arms, each arm has a place to try that's well inside it" (
  comb: Comb,
) {
  garden = comb.border()
  places = places_over(garden.bed.outline)
  expect places.size <= 80 and places.all(place => garden.bed.outline.holds(place, 0))
  for part in comb.parts() {
    arm = comb.outline_of(part)
    expect places.any(place => arm.holds(place, 0) and garden.bed.outline.holds(place, 10))
  }
}

// Each has an arm that's 1 m long, and the grid has a row within 35 cm of its end.
test "a short arm is looked in, though a row of the grid grazes its end" {
  comb = each(
    Comb { width: 1585, depth: 600, breadth: 62, arms: [53, 0] },
    Comb { width: 2230, depth: 600, breadth: 148, arms: [0] },
    Comb { width: 2181, depth: 2132, breadth: 100, arms: [0, 16], is_mirrored: true },
    Comb { width: 618, depth: 2738, breadth: 199, arms: [26, 0], is_mirrored: true },
  )
  places = places_over(comb.border().bed.outline)
  expect comb.parts().all(part => places.any(place => comb.outline_of(part).holds(place, 15)))
}
