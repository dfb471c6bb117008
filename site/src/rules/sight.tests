import ./catalog { Stock, catalog }
import ./outline { Coordinate }
import ./samples { SampleGroups, bed_from, bed_with, giant, group_of, pink, pink_behind_giant }

fn viewer_at(garden: Garden, x: Coordinate, y: Coordinate, eye: EyeHeight = 160) -> Viewer {
  Viewer(garden, Spot { name: "Here", setting: :path, at: Point { x, y }, eye })
}

// How many of the first plant's flowers are seen, and how many are hidden.
fn first_plant(garden: Garden, viewer: Viewer, month: Month, year: Year = 3) -> (Int, Int) {
  sighting = copy look(garden, viewer, month, year)[0]
  (sighting.seen, sighting.hidden.size)
}

// The pink is 40 cm wide, with a flower for every 3 cm, which makes 13.
test "a flower is seen while the plant in front is dormant, and hidden once that rises" {
  garden = pink_behind_giant()
  viewer = viewer_at(garden, 200, 500)
  expect first_plant(garden, viewer, :april) == (0, 0)
  expect first_plant(garden, viewer, :may) == (13, 0)
  expect first_plant(garden, viewer, :june) == (0, 13)
}

test "the same flower is seen from behind, from the side and from upstairs" {
  garden = pink_behind_giant()
  for viewer in [
    viewer_at(garden, 200, -300),
    viewer_at(garden, 700, 30),
    viewer_at(garden, 200, 400, eye: 800),
  ] {
    expect first_plant(garden, viewer, :june) == (13, 0)
  }
}

test "a flower that's clear in the first year is hidden when its neighbor has spread" {
  garden = bed_with([group_of(1, pink, 260, 30), group_of(1, giant, 200, 150)])
  viewer = viewer_at(garden, 200, 500)
  expect first_plant(garden, viewer, :june, year: 1) == (13, 0)
  expect first_plant(garden, viewer, :june, year: 3) == (0, 13)
}

test "someone who stands in the bed has plants hidden behind them too" {
  garden = bed_with([group_of(1, pink, 20, 98), group_of(1, giant, 100, 102)])
  expect first_plant(garden, viewer_at(garden, 180, 100), :june) == (0, 13)
}

test "a plant on the viewer's right has a positive bearing" {
  garden = bed_with([group_of(1, pink, 300, 100)])
  figure = copy look(garden, viewer_at(garden, 200, 200), :june, 1)[0].figure
  expect (figure.bearing, figure.distance) == (7854, 141)
}

// The bed's middle is at (200, 100). The dot and cross products measure along and across the line
// to it, which gives each bearing's cosine and sine with no angles.
test "from any spot, a figure's bearing and distance lead back to its plant" (
  samples: SampleGroups,
  at: Point,
) {
  if at == Point { x: 200, y: 100 } { return }
  garden = bed_from(samples)
  (ahead_x, ahead_y) = (F64(200 - at.x), F64(100 - at.y))
  for sighting in look(garden, viewer_at(garden, at.x, at.y), :june, 1) {
    figure = sighting.figure
    (dx, dy) = (F64(figure.plant.at.x - at.x), F64(figure.plant.at.y - at.y))
    along = (dx * ahead_x + dy * ahead_y) / ahead_x.hypot(ahead_y)
    across = (dy * ahead_x - dx * ahead_y) / ahead_x.hypot(ahead_y)
    (angle, distance) = (F64(figure.bearing) / 10_000.0, F64(figure.distance))
    expect (along - distance * angle.cos()).hypot(across - distance * angle.sin()) <= 1.0
  }
}

// Both are over 130 cm tall in August. The line to the sneezeweed's flowers passes at about a
// meter.
test "flowers are seen through tall verbena, and not through a rose" {
  for (screen, is_seen) in [(Stock.verbena, true), (Stock.rose, false)] {
    var garden = pink_behind_giant()
    garden.set_species(pink, catalog()[Stock.helenium.number()])
    garden.set_species(giant, catalog()[screen.number()])
    (seen, hidden) = first_plant(garden, viewer_at(garden, 200, 500, eye: 100), :august, year: 10)
    expect (seen > 0, hidden > 0) == (is_seen, not is_seen)
  }
}

// A slow model with no bearings: it follows the line from the eye to the flower across the plan,
// and asks whether that passes through a nearer plant. `margin` makes each plant larger or smaller.
fn model_hides(viewer: Viewer, blocker: Figure, target: Figure, bloom: Bloom, margin: F64) -> Bool {
  (far, near) = (viewer.at.distance(target.plant.at), viewer.at.distance(blocker.plant.at))
  if blocker.plant == target.plant or blocker.height == 0 or near >= far + margin { return false }

  (ahead_x, ahead_y) =
    (F64(target.plant.at.x - viewer.at.x) / far, F64(target.plant.at.y - viewer.at.y) / far)
  (line_x, line_y) =
    (ahead_x * far - ahead_y * F64(bloom.across), ahead_y * far + ahead_x * F64(bloom.across))
  share = near / line_x.hypot(line_y)
  miss = F64(blocker.plant.at.x - viewer.at.x) - line_x * share
  offset = miss.hypot(F64(blocker.plant.at.y - viewer.at.y) - line_y * share)
  (radius, leafy) = (F64(blocker.radius), F64(blocker.leafy))
  top = leafy - min(leafy, radius) * (max(0.0, offset - margin) / radius).powi(2) * 2.0 / 3.0
  offset < radius + margin
    and F64(viewer.eye) + F64(bloom.up - viewer.eye) * near / far < top + margin
}

type Along = Int where -300 <= it <= 700

test "the count agrees with rays traced over the plan, to within 2 cm" (
  samples: SampleGroups,
  x: Along,
  is_behind: Bool,
  eye: EyeHeight,
  year: Year,
) {
  garden = bed_from(samples)
  viewer = viewer_at(garden, x, if is_behind { -300 } else { 500 }, eye: eye)
  for month in [Month.april, :june, :august] {
    sightings = look(garden, viewer, month, year)
    for sighting in sightings {
      for bloom in sighting.figure.blooms {
        is_hidden = sighting.hidden.any(hidden => hidden.bloom == bloom)
        margin = if is_hidden { 2.0 } else { -2.0 }
        expect is_hidden == sightings.any(
          other => model_hides(viewer, other.figure, sighting.figure, bloom, margin)
        )
      }
    }
  }
}
