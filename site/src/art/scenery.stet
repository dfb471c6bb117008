// Projects the ground and the fence into the view. The view is a panorama: x is the angle from
// straight ahead, and y is the slope below the horizon, both in thousandths.
import math { pi, tau }
import ../rules/figure { Figure, radian }
import ../rules/garden { Garden }
import ../rules/outline { Bounds, Point }
import ../rules/sight { Sighting, Viewer }
import ./sketch { Sketch, oval_path, pair, polygon }

const unit = 1000.0
const fence_height = 185.0
const far_below = 90_000.0

// Where a plant's foot is in the view, and how many units a centimeter is there.
pub data Footing { x: F64, y: F64, scale: F64 }

pub fn Footing.new(figure: Figure, viewer: Viewer) -> Footing {
  scale = unit / F64(figure.distance)
  Footing { x: F64(figure.bearing) * unit / F64(radian), y: F64(viewer.eye) * scale, scale }
}

// A path with a ring where each hidden flower would be.
pub fn mark_hidden_flowers(sightings: [Sighting], viewer: Viewer) -> Text {
  sightings
    .flat_map(sighting => {
      foot = Footing(sighting.figure, viewer)
      sighting.hidden.map(hidden => {
        (x, y) = (
          foot.x + F64(hidden.bloom.across) * foot.scale,
          foot.y - F64(hidden.bloom.up) * foot.scale,
        )
        oval_path(x, y, 3.0 * foot.scale, 3.0 * foot.scale)
      })
    })
    .join("")
}

// A path with an arrowhead above each plant of a group.
pub fn point_out(group: Int, sightings: [Sighting], viewer: Viewer) -> Text {
  sightings
    .filter(it => it.figure.plant.group == group)
    .map(sighting => {
      foot = Footing(sighting.figure, viewer)
      (y, size) = (foot.y - (F64(sighting.figure.height) + 5.0) * foot.scale, 5.0 * foot.scale)
      polygon([(foot.x, y), (foot.x - size, y - size * 1.6), (foot.x + size, y - size * 1.6)])
    })
    .join("")
}

fn project(viewer: Viewer, place: (F64, F64), height: F64) -> (F64, F64) {
  distance = max((place.0 - F64(viewer.at.x)).hypot(place.1 - F64(viewer.at.y)), 5.0)
  (viewer.angle_to(place.0, place.1) * unit, (F64(viewer.eye) - height) * unit / distance)
}

// Places all the way round a shape, about `step` apart. A straight line is a curve in a panorama.
fn walk_round(corners: [(F64, F64)], step: F64) -> List<(F64, F64)> {
  var places = List<(F64, F64)>()
  for i, (x, y) in corners {
    (dx, dy) = (corners[(i + 1) % corners.size].0 - x, corners[(i + 1) % corners.size].1 - y)
    steps = (dx.hypot(dy) / step).ceil().to_int_clamped(1, 400)
    for n in 0..steps {
      places.push((x + dx * F64(n) / F64(steps), y + dy * F64(n) / F64(steps)))
    }
  }

  places
}

// The path of a level shape at some height. One that surrounds the viewer fills all below its rim.
fn patch(viewer: Viewer, corners: [(F64, F64)], height: F64) -> Text {
  places = walk_round(corners, 25.0)
  var rim = List<(F64, F64)>()
  for place in places + [places[0]] {
    (x, y) = project(viewer, place, height)

    // Carry on past the seam behind the viewer, and don't jump back across the picture.
    turns = ((x - (rim.last()?.0 else x)) / (tau * unit)).round()
    rim.push((x - turns * tau * unit, y))
  }

  (start, end) = (rim[0].0, rim[rim.size - 1].0)
  if (end - start).abs() > unit {
    rim.extend([(end + (end - start).sign(), far_below), (start, far_below)])
  }

  shifts = if rim.any(((x, _)) => x.abs() > pi * unit) { [-tau, 0.0, tau][..] } else { [0.0][..] }
  shifts.map(shift => polygon(rim.map(((x, y)) => (x + shift * unit, y)))).join("")
}

fn rectangle(left: Int, top: Int, right: Int, bottom: Int) -> List<(F64, F64)> {
  [
    (F64(left), F64(top)),
    (F64(right), F64(top)),
    (F64(right), F64(bottom)),
    (F64(left), F64(bottom)),
  ]
}

// SVG paths, from the back to the front.
pub data Scenery { trees: Text, fence: Text, planks: Text, lawn: Text, stripes: Text, soil: Text }

// The fence is only a backdrop. It goes round both the bed and the viewer, so it hides nothing.
pub fn Scenery.new(corners: [Point], viewer: Viewer) -> Scenery {
  inner = Bounds.around(corners + [viewer.at])
  (left, top, right, bottom) =
    (inner.left - 420, inner.top - 25, inner.right + 420, inner.bottom + 300)
  yard = rectangle(left, top, right, bottom)
  stripes = List.filled_by((right - left) / 160, i => left + 160 * i)
  Scenery {
    trees: trees(viewer),
    fence: patch(viewer, yard, fence_height),
    planks: walk_round(yard, 16.0).map(place => plank(viewer, place)).join(""),
    lawn: patch(viewer, yard, 0.0),
    stripes: stripes.map(x => patch(viewer, rectangle(x, top, x + 80, bottom), 0.0)).join(""),
    soil: patch(viewer, corners.map(corner => (F64(corner.x), F64(corner.y))), 0.0),
  }
}

fn plank(viewer: Viewer, place: (F64, F64)) -> Text {
  ((x, foot), (_, top)) = (project(viewer, place, 0.0), project(viewer, place, fence_height))
  "M{pair(x, foot)}L{pair(x, top)}"
}

// The trees are far enough off to keep their compass directions wherever the viewer stands.
fn trees(viewer: Viewer) -> Text {
  var sketch = Sketch(7)
  for i in 0..260 {
    direction = tau * F64(i) / 260.0
    x = ((direction - viewer.facing + pi).floor_mod(tau) - pi) * unit
    height = 42.0 + 34.0 * (direction * 9.0).sin() + 20.0 * (direction * 23.0).sin()
    radius = sketch.between(16.0, 30.0)
    sketch.dot(:leaf, x, -height, radius)
    sketch.add(:leaf, polygon([
      (x - 14.0, -height),
      (x + 14.0, -height),
      (x + 14.0, 2000.0),
      (x - 14.0, 2000.0),
    ]))
  }

  sketch.layers()[0].path
}

pub data Frame { left: F64, top: F64, width: F64, height: F64 }

pub fn Frame.view_box(self) -> Text { "{pair(@left, @top)} {pair(@width, @height)}" }

// The part of the panorama to show. It has room for each plant at its largest, so it stays still
// as the months and years go by.
pub fn frame_for(garden: Garden, viewer: Viewer) -> Frame {
  corners = garden.bed.outline.corners.map(corner => (F64(corner.x), F64(corner.y)))
  var points = walk_round(corners, 50.0)
    .flat_map(place => [project(viewer, place, 0.0), project(viewer, place, 120.0)])
  for plant in garden.bed.plants {
    species = garden.species_for(plant.species)
    place = (F64(plant.at.x), F64(plant.at.y))
    (x, tip) = project(viewer, place, F64(species.tallest()))
    (_, foot) = project(viewer, place, 0.0)

    // A plant that the viewer is standing in would be endlessly wide.
    radius = F64(species.spread) / 2.0
    reach = unit * radius / max(viewer.at.distance(plant.at), radius)
    points.extend([(x - reach, tip), (x + reach, foot)])
  }

  (xs, ys) = (points.map(point => point.0), points.map(point => point.1))
  (left, right) = (xs.min() else 0.0, xs.max() else 0.0)

  // The ground at the viewer's feet, and a plant that's overhead, are endlessly far down and up.
  (top, bottom) = ((ys.min() else 0.0).clamp(-1500.0, 1500.0), min(ys.max() else 0.0, 3000.0))
  (width, height) = (max(right - left, 20.0), max(bottom - top, 20.0))
  Frame {
    left: left - width * 0.04,
    top: top - height * 0.2,
    width: width * 1.08,
    height: height * 1.25,
  }
}
