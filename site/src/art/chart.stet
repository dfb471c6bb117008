// The part of the garden that the plan shows, and where things go on it.
import ../rules/garden { Garden }
import ../rules/group { Group }
import ../rules/outline { Bounds, Point }

pub data Chart { bounds: Bounds }

// While planting, the bed fills the chart.
pub fn Chart.of_bed(garden: Garden) -> Chart { Chart.around(garden.bed.outline.corners, 0.045) }

// While the outline is being drawn, there's room to pull it outward.
pub fn Chart.for_shaping(garden: Garden) -> Chart { Chart.around(garden.bed.outline.corners, 0.08) }

pub fn Chart.with_spots(garden: Garden) -> Chart {
  Chart.around(garden.bed.outline.corners + garden.spots.map(spot => spot.at), 0.045)
}

fn Chart.around(points: [Point], margin_share: F64) -> Chart {
  inner = Bounds.around(points)
  margin = 12 + (F64(max(inner.width(), 2 * inner.depth())) * margin_share).to_int_clamped()
  Chart {
    bounds: Bounds {
      left: inner.left - margin,
      top: inner.top - margin,
      right: inner.right + margin,
      bottom: inner.bottom + margin,
    },
  }
}

pub fn Chart.view_box(self) -> Text {
  "{@bounds.left} {@bounds.top} {@bounds.width()} {@bounds.depth()}"
}

pub fn Chart.aspect(self) -> F64 { F64(@bounds.width()) / F64(@bounds.depth()) }

// How far across and down the chart a point is, in percent.
pub fn Chart.percent_of(self, point: Point) -> (F64, F64) {
  across = 100.0 * F64(point.x - @bounds.left) / F64(@bounds.width())
  down = 100.0 * F64(point.y - @bounds.top) / F64(@bounds.depth())
  (across, down)
}

// The point that's some fraction of the way across and down the chart, which may be beyond it.
pub fn Chart.point_at(self, across: F64, down: F64) -> Point {
  Point.nearest(
    F64(@bounds.left) + across * F64(@bounds.width()),
    F64(@bounds.top) + down * F64(@bounds.depth()),
  )
}

// Lines a meter apart, which run well past the chart to fill a frame of any shape.
pub fn Chart.grid(self) -> Text {
  (x, y) = (@bounds.center().x / 100 * 100, @bounds.center().y / 100 * 100)
  List
    .filled_by(121, i => 100 * (i - 60))
    .map(step => "M{x + step} {y - 6000}v12000M{x - 6000} {y + step}h12000")
    .join("")
}

// Where a group's label goes: on its middle plant, or where its plants would be.
pub fn label_place(garden: Garden, number: Int, group: Group) -> Point {
  places = garden.bed.plants_of(number).map(plant => plant.at)
  middle = Bounds.around(places).center()
  places.min_by(place => place.squared_distance(middle))
    else garden.bed.outline.bounds().nearest_to(group.center)
}

pub fn meters(centimeters: F64) -> Text { "{(centimeters / 100.0).to_fixed(1)} m" }
