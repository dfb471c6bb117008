// The shape of a bed, seen from above. Lengths are in centimeters, and y grows toward the path.

pub const farthest = 4000
pub const most_corners = 40

pub type Coordinate = Int where -farthest <= it <= farthest
pub type Reach = Int where 0 <= it <= farthest
pub data Point { x: Coordinate, y: Coordinate }

// The closest point of the garden to a place that may be outside it.
pub fn Point.nearest(x: F64, y: F64) -> Point {
  Point {
    x: x.round().to_int_clamped(-farthest, farthest),
    y: y.round().to_int_clamped(-farthest, farthest),
  }
}

pub fn Point.moved(self, dx: F64, dy: F64) -> Point { Point.nearest(F64(@x) + dx, F64(@y) + dy) }

pub fn Point.squared_distance(self, other: Point) -> Int {
  (@x - other.x) * (@x - other.x) + (@y - other.y) * (@y - other.y)
}

pub fn Point.distance(self, other: Point) -> F64 { F64(@squared_distance(other)).sqrt() }

pub fn Point.is_within(self, reach: Reach, other: Point) -> Bool {
  @squared_distance(other) < reach * reach
}

// The smallest upright rectangle round some points.
pub data Bounds { left: Int, top: Int, right: Int, bottom: Int }

pub fn Bounds.around(points: [Point]) -> Bounds {
  (xs, ys) = (points.map(point => point.x), points.map(point => point.y))
  Bounds {
    left: xs.min() else 0,
    top: ys.min() else 0,
    right: xs.max() else 0,
    bottom: ys.max() else 0,
  }
}

pub fn Bounds.width(self) -> Int { @right - @left }
pub fn Bounds.depth(self) -> Int { @bottom - @top }

pub fn Bounds.center(self) -> Point {
  Point.nearest(F64(@left + @right) / 2.0, F64(@top + @bottom) / 2.0)
}

pub fn Bounds.nearest_to(self, point: Point) -> Point {
  Point.nearest(F64(point.x.clamp(@left, @right)), F64(point.y.clamp(@top, @bottom)))
}

pub data Edge { from: Point, to: Point }

// Twice the area of the triangle that the edge makes with the point. Its sign gives the side.
fn Edge.side_of(self, point: Point) -> Int {
  (@to.x - @from.x) * (point.y - @from.y) - (@to.y - @from.y) * (point.x - @from.x)
}

fn Edge.is_within(self, reach: Reach, point: Point) -> Bool {
  along = (@to.x - @from.x) * (point.x - @from.x) + (@to.y - @from.y) * (point.y - @from.y)
  squared_length = @from.squared_distance(@to)
  if along <= 0 { return point.is_within(reach, @from) }
  if along >= squared_length { return point.is_within(reach, @to) }
  side = @side_of(point)
  side * side < reach * reach * squared_length
}

// Whether a ray from the point, going left, crosses the edge.
fn Edge.is_left_of(self, point: Point) -> Bool {
  (@from.y > point.y) != (@to.y > point.y) and (@side_of(point) < 0) == (@to.y > @from.y)
}

pub fn Edge.passes_through(self, point: Point) -> Bool {
  @side_of(point) == 0
    and min(@from.x, @to.x) <= point.x <= max(@from.x, @to.x)
    and min(@from.y, @to.y) <= point.y <= max(@from.y, @to.y)
}

fn Edge.separates(self, other: Edge) -> Bool { @side_of(other.from) * @side_of(other.to) < 0 }

pub fn Edge.middle(self) -> Point { Bounds.around([@from, @to]).center() }

pub data Outline { corners: List<Point> } where 3 <= corners.size <= most_corners

pub fn Outline.edge(self, index: Size) -> Edge {
  Edge { from: @corners[index % @corners.size], to: @corners[(index + 1) % @corners.size] }
}

pub fn Outline.edges(self) -> List<Edge> { List.filled_by(@corners.size, index => @edge(index)) }

pub fn Outline.bounds(self) -> Bounds { Bounds.around(@corners) }

// How many of the first few edges are to the left of a point.
spec fn Outline.crossings(self, point: Point, edges: Size) -> Int {
  range_list(0, edges).count(index => @edge(index).is_left_of(point))
}

// No edge cuts into the circle, and a ray from its center crosses an odd number of them.
spec fn Outline.encloses(self, center: Point, radius: Reach) -> Bool {
  opaque

  @crossings(center, @corners.size) % 2 == 1
    and every index in 0..@corners.size { not @edge(index).is_within(radius, center) }
}

pub proof fn holds_what_is_smaller(outline: Outline, center: Point, small: Reach, large: Reach) {
  claim if small <= large and outline.holds(center, large) { outline.holds(center, small) }

  if small > large { return }
  prove every index in 0..outline.corners.size {
    not outline.edge(index).is_within(small, center) or outline.edge(index).is_within(large, center)
  } by {
    reaches_farther(outline.edge(index), center, small, large)
  }
}

proof fn reaches_farther(edge: Edge, point: Point, small: Reach, large: Reach) {
  claim if small <= large and edge.is_within(small, point) { edge.is_within(large, point) }

  if small > large { return }
  squared_length = edge.from.squared_distance(edge.to)
  prove small * small <= large * large and squared_length >= 0
}

// Whether all of a circle is inside the outline.
pub fn Outline.holds(self, center: Point, radius: Reach) -> Bool {
  claim result == @encloses(center, radius)

  var is_inside = false
  for index in 0..@corners.size {
    invariant every earlier in 0..index { not @edge(earlier).is_within(radius, center) }
    invariant is_inside == (@crossings(center, index) % 2 == 1)

    edge = @edge(index)
    if edge.is_within(radius, center) { return false }
    if edge.is_left_of(center) { is_inside = not is_inside }
  }

  is_inside
}

// Whether a point is inside the outline. One that's exactly on an edge is outside.
pub fn Outline.surrounds(self, point: Point) -> Bool {
  @holds(point, 0) and not @edges().any(edge => edge.passes_through(point))
}

pub fn Outline.square_meters(self) -> F64 {
  F64(@edges().sum(edge => edge.side_of(@corners[0])).abs()) / 20_000.0
}

// Where the edge meets the level line that's half a centimeter below `y`, and which way it's going.
// That line passes through no corner.
fn Edge.meeting(self, y: Coordinate) -> (F64, Int)? {
  if (@from.y > y) == (@to.y > y) { return none }
  (dx, dy) = (@to.x - @from.x, @to.y - @from.y)
  x = F64(2 * dy * @from.x + (2 * (y - @from.y) + 1) * dx) / F64(2 * dy)
  (x, if dy > 0 { 1 } else { -1 })
}

// The stretches of a level line that are inside the outline, from left to right.
pub fn Outline.spans_at(self, y: Coordinate) -> List<Edge> {
  ends = @edges()
    .filter_map(edge => edge.meeting(y))
    .map(((x, _)) => Point.nearest(x, F64(y)))
    .sorted_by(end => end.x)
  List.filled_by(ends.size / 2, i => Edge { from: ends[2 * i], to: ends[2 * i + 1] })
}

// The same for an upright line, from back to front. Exchanging x and y makes it a level one.
pub fn Outline.upright_spans_at(self, x: Coordinate) -> List<Edge> {
  Outline { corners: @corners.map(corner => corner.transposed()) }.spans_at(x)
    .map(span => Edge { from: span.from.transposed(), to: span.to.transposed() })
}

fn Point.transposed(self) -> Point { Point { x: @y, y: @x } }

// An outline can cross itself at a corner, where no edge separates another. It then goes round some
// ground twice, or round two pieces in opposite directions.
fn Outline.is_twisted(self) -> Bool {
  edges = @edges()
  var least = 0, most = 0
  for corner in @corners {
    meetings = edges.filter_map(edge => edge.meeting(corner.y))
    for (x, _) in meetings {
      turns = meetings.count(((at, way)) => at <= x and way > 0)
        - meetings.count(((at, way)) => at <= x and way < 0)
      (least, most) = (min(least, turns), max(most, turns))
    }
  }

  most > least + 1
}

// An outline may touch itself without crossing.
pub fn Outline.crosses_itself(self) -> Bool {
  edges = @edges()
  edges.any(a => edges.any(b => a.separates(b) and b.separates(a))) or @is_twisted()
}

// Whether this could be a real bed.
pub fn Outline.is_sound(self) -> Bool { @square_meters() >= 0.1 and not @crosses_itself() }

// Stretches the outline about its center, or as near to that as keeps it in the garden.
pub fn Outline.resized(self, width: Int, depth: Int) -> Outline {
  from = @bounds()
  left = F64((from.left + (from.width() - width) / 2).clamp(-farthest, farthest - width))
  top = F64((from.top + (from.depth() - depth) / 2).clamp(-farthest, farthest - depth))
  corners = @corners.map(
    corner => Point.nearest(
      left + F64((corner.x - from.left) * width) / F64(max(1, from.width())),
      top + F64((corner.y - from.top) * depth) / F64(max(1, from.depth())),
    )
  )
  Outline { corners }
}
