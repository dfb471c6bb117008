// Spreads places over a bed of any shape, for a group to be tried at.
import ./outline { Coordinate, Edge, Outline, Point }

const usual_count = 60
const longest_step = 2000

// A side that's shorter than this, in centimeters, is part of a curve and not of an arm.
const shortest_arm = 30

// The grid has two kinds of line, and an arm of the bed can lie between those of either.
type Line = row | column

// A point's position along a line of this kind, and across it.
fn Line.along(self, point: Point) -> Coordinate {
  if self == :row { point.x } else { point.y }
}

fn Line.across(self, point: Point) -> Coordinate {
  if self == :row { point.y } else { point.x }
}

// The stretches of one such line that are inside the outline.
fn Line.spans_at(self, outline: Outline, at: Coordinate) -> List<Edge> {
  if self == :row { outline.spans_at(at) } else { outline.upright_spans_at(at) }
}

// A grid over the bed, and places down the middle of any arm that the grid misses.
pub fn places_over(outline: Outline) -> List<Point> {
  claim every place in result { outline.holds(place, 0) }

  bounds = outline.bounds()
  area = F64(bounds.width() * bounds.depth())
  var step = (area / F64(usual_count)).sqrt().to_int_clamped(15, longest_step)
  most = max(usual_count, grid_over(outline, step).size)
  loop {
    missed = missed_spans(outline, step, :row) + missed_spans(outline, step, :column)

    // A place that only grazes an arm gives way to one in its middle.
    var places = grid_over(outline, step)
        .filter(place => not missed.any(span => span.passes_through(place)))
      + missed.map(span => span.middle())
    for line in Line.all { add_short_arms(edit places, outline, step, line) }
    places.retain(place => outline.holds(place, 0))

    // Each place is slow to try, so a bed with many arms has them farther apart.
    if places.size <= most or step >= longest_step { return places }
    step += step / 8
  }
}

// Where the grid's columns are, and where its rows are. Both begin half a step in.
fn lines_over(outline: Outline, step: Int) -> (List<Int>, List<Int>) {
  bounds = outline.bounds()
  (steps_over(bounds.left, bounds.width(), step), steps_over(bounds.top, bounds.depth(), step))
}

fn steps_over(start: Int, length: Int, step: Int) -> List<Int> {
  List.filled_by((length - step / 2 + step) / step, i => start + step / 2 + step * i)
}

fn grid_over(outline: Outline, step: Int) -> List<Point> {
  (columns, rows) = lines_over(outline, step)
  rows.flat_map(y => columns.map(x => Point { x, y })).filter(place => outline.holds(place, 0))
}

fn is_well_between(at: Int, from: Int, to: Int, step: Int) -> Bool {
  margin = min((to - from).abs(), step) / 4
  min(from, to) + margin <= at <= max(from, to) - margin
}

// The stretches of bed along one kind of line that those of the other kind miss, or only graze.
fn missed_spans(outline: Outline, step: Int, line: Line) -> List<Edge> {
  (columns, rows) = lines_over(outline, step)
  (lines, crossings) = if line == :row { (rows, columns) } else { (columns, rows) }
  lines
    .flat_map(at => line.spans_at(outline, at))
    .filter(
      span => not crossings.any(
        at => is_well_between(at, line.along(span.from), line.along(span.to), step)
      )
    )
}

// A short arm can lie between two lines. It's found by a side that has no place beside it. What's
// three steps wide is no arm, and has the next line's places all along it.
fn add_short_arms(edit places: List<Point>, outline: Outline, step: Int, line: Line) {
  for side in outline.edges() {
    (side_from, side_to) = (line.across(side.from), line.across(side.to))
    if (side_to - side_from).abs() < shortest_arm { continue }
    span = span_beside(side.middle(), outline, line) else continue
    (span_from, span_to) = (line.along(span.from), line.along(span.to))
    has_place = places.any(
      place => is_well_between(line.along(place), span_from, span_to, step)
        and is_well_between(line.across(place), side_from, side_to, step)
    )
    if span_to - span_from < 3 * step and not has_place { places.push(span.middle()) }
  }
}

// Of the stretches of bed on the line through a point, the one that ends nearest to it.
fn span_beside(point: Point, outline: Outline, line: Line) -> Edge? {
  at = line.along(point)
  line.spans_at(outline, line.across(point))
    .min_by(span => min((line.along(span.from) - at).abs(), (line.along(span.to) - at).abs()))
}
