// Spreads places over a bed of any shape, for a group to be tried at.
import ./outline { Edge, Outline, Point }

const usual_count = 60
const longest_step = 2000

// A side that's shorter than this, in centimeters, is part of a curve and not of an arm.
const shortest_arm = 30

// A grid over the bed, and places down the middle of any arm that the grid misses.
pub fn places_over(outline: Outline) -> List<Point> {
  claim every place in result { outline.holds(place, 0) }

  (bounds, transposed) = (outline.bounds(), outline.transposed())
  area = F64(bounds.width() * bounds.depth())
  var step = (area / F64(usual_count)).sqrt().to_int_clamped(15, longest_step)
  most = max(usual_count, grid_over(outline, step).size)
  loop {
    missed =
      missed_spans(outline, step) + missed_spans(transposed, step).map(span => span.transposed())

    // A place that only grazes an arm gives way to one in its middle.
    var places = grid_over(outline, step)
        .filter(place => not missed.any(span => span.passes_through(place)))
      + missed.map(span => span.middle())
    places = with_short_arms(outline, step, places).map(place => place.transposed())
    places = with_short_arms(transposed, step, places).map(place => place.transposed())
    places.retain(place => outline.holds(place, 0))

    // Each place is slow to try, so a bed with many arms has them farther apart.
    if places.size <= most or step >= longest_step { return places }
    step += step / 8
  }
}

// The grid's columns are the rows of the transposed outline.
fn rows_of(outline: Outline, step: Int) -> List<Int> {
  bounds = outline.bounds()
  List.filled_by((bounds.depth() - step / 2 + step) / step, i => bounds.top + step / 2 + step * i)
}

fn grid_over(outline: Outline, step: Int) -> List<Point> {
  columns = rows_of(outline.transposed(), step)
  rows_of(outline, step)
    .flat_map(y => columns.map(x => Point { x, y }))
    .filter(place => outline.holds(place, 0))
}

fn is_well_between(at: Int, from: Int, to: Int, step: Int) -> Bool {
  margin = min((to - from).abs(), step) / 4
  min(from, to) + margin <= at <= max(from, to) - margin
}

// The stretches of bed along the grid's rows that its columns miss, or only graze.
fn missed_spans(outline: Outline, step: Int) -> List<Edge> {
  columns = rows_of(outline.transposed(), step)
  rows_of(outline, step)
    .flat_map(y => outline.spans_at(y))
    .filter(span => not columns.any(x => is_well_between(x, span.from.x, span.to.x, step)))
}

// A short arm can lie between two rows. It's found by a side that has no place beside it. What's
// three steps wide is no arm, and has the next row's places all along it.
fn with_short_arms(outline: Outline, step: Int, take places: List<Point>) -> List<Point> {
  for side in outline.edges() {
    if (side.to.y - side.from.y).abs() < shortest_arm { continue }
    middle = side.middle()
    span = outline.spans_at(middle.y)
        .min_by(it => min((it.from.x - middle.x).abs(), (it.to.x - middle.x).abs()))
      else continue
    has_place = places.any(
      place => is_well_between(place.x, span.from.x, span.to.x, step)
        and is_well_between(place.y, side.from.y, side.to.y, step)
    )
    if span.to.x - span.from.x < 3 * step and not has_place { places.push(span.middle()) }
  }

  places
}
