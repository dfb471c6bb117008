// Lays out the planting plan's drawing, in centimeters from the bed's back left corner.
import math { tau }
import ../rules/planting { Listing, Place }

// An upright rectangle.
pub data Area { left: F64, top: F64, right: F64, bottom: F64 }

fn Area.around(x: F64, y: F64, across: F64, down: F64) -> Area {
  Area { left: x - across, top: y - down, right: x + across, bottom: y + down }
}

pub fn Area.width(self) -> F64 { @right - @left }
pub fn Area.height(self) -> F64 { @bottom - @top }
pub fn Area.middle(self) -> (F64, F64) { ((@left + @right) / 2.0, (@top + @bottom) / 2.0) }

fn Area.grown(self, by: F64) -> Area {
  Area { left: @left - by, top: @top - by, right: @right + by, bottom: @bottom + by }
}

fn Area.with(self, other: Area) -> Area {
  Area {
    left: min(@left, other.left),
    top: min(@top, other.top),
    right: max(@right, other.right),
    bottom: max(@bottom, other.bottom),
  }
}

fn Area.overlaps(self, other: Area) -> Bool {
  @left < other.right and other.left < @right and @top < other.bottom and other.top < @bottom
}

fn Area.distance_to(self, place: Place) -> F64 {
  (x, y) = (F64(place.from_left), F64(place.from_back))
  (x - x.clamp(@left, @right)).hypot(y - y.clamp(@top, @bottom))
}

// A plant as it's drawn: a circle round its ground.
pub data Mark { group: Int, place: Place, radius: F64 }

fn Mark.area(self) -> Area {
  Area.around(F64(@place.from_left), F64(@place.from_back), @radius, @radius)
}

// A group's number, with a line to one of its plants.
pub data Tag { key group: Int, area: Area, point: F64, plant: Place }

// `point` is how many centimeters there are to a point of lettering. `frame` holds the bed and all
// the tags, and `paper` has room round that for the measurements.
pub data Sheet { point: F64, frame: Area, paper: Area, tags: List<Tag> }

// The bed is scaled to fit a square that's `span` points each way.
pub fn Sheet.new(width: Int, depth: Int, marks: [Mark], span: F64) -> Sheet {
  point = F64(max(width, depth)) / span
  var frame = Area { left: 0.0, top: 0.0, right: F64(width), bottom: F64(depth) }

  // The corner's mark mustn't be covered either.
  var taken: List<Area> = [Area.around(0.0, 0.0, 6.0 * point, 6.0 * point)]
  var tags = List<Tag>()

  // Tags are smaller where groups are close together, or they'd have to stand far from their
  // plants.
  groups = Set.of(marks.map(mark => mark.group))
  room = (F64(width * depth) / F64(groups.size)).sqrt()
  tag_point = (room / 50.0).clamp(point / 2.0, point)
  for group in groups {
    tag = tag_for(group, marks, taken, tag_point)
    frame = frame.with(tag.area)
    taken.push(tag.area.grown(tag_point))
    tags.push(tag)
  }

  // A narrow bed is put in the middle, so that its lettering is no larger than a wide one's.
  spare = max(0.0, span * point - frame.width()) / 2.0
  paper = Area {
    left: frame.left - spare - 34.0 * point,
    top: frame.top - 34.0 * point,
    right: frame.right + spare + 26.0 * point,
    bottom: frame.bottom + 30.0 * point,
  }

  Sheet { point, frame, paper, tags }
}

// Tries ever farther from a group's plants, until no place could be better.
fn tag_for(group: Int, marks: [Mark], taken: [Area], point: F64) -> Tag {
  (across, down) = ((2.0 + 2.8 * F64("{group}".size)) * point, 5.5 * point)
  own = marks.filter(mark => mark.group == group)
  var best: Tag? = none, least = 0.0, gap = 1.5 * point
  while best is none or gap / point < least {
    for mark in own {
      reach = mark.area().grown(gap + 2.0 * max(across, down))
      near = marks.filter(other => other.area().overlaps(reach))
      for turn in 0..12 {
        (dx, dy) = ((tau * F64(turn) / 12.0).cos(), (tau * F64(turn) / 12.0).sin())
        (x, y) = mark.area().middle()
        area = Area.around(
          x + dx * (mark.radius + gap + across),
          y + dy * (mark.radius + gap + down),
          across,
          down,
        )
        if taken.any(other => other.overlaps(area)) { continue }
        tag = Tag { group, area, point, plant: mark.place }
        cost = gap / point + near.sum(other => tag.clash(other))
        if best is none or cost < least { (best, least) = (tag, cost) }
      }
    }

    gap = gap * 1.3 + 3.0 * point
  }

  best else panic("the search goes on until it finds a place")
}

// How much longer a tag's line may be, in points, to keep clear of a plant. Hiding its center is
// worst, and a tag that only touches another group's plant could be taken for that group's.
fn Tag.clash(self, mark: Mark) -> F64 {
  distance = @area.distance_to(mark.place)
  if distance < 1.5 * @point { return 1000.0 }
  if mark.group == @group {
    return if distance < mark.radius { 15.0 } else { 0.0 }
  }

  if distance < mark.radius { return 150.0 }
  if distance < mark.radius + 2.0 * @point { return 40.0 }
  if @line_distance_to(mark.place) < mark.radius + @point { 15.0 } else { 0.0 }
}

fn Tag.line_distance_to(self, place: Place) -> F64 {
  (x, y) = (F64(place.from_left - @plant.from_left), F64(place.from_back - @plant.from_back))
  (dx, dy) = (@area.middle().0 - F64(@plant.from_left), @area.middle().1 - F64(@plant.from_back))
  along = ((x * dx + y * dy) / (dx * dx + dy * dy)).clamp(0.0, 1.0)
  (x - along * dx).hypot(y - along * dy)
}

// A path of the shortest lines that join all of a group's plants.
pub fn links_between(places: [Place]) -> Text {
  [first, ..] = places else return ""

  // Each plant that isn't joined yet, with the nearest one that is.
  var waiting = places[1..].map(place => (place, first))
  var path = ""
  while waiting.min_by(it => squared_gap(it.0, it.1)) is some((next, from)) {
    path.add("M{from.from_left} {from.from_back}L{next.from_left} {next.from_back}")
    waiting = waiting
      .filter(it => it.0 != next)
      .map(it => if squared_gap(it.0, next) < squared_gap(it.0, it.1) { (it.0, next) } else { it })
  }

  path
}

fn squared_gap(a: Place, b: Place) -> Int {
  (a.from_left - b.from_left).pow(2) + (a.from_back - b.from_back).pow(2)
}

pub fn Sheet.view_box(self) -> Text {
  "{@paper.left} {@paper.top} {@paper.width()} {@paper.height()}"
}

// How many meters apart the grid's labels are, so that they don't run together.
pub fn Sheet.label_step(self) -> Int { (30.0 * @point / 100.0).ceil().to_int_clamped() }
