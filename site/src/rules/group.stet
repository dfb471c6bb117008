// A group of plants of one species, and the places where they might go.
import ./outline { Point }

pub const largest_group = 50

pub type Count = Int where 1 <= it <= largest_group, "A group has from 1 to 50 plants."

// The distance between plants, as a percentage of their full spread.
pub table Spacing | label: Str | percent: Int {
  close           | "Close"    | 65
  normal          | "Normal"   | 90
  wide            | "Wide"     | 120
}

pub table Drift | label: Str      | stretch: F64 | degrees: F64 {
  round         | "Round clump"   | 1.0          | 0.0
  across        | "Left to right" | 1.7          | 0.0
  deep          | "Front to back" | 1.7          | 90.0
  rising        | "Slanting up"   | 1.7          | -30.0
  falling       | "Slanting down" | 1.7          | 30.0
}

pub data Group {
  species: Int,
  center: Point,
  count: Count,
  spacing: Spacing = :normal,
  drift: Drift = :round,
}

pub fn Group.pitch(self, spread: Int) -> Int { spread * @spacing.percent / 100 }

// Places to try, with those nearest the center first. They lie on a honeycomb that's four times as
// fine as the planting, so that plants can slide along an edge or round a neighbor. Together they
// cover a few times the area that the group needs, so it never scatters far.
pub fn Group.sites(self, spread: Int) -> List<Point> {
  // The extra centimeters make up for rounding each place.
  pitch = F64(@pitch(spread)) + 1.5
  reach = max(pitch * (0.7 * F64(@count)).sqrt(), 25.0)
  step = pitch / 4.0
  steps = (reach * @drift.stretch * 1.2 / step).to_int_clamped()
  (sine, cosine) = (@drift.degrees.to_radians().sin(), @drift.degrees.to_radians().cos())

  var sites = List<(F64, Point)>()
  for row in -steps..=steps {
    for column in -steps..=steps {
      along = (F64(column) + F64(row.floor_mod(2)) / 2.0) * step
      across = F64(row) * step * 0.75.sqrt()

      // Measuring from just off the center breaks ties on one side, so three plants make a
      // triangle.
      distance =
        ((along - step * 0.3) / @drift.stretch).hypot((across - step * 0.2) * @drift.stretch)
      if distance > reach { continue }
      sites.push(
        (distance, @center.moved(along * cosine - across * sine, along * sine + across * cosine))
      )
    }
  }

  sites.sort_by(site => (site.0 * 100.0).to_int_clamped())
  sites.map(site => site.1)
}

// The order in which a group's sites are tried.
pub type Sweep = outward | from_left | from_right | from_back | from_front

// `sites` are those nearest the center first, which is also how ties are broken.
pub fn Sweep.order(self, sites: [Point]) -> List<Point> {
  claim every at in result { sites.has(at) }
  claim every at in sites { result.has(at) }

  sites.sorted_by(at => match self {
    :outward => 0
    :from_left => at.x
    :from_right => -at.x
    :from_back => at.y
    :from_front => -at.y
  })
}

// Leaves can mingle a little. Plants are crowded once they're closer than three quarters of the
// distance at which they'd just touch.
pub fn are_crowded(a: Point, a_spread: Int, b: Point, b_spread: Int) -> Bool {
  // They touch at half the sum of their spreads. Rounding lets off less than a centimeter.
  spec squared = (a.x - b.x) * (a.x - b.x) + (a.y - b.y) * (a.y - b.y)
  spec eighths = 3 * (a_spread + b_spread)
  claim if result { 64 * squared < eighths * eighths }
  claim if eighths >= 8 and 64 * squared <= (eighths - 8) * (eighths - 8) { result }

  a.is_within((a_spread + b_spread) * 3 / 8, b)
}

// A new group is a drift, since the plants at the front of a round clump hide those at its back.
pub fn Group.new(species: Int, spread: Int, center: Point) -> Group {
  Group { species, center, count: usual_count(spread), drift: :across }
}

// Gardeners plant small things by the dozen and shrubs singly.
table usual_count(spread: Int) -> Count {
  ..=19   => 12
  20..=34 => 7
  35..=69 => 3
  else    => 1
}

// Plants that are 60 and 100 cm wide touch at 80 cm.
expect are_crowded(Point { x: 0, y: 0 }, 60, Point { x: 59, y: 0 }, 100)
expect not are_crowded(Point { x: 0, y: 0 }, 60, Point { x: 60, y: 0 }, 100)
