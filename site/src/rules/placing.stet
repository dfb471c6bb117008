// Looks for a good place for a group, by trying it all over the bed.
import ./advice { short_groups }
import ./crowding { crowded_pairs, squeezes_in }
import ./display { displays_of }
import ./garden { Garden }
import ./grid { places_over }
import ./group { Group }
import ./moves { with_group, with_species_at }
import ./outline { Bounds, Point }
import ./sight { Viewer }
import ./species { Species, Year, last_year }

// A group tries changing places with this many of its nearest neighbors, since each is slow to try.
const most_neighbors = 16

// What's wrong with a plan, over one year as a viewer sees it. `squeezes` has the first crowded
// year of each pair of plants that will ever be crowded. It leaves out the pairs within a group,
// which come from its spacing and not from its place.
pub data Faults {
  missing_plants: Int,
  squeezes: List<Year>,
  bare_months: Int,
  hidden_flowers: Int,
  seen_flowers: Int,
}

pub fn faults_of(garden: Garden, viewer: Viewer, year: Year) -> Faults {
  claim every any_year: Year {
    result.squeezes_by(any_year) == crowded_pairs(garden, any_year)
  }

  displays = displays_of(garden, viewer, year)
  Faults {
    missing_plants: short_groups(garden).sum(short => short.wanted - short.fitted),
    squeezes: squeezes_in(garden).filter(it => it.a.group != it.b.group).map(it => it.from),
    bare_months: displays.count(display => display.is_bare()),
    hidden_flowers: displays.sum(display => display.hidden),
    seen_flowers: displays.sum(display => display.seen),
  }
}

fn Faults.squeezes_by(self, year: Year) -> Int { @squeezes.count(from => from <= year) }

// How much the faults matter, counted in hidden flowers.
fn Faults.weight(self) -> Int {
  60 * @missing_plants + 60 * @bare_months + 20 * @squeezes.size + @hidden_flowers
}

// A small cost for a group that's strung out, so that a place where it stays together is preferred.
fn sprawl(garden: Garden, number: Int) -> Int {
  places = garden.bed.plants_of(number).map(plant => plant.at)
  middle = Bounds.around(places).center()
  places.sum(place => place.distance(middle).to_int_clamped()) / 8
}

// This goes by the flowers that are seen, since a plant that's missing has none that are hidden.
fn Faults.improves_on(self, other: Faults) -> Bool {
  spec changes = [
    @missing_plants - other.missing_plants,
    @squeezes.size - other.squeezes.size,
    @bare_months - other.bare_months,
    other.seen_flowers - @seen_flowers,
  ]
  claim result
    == (changes.all(change => change <= 0)
      and changes.any(change => change < 0)
      and every year: Year { @squeezes_by(year) <= other.squeezes_by(year) })

  for year in 1..=last_year {
    if @squeezes_by(year) > other.squeezes_by(year) { return false }
  }

  is_no_worse = @missing_plants <= other.missing_plants
    and @bare_months <= other.bare_months
    and @seen_flowers >= other.seen_flowers
  mends_something = @missing_plants < other.missing_plants
    or @squeezes.size < other.squeezes.size
    or @bare_months < other.bare_months
    or @seen_flowers > other.seen_flowers
  is_no_worse and mends_something
}

// Places all over the bed, nearest to `start` first.
fn places_to_try(garden: Garden, start: Point) -> List<Point> {
  claim every place in result { garden.bed.outline.holds(place, 0) }

  places_over(garden.bed.outline).sorted_by(place => place.squared_distance(start))
}

spec fn is_rearranged(after: Garden, before: Garden) -> Bool {
  after.has_groups_of(before)
    and after.is_same_but_for_groups(before)
    and after.keeps_what_is_in_ground(before)
}

// The plan in which two groups have changed places.
fn with_places_exchanged(garden: Garden, number: Int, other: Int) -> Garden? {
  proved require not garden.is_in_ground(number) and not garden.is_in_ground(other)
  claim if result is some(exchanged) { is_rearranged(exchanged, garden) }

  (group, neighbor) = (try garden.groups.get(number), try garden.groups.get(other))
  var exchanged = garden
  exchanged.remove_group(number)
  exchanged.set_group(other, Group { ..neighbor, center: group.center })
  exchanged.set_group(number, Group { ..group, center: neighbor.center })
  exchanged
}

// The plans in which a group has moved, or has changed places with one of its nearest neighbors.
// Groups that are in the ground take no part.
fn rearrangements(garden: Garden, number: Int) -> List<Garden> {
  claim every candidate in result { is_rearranged(candidate, garden) }

  if garden.is_in_ground(number) { return [] }
  group = garden.groups.get(number) else return []
  moves = places_to_try(garden, group.center)
    .filter_map(center => with_group(garden, number, Group { ..group, center }))
  neighbors = garden.groups
    .map((other, it) => (other, it))
    .filter(((other, _)) => other != number and not garden.is_in_ground(other))
    .sorted_by(((_, it)) => it.center.squared_distance(group.center))
  exchanges = neighbors[..min(neighbors.size, most_neighbors)].filter_map(
    ((other, _)) => with_places_exchanged(garden, number, other)
  )

  moves + exchanges
}

// The best rearrangement that mends something, if there's one.
pub fn improve(garden: Garden, number: Int, viewer: Viewer, year: Year) -> Garden? {
  // Nothing gets worse for the sake of something else.
  claim if result is some(better) {
    faults_of(better, viewer, year).improves_on(faults_of(garden, viewer, year))
  }

  // No year is left with more crowded pairs of plants from different groups than it had.
  claim if result is some(better) {
    every any_year: Year {
      crowded_pairs(better, any_year) <= crowded_pairs(garden, any_year)
    }
  }

  // A fault is never mended by dropping a group, asking for fewer plants, changing the bed or
  // moving what's in the ground.
  claim if result is some(better) { is_rearranged(better, garden) }
  claim if result is some(better) {
    every other, _ in garden.groups { better.bed.count_of(other) >= garden.bed.count_of(other) }
  }

  before = faults_of(garden, viewer, year)
  var best: Garden? = none, lightest = Int.max_value()
  for candidate in rearrangements(garden, number) {
    if garden.groups.any((other, _) => candidate.bed.count_of(other) < garden.bed.count_of(other)) {
      continue
    }

    after = faults_of(candidate, viewer, year)
    weight = after.weight() + sprawl(candidate, number)
    if after.improves_on(before) and weight < lightest { (best, lightest) = (candidate, weight) }
  }

  best
}

// Adds a group where the most of it fits, and of those places, where it does best once everything
// is full-grown. It moves no other plant.
pub fn with_new_group(garden: Garden, species: Int, viewer: Viewer) -> Garden {
  claim result.adds_a_group_to(garden, species)

  // The group is never put on the lawn, even if there's no room for it.
  claim result.groups.get(garden.next_group()) is some(group)
    and (garden.bed.outline.holds(group.center, 0) or garden.bed.outline.corners.has(group.center))

  // No plant is left out that one of the places would have had room for.
  spec preferred = natural_place(garden, garden.species_for(species), viewer)
  claim every trial in trials_of(garden, species, preferred) {
    trial.1.bed.plants.size <= result.bed.plants.size
  }

  (number, plant) = (garden.next_group(), garden.species_for(species))
  natural = natural_place(garden, plant, viewer)
  trials = trials_of(garden, species, natural)
  most = trials.map(it => it.1.bed.plants.size).max()
  candidates = trials.filter(it => it.1.bed.plants.size == most).map(((center, candidate)) => {
    faults = faults_of(candidate, viewer, last_year)
    (faults.weight() + sprawl(candidate, number) + out_of_row(center, natural, viewer), candidate)
  })

  if candidates.min_by(it => it.0) is some((_, best)) { return best }

  // Only a sliver of a bed has no place to try.
  var fallback = garden
  fallback.set_group(number, Group(species, plant.spread, garden.bed.outline.corners[0]))
  fallback
}

// The places to try for a new group, nearest to `start` first, each with the plan that it would
// give.
fn trials_of(garden: Garden, species: Int, start: Point) -> List<(Point, Garden)> {
  claim every trial in result { trial.1.adds_a_group_to(garden, species) }
  claim every trial in result {
    trial.1.groups.get(garden.next_group()) is some(group)
      and garden.bed.outline.holds(group.center, 0)
  }

  places_to_try(garden, start)
    .filter_map(center => (center, try with_species_at(garden, species, center)))
}

// A cost for standing in front of a plant's natural place or behind it, which leaves the right
// rows free for the plants that are added later.
fn out_of_row(place: Point, natural: Point, viewer: Viewer) -> Int {
  depth =
    F64(place.x - natural.x) * viewer.facing.cos() + F64(place.y - natural.y) * viewer.facing.sin()
  depth.abs().to_int_clamped() / 5
}

// A tall plant belongs toward the back, and a low one toward the viewer.
fn natural_place(garden: Garden, species: Species, viewer: Viewer) -> Point {
  bounds = garden.bed.outline.bounds()
  farther = (F64(species.tallest() - 85) / 170.0).clamp(-0.4, 0.4)
  bounds.center().moved(
    viewer.facing.cos() * farther * F64(bounds.width()),
    viewer.facing.sin() * farther * F64(bounds.depth()),
  )
}
