// What came of a swap, which the gardener has to be told. garden/swap.stet makes the swap itself.
import ./bed { Plant }
import ./garden { Garden }

// Why a plant couldn't stand in an old one's place. A neighbor is a plant of another group.
pub type Obstacle = edge | neighbor | spacing

// Some plants, and the groups that they're in.
pub data Tally { plants: Int, groups: List<Int> }

// `gained` are the plants that short groups have found room for, whatever their species.
pub data Outcome {
  swapped: List<Int>,
  in_ground: List<Int>,
  obstacles: List<Obstacle>,
  moved: Tally,
  left_out: Tally,
  gained: Tally,
}

pub fn Outcome.is_as_asked(self) -> Bool {
  @in_ground.is_empty() and @moved.groups.is_empty() and @left_out.groups.is_empty()
}

fn tally(groups: [Int], plants_in: fn(Int) -> Int) -> Tally {
  claim every group in groups { plants_in(group) <= 0 or result.groups.has(group) }

  counts = groups.map(group => (group, plants_in(group))).filter(it => it.1 > 0)
  Tally { plants: counts.sum(it => it.1), groups: counts.map(it => it.0) }
}

// Whether a new plant would meet an obstacle, if all of them stood in the old ones' places.
fn would_meet(obstacle: Obstacle, former: Plant, before: Garden, to: Int) -> Bool {
  group = before.groups.get(former.group) else panic("no plant outlives its group")
  species = before.species_for(to)
  ground = species.ground()
  others = before.bed.plants.filter(other => other.at != former.at)
  match obstacle {
    :edge => not before.bed.outline.holds(former.at, ground)
    :neighbor => others.any(other => {
      theirs = if before.is_swappable(other.group, former.species) { ground } else { other.ground }
      other.group != former.group and former.at.is_within(ground + theirs, other.at)
    })
    :spacing => former.breaks_spacing(group.pitch(species.spread), others)
  }
}

// `after` is `before` with the species `from` swapped for `to`.
pub fn outcome_of(before: Garden, after: Garden, from: Int, to: Int) -> Outcome {
  claim every number: Int {
    result.swapped.has(number) == before.is_swappable(number, from)
  }

  // A group never loses a place without being named.
  claim every former in before.bed.plants {
    after.has_place_of(former)
      or result.moved.groups.has(former.group)
      or result.left_out.groups.has(former.group)
  }

  numbers = before.groups.keys().sorted()
  lost = before.bed.plants.filter(plant => not after.has_place_of(plant))
  prove every former in lost {
    numbers.has(former.group) and lost.count(plant => plant.group == former.group) > 0
  }

  Outcome {
    swapped: numbers.filter(number => before.is_swappable(number, from)),
    in_ground: numbers.filter(number => after.groups.get(number)?.species == from),
    obstacles: Obstacle.all.filter(it => lost.any(plant => would_meet(it, plant, before, to))),
    moved: tally(numbers, number => {
      left_out = max(0, before.bed.count_of(number) - after.bed.count_of(number))
      lost.count(plant => plant.group == number) - left_out
    }),
    left_out: tally(numbers, number => before.bed.count_of(number) - after.bed.count_of(number)),
    gained: tally(numbers, number => after.bed.count_of(number) - before.bed.count_of(number)),
  }
}

// How far apart a group's nearest two plants are, if they still stand where wider ones did.
pub fn inherited_gap(garden: Garden, number: Int) -> Int? {
  group = try garden.groups.get(number)
  spread = garden.species_for(group.species).spread
  places = garden.bed.plants_of(number).map(plant => plant.at)
  gap = try places.flat_map(a => places.filter(b => b != a).map(b => a.distance(b))).min()

  // Sites are up to 3 cm farther apart than the spacing, and more when something is between them.
  if gap <= F64(group.pitch(spread) + 3) { return none }
  sites = group.sites(spread)
  if places.all(at => sites.has(at)) { return none }
  gap.to_int_clamped()
}
