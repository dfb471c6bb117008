// Finds the plants that will grow into one another. Plants need their room while they're dormant
// too, so the month plays no part.
import ./bed { Plant }
import ./garden { Garden }
import ./group { are_crowded }
import ./species { Year, last_year, never_shrinks }

const widest_spread = 300

fn is_crowding(garden: Garden, a: Plant, b: Plant, year: Year) -> Bool {
  are_crowded(
    a.at,
    garden.species_for(a.species).spread_in(garden.age_of(a.group, year)),
    b.at,
    garden.species_for(b.species).spread_in(garden.age_of(b.group, year)),
  )
}

// Whether some plant of one group is too close to some plant of the other.
pub spec fn do_groups_crowd(garden: Garden, first: Int, second: Int, year: Year) -> Bool {
  any a in garden.bed.plants {
    any b in garden.bed.plants {
      a.group == first and b.group == second and is_crowding(garden, a, b, year)
    }
  }
}

// How many pairs of plants from different groups are too close in a year.
pub spec fn crowded_pairs(garden: Garden, year: Year) -> Int {
  crowded_among_first(garden, garden.bed.plants.size, year)
}

spec fn crowded_among_first(garden: Garden, count: Size, year: Year) -> Int {
  plants = garden.bed.plants
  range_list(0, count).sum(later => crowded_by(garden, plants[later], plants[..later], year))
}

spec fn crowded_by(garden: Garden, plant: Plant, others: [Plant], year: Year) -> Int {
  others.count(other => other.group != plant.group and is_crowding(garden, other, plant, year))
}

// Two plants that are crowded from the year `from` on.
pub data Squeeze { a: Plant, b: Plant, from: Year }

proof fn stays_crowded(garden: Garden, a: Plant, b: Plant, earlier: Year, later: Year) {
  require garden.species.has(a.species) and garden.species.has(b.species)
  claim if earlier <= later and is_crowding(garden, a, b, earlier) {
    is_crowding(garden, a, b, later)
  }

  never_shrinks(
    garden.species_for(a.species),
    garden.age_of(a.group, earlier),
    garden.age_of(a.group, later),
  )
  never_shrinks(
    garden.species_for(b.species),
    garden.age_of(b.group, earlier),
    garden.age_of(b.group, later),
  )
}

fn first_crowded_year(garden: Garden, a: Plant, b: Plant) -> Year? {
  require garden.species.has(a.species) and garden.species.has(b.species)
  claim every year: Year {
    is_crowding(garden, a, b, year) == (result is some(from) and from <= year)
  }

  prove every earlier: Year {
    every later: Year {
      if earlier <= later and is_crowding(garden, a, b, earlier) {
        is_crowding(garden, a, b, later)
      }
    }
  } by {
    stays_crowded(garden, a, b, earlier, later)
  }

  // Most pairs are too far apart for any plants, and plants never shrink, so the last year rules
  // out most of the rest.
  if not are_crowded(a.at, widest_spread, b.at, widest_spread) { return none }
  if not is_crowding(garden, a, b, last_year) { return none }
  for year in 1..=last_year {
    if is_crowding(garden, a, b, year) { return year }
  }

  none
}

spec fn is_reported(garden: Garden, a: Plant, b: Plant, squeezes: [Squeeze]) -> Bool {
  every year: Year {
    if is_crowding(garden, a, b, year) {
      any it in squeezes { it.a == a and it.b == b and it.from <= year }
    }
  }
}

spec fn between_groups(squeezes: [Squeeze], year: Year) -> Int {
  squeezes.count(it => it.a.group != it.b.group and it.from <= year)
}

pub fn squeezes_in(garden: Garden) -> List<Squeeze> {
  spec plants = garden.bed.plants

  // No crowding is missed, in any year, and none is reported too soon.
  claim every j in 0..plants.size {
    every i in 0..j { is_reported(garden, plants[i], plants[j], result) }
  }

  claim every it in result { is_crowding(garden, it.a, it.b, it.from) }

  // No pair is reported twice, so counting squeezes counts crowded pairs.
  claim every year: Year { between_groups(result, year) == crowded_pairs(garden, year) }

  // Each pair is two of the bed's plants, so none is said to crowd itself.
  claim every it in result { plants.has(it.a) and plants.has(it.b) and it.a != it.b }

  var found = List<Squeeze>()
  for later, b in garden.bed.plants {
    invariant every year: Year {
      between_groups(found, year) == crowded_among_first(garden, later, year)
    }

    for earlier, a in garden.bed.plants[..later] {
      invariant every j in 0..later {
        every i in 0..j { is_reported(garden, plants[i], plants[j], found) }
      }

      invariant every i in 0..earlier { is_reported(garden, plants[i], b, found) }

      invariant every year: Year {
        between_groups(found, year)
          == crowded_among_first(garden, later, year)
            + crowded_by(garden, b, plants[..earlier], year)
      }

      // Two plants never share ground, so they're never equal.
      invariant every it in found { plants.has(it.a) and plants.has(it.b) and it.a != it.b }

      prove a.at != b.at

      if first_crowded_year(garden, a, b) is some(from) { found.push(Squeeze { a, b, from }) }
    }
  }

  found
}

// Two groups crowd each other in just the years when some squeeze between them has begun.
pub proof fn squeezes_tell(garden: Garden, first: Int, second: Int, year: Year) {
  claim if squeezes_in(garden) returns squeezes {
    first == second
      or do_groups_crowd(garden, first, second, year) == any it in squeezes {
        it.from <= year
          and ((it.a.group == first and it.b.group == second)
            or (it.a.group == second and it.b.group == first))
      }
  }

  prove every a in garden.bed.plants {
    every b in garden.bed.plants {
      is_crowding(garden, a, b, year) == is_crowding(garden, b, a, year)
    }
  }

  prove every it in squeezes_in(garden) {
    if it.from <= year { is_crowding(garden, it.a, it.b, year) }
  } by {
    stays_crowded(garden, it.a, it.b, it.from, year)
  }
}

pub fn is_squeezed(plant: Plant, squeezes: [Squeeze], year: Year) -> Bool {
  squeezes.any(squeeze => squeeze.from <= year and (squeeze.a == plant or squeeze.b == plant))
}
