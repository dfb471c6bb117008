// Swapping one species for another. The old plants are dug up, each leaves its place to a new one
// that has room there (heirs.stet), and a group that has lost places then looks for others.
part of garden

// Makes one species' groups into groups of another, apart from those in the ground. Each new plant
// takes an old one's place, unless it's too wide to stand there.
pub fn Garden.swap_species(edit self, from: Int, to: Int) {
  claim every plant in old @bed.plants { plant.species == from or @bed.plants.has(plant) }
  claim @is_same_but_for_groups(old self)
  claim if from != to and @species.has(to) { @is_filled() } else { identical(self, old self) }
  claim every number: Int {
    if @species.has(to) and (old self).is_swappable(number, from) {
      (old @groups).get(number) is some(group)
        and @groups.get(number) == Group { ..group, species: to }
    } else {
      @groups.get(number) == (old @groups).get(number)
    }
  }

  // A group keeps all its places, unless one of them is too tight for the new plant.
  claim every former in old @bed.plants {
    @has_place_of(former)
      or (@species.get(to) is some(species) and any plant in old @bed.plants {
        plant.group == former.group and (old self).is_too_tight(plant, species)
      })
  }

  // A plant that's no wider never spoils a measurement that has been printed.
  claim if @species.get(from) is some(was)
      and @species.get(to) is some(now)
      and now.spread <= was.spread {
    every former in old @bed.plants { @has_place_of(former) }
  }

  if from == to or not @species.has(to) { return }
  prove every plant in @bed.plants {
    plant.species != from
      or @species_for(to).spread > @species_for(from).spread
      or not @is_too_tight(plant, @species_for(to))
  } by {
    no_wider_fits(self, plant, @species_for(to))
  }

  displaced = @swap_in_place(from, to)
  spec in_place = self
  @make_up_for_lost_places(displaced)
  prove every former in old @bed.plants {
    displaced.has(former.group) or not in_place.has_place_of(former) or @has_place_of(former)
  }

  prove every plant in old @bed.plants { not @is_in_ground(plant.group) or @bed.plants.has(plant) }
}

// Whether a swap of this species would change the group.
pub fn Garden.is_swappable(self, number: Int, species: Int) -> Bool {
  claim result == (@groups.get(number)?.species == species and not @in_ground.has(number))

  @groups.get(number)?.species == species and not @is_in_ground(number)
}

// Whether a group has a plant just where this one of its plants stood.
pub fn Garden.has_place_of(self, former: Plant) -> Bool {
  @bed.plants.any(plant => plant.group == former.group and plant.at == former.at)
}

// Gives the groups their new species, with a plant in each old place that has room for one. Returns
// the groups that have had to give up a place.
fn Garden.swap_in_place(edit self, from: Int, to: Int) -> List<Int> {
  proved require @species.has(to)
  claim @is_same_but_for_groups(old self)
  claim every number: Int {
    if (old self).is_swappable(number, from) {
      (old @groups).get(number) is some(group)
        and @groups.get(number) == Group { ..group, species: to }
    } else {
      @groups.get(number) == (old @groups).get(number)
    }
  }

  claim every plant in old @bed.plants {
    (old self).is_swappable(plant.group, from) or @bed.plants.has(plant)
  }

  claim every former in old @bed.plants { result.has(former.group) or @has_place_of(former) }
  claim every number in result {
    (old self).is_swappable(number, from) and any plant in old @bed.plants {
      plant.group == number and (old self).is_too_tight(plant, @species_for(to))
    }
  }

  numbers = @groups.keys().filter(number => @is_swappable(number, from))
  heirs = @heirs_of(from, to)
  @hand_over(numbers, to)
  spec cleared = self
  left = @settle_heirs(heirs)
  prove every former in old @bed.plants {
    not (old self).is_swappable(former.group, from)
      or any heir in heirs { heir.group == former.group and heir.at == former.at }
  }

  prove every heir in left {
    any plant in old @bed.plants {
      plant.group == heir.group and (old self).is_too_tight(plant, @species_for(to))
    }
  } by {
    hemmed_in_is_too_tight(old self, cleared, heirs, heir, from, to)
  }

  left.map(plant => plant.group)
}

// Digs some groups up, and gives them another species.
fn Garden.hand_over(edit self, numbers: [Int], species: Int) {
  proved require @species.has(species)
    and every number in numbers { @groups.has(number) and not @is_in_ground(number) }
  claim @is_same_but_for_groups(old self)
  claim every plant in old @bed.plants { numbers.has(plant.group) or @bed.plants.has(plant) }
  claim every plant in @bed.plants {
    (old @bed.plants).has(plant) and not numbers.has(plant.group)
  }

  claim every number: Int {
    if numbers.has(number) {
      (old @groups).get(number) is some(group) and @groups.get(number) == Group { ..group, species }
    } else {
      @groups.get(number) == (old @groups).get(number)
    }
  }

  for done, number in numbers {
    invariant every plant in old @bed.plants { numbers.has(plant.group) or @bed.plants.has(plant) }
    invariant every plant in @bed.plants {
      (old @bed.plants).has(plant) and not numbers[..done].has(plant.group)
    }

    invariant every other: Int {
      if numbers[..done].has(other) {
        (old @groups).get(other) is some(it) and @groups.get(other) == Group { ..it, species }
      } else {
        @groups.get(other) == (old @groups).get(other)
      }
    }

    group = @groups.get(number) else panic("no group has this number")
    @bed.dig_up(number)
    @groups[number] = Group { ..group, species }
  }
}

// The groups that have given up places go first, or one that's waiting would take their ground.
fn Garden.make_up_for_lost_places(edit self, displaced: [Int]) {
  proved require every number in displaced { not @is_in_ground(number) }
  claim @is_same_but_for_groups(old self) and identical(@groups, old @groups) and @is_filled()
  claim every plant in old @bed.plants { displaced.has(plant.group) or @bed.plants.has(plant) }

  for number in displaced {
    invariant @is_same_but_for_groups(old self) and identical(@groups, old @groups)
    invariant every plant in old @bed.plants {
      displaced.has(plant.group) or @bed.plants.has(plant)
    }

    @fill_or_respace(number)
  }

  @fill_every_group()
}

// Adds the plants that a group lacks, round those that it has. If those are in the way, and more
// fit without them, it's spaced afresh.
fn Garden.fill_or_respace(edit self, number: Int) {
  proved require not @is_in_ground(number)
  claim @is_same_but_for_groups(old self) and identical(@groups, old @groups)
  claim every plant in old @bed.plants { plant.group == number or @bed.plants.has(plant) }

  @fill_group(number)
  if @groups.get(number)?.count == @bed.count_of(number) { return }
  var afresh = copy self
  afresh.bed.dig_up(number)
  afresh.fill_group(number)
  if afresh.bed.count_of(number) > @bed.count_of(number) { self = afresh }
}

// Whether this species would be too wide for a plant's place, if all that's swapped with it stayed
// put: it would cross the edge, share ground, or be closer to one of its group than their spacing.
spec fn Garden.is_too_tight(self, former: Plant, species: Species) -> Bool {
  group = @groups.get(former.group) else return false
  not @bed.outline.holds(former.at, species.ground()) or any other in @bed.plants {
    other.at != former.at
      and if @is_swappable(other.group, former.species) {
        former.at.is_within(2 * species.ground(), other.at)
          or (other.group == former.group
            and former.at.is_within(group.pitch(species.spread), other.at))
      } else {
        former.at.is_within(species.ground() + other.ground, other.at)
      }
  }
}

// A plant has room for its own species, and so for any that's no wider.
proof fn no_wider_fits(garden: Garden, plant: Plant, species: Species) {
  require garden.bed.plants.has(plant)
  claim if garden.species.get(plant.species) is some(was) and species.spread <= was.spread {
    not garden.is_too_tight(plant, species)
  }

  was = garden.species.get(plant.species) else return
  group = garden.groups.get(plant.group) else return
  if species.spread > was.spread { return }
  prove species.ground() <= plant.ground and group.pitch(species.spread) <= group.pitch(was.spread)
  holds_what_is_smaller(garden.bed.outline, plant.at, species.ground(), plant.ground)
  prove every other in garden.bed.plants {
    other.at == plant.at or not plant.at.is_within(plant.ground + other.ground, other.at)
  }

  prove every other in garden.bed.plants {
    other.at == plant.at
      or other.group != plant.group
      or not plant.at.is_within(group.pitch(was.spread), other.at)
  }
}
