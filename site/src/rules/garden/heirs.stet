// The middle step of a swap. An heir is a plant of the new species in just the place of an old one.
part of garden

// A plant of the new species in the place of each one that's swapped.
fn Garden.heirs_of(self, from: Int, to: Int) -> List<Plant> {
  spec ground = @species_for(to).ground()
  claim every plant in @bed.plants {
    not @is_swappable(plant.group, from) or result.has(Plant { ..plant, species: to, ground })
  }

  claim every heir in result {
    @is_swappable(heir.group, from)
      and any plant in @bed.plants { heir == Plant { ..plant, species: to, ground } }
  }

  claim every number: Int {
    result.count(heir => heir.group == number) <= @bed.count_of(number)
  }

  claim every later in 0..result.size {
    every earlier in 0..later { result[earlier].at != result[later].at }
  }

  var heirs = List<Plant>()
  for done, plant in @bed.plants {
    invariant every heir in heirs {
      @is_swappable(heir.group, from)
        and any it in @bed.plants[..done] { heir == Plant { ..it, species: to, ground } }
    }

    invariant every number: Int {
      heirs.count(heir => heir.group == number)
        <= @bed.plants[..done].count(it => it.group == number)
    }

    prove every earlier in 0..done { @bed.plants[earlier].at != plant.at }
    if @is_swappable(plant.group, from) {
      heirs.push(Plant { ..plant, species: to, ground: @species_for(to).ground() })
    }
  }

  heirs
}

// Adds each plant that has room just where it is, and returns the rest.
fn Garden.settle_heirs(edit self, plants: [Plant]) -> List<Plant> {
  proved require every plant in plants { @suits_its_group(plant) }
  proved require every number, group in @groups {
    @bed.count_of(number) + plants.count(plant => plant.group == number) <= group.count
  }

  proved require every later in 0..plants.size {
    every earlier in 0..later { plants[earlier].at != plants[later].at }
  }

  claim @is_same_but_for_groups(old self) and identical(@groups, old @groups)
  claim every plant in old @bed.plants { @bed.plants.has(plant) }
  claim every plant in plants { @bed.plants.has(plant) or result.has(plant) }
  claim every plant in result { plants.has(plant) and (old self).is_hemmed_in(plant, plants) }

  var left = List<Plant>()
  for done, plant in plants {
    invariant @is_same_but_for_groups(old self) and identical(@groups, old @groups)
    invariant every it in @bed.plants { (old @bed.plants).has(it) or plants[..done].has(it) }
    invariant every it in left { plants.has(it) and (old self).is_hemmed_in(it, plants) }
    invariant every number: Int {
      @bed.count_of(number)
        <= (old @bed).count_of(number) + plants[..done].count(it => it.group == number)
    }

    prove plants[..done].count(it => it.group == plant.group)
      < plants.count(it => it.group == plant.group)
    if not @settle_heir(plant) { left.push(plant) }
  }

  left
}

// Adds a plant if it has room just where it is.
fn Garden.settle_heir(edit self, plant: Plant) -> Bool {
  proved require @suits_its_group(plant)
  proved require @groups.get(plant.group) is some(it) and @bed.count_of(plant.group) < it.count
  claim result
    == (@bed.outline.holds(plant.at, plant.ground)
      and every other in old @bed.plants { not (old self).would_clash(plant, other) })

  claim @bed.plants == if result { old @bed.plants + [plant] } else { old @bed.plants }
  claim @is_same_but_for_groups(old self) and identical(@groups, old @groups)

  group = @groups.get(plant.group) else panic("no plant outlives its group")
  pitch = group.pitch(@species_for(plant.species).spread)
  not plant.breaks_spacing(pitch, @bed.plants) and @add_spaced(plant)
}

// Whether a plant would cross the edge, or clash with one that's in the bed or comes with it.
spec fn Garden.is_hemmed_in(self, plant: Plant, others: [Plant]) -> Bool {
  not @bed.outline.holds(plant.at, plant.ground)
    or any other in @bed.plants { @would_clash(plant, other) }
    or any other in others { other.at != plant.at and @would_clash(plant, other) }
}

// Whether two plants would share ground, or be closer than their group's spacing.
spec fn Garden.would_clash(self, plant: Plant, other: Plant) -> Bool {
  group = @groups.get(plant.group) else return false
  species = @species.get(plant.species) else return false
  plant.at.is_within(plant.ground + other.ground, other.at)
    or (other.group == plant.group and plant.at.is_within(group.pitch(species.spread), other.at))
}

// `cleared` is `before` with the swapped groups dug up and given their new species.
proof fn hemmed_in_is_too_tight(
  before: Garden,
  cleared: Garden,
  heirs: [Plant],
  heir: Plant,
  from: Int,
  to: Int,
) {
  require cleared.is_same_but_for_groups(before) and before.species.has(to)
  require every plant in cleared.bed.plants {
    before.bed.plants.has(plant) and not before.is_swappable(plant.group, from)
  }

  require every it in heirs {
    before.is_swappable(it.group, from) and any plant in before.bed.plants {
      it == Plant { ..plant, species: to, ground: before.species_for(to).ground() }
    }
  }

  require cleared.groups.get(heir.group)?.spacing == before.groups.get(heir.group)?.spacing
  require heirs.has(heir) and cleared.is_hemmed_in(heir, heirs)
  claim any plant in before.bed.plants {
    plant.group == heir.group and before.is_too_tight(plant, before.species_for(to))
  }
}
