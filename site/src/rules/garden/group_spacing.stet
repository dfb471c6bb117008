// Keeps a group's plants as far apart as its spacing. Every plant enters the bed by `add_spaced`.
part of garden

// Adds a plant that keeps its group's spacing, if its ground is free.
fn Garden.add_spaced(edit self, plant: Plant) -> Bool {
  proved require @suits_its_group(plant)
  proved require @groups.get(plant.group) is some(group)
    and @bed.count_of(plant.group) < group.count
    and not plant.breaks_spacing(group.pitch(@species_for(plant.species).spread), @bed.plants)
  claim result == (old @bed).has_room_for(plant)
  claim @bed.plants == if result { old @bed.plants + [plant] } else { old @bed.plants }
  claim @is_same_but_for_groups(old self) and identical(@groups, old @groups)

  prove every other in @bed.plants {
    other.group != plant.group
      or other.at == plant.at
      or (are_spaced(plant, other, @groups, @species)
        and are_spaced(other, plant, @groups, @species))
  } by {
    spaced_both_ways(plant, other, @groups, @species)
  }

  @bed.add(plant)
}

// Whether a plant is one that its group could have.
spec fn Garden.suits_its_group(self, plant: Plant) -> Bool {
  @groups.get(plant.group)?.species == plant.species
    and @species.get(plant.species)?.ground() == plant.ground
    and not @is_in_ground(plant.group)
}

spec fn are_spaced(
  a: Plant,
  b: Plant,
  groups: Map<Int, Group>,
  species: Map<Int, Species>,
) -> Bool {
  opaque

  group = groups.get(a.group) else return false
  spread = species.get(a.species)?.spread else return false
  not a.at.is_within(group.pitch(spread), b.at)
}

proof fn spaced_both_ways(a: Plant, b: Plant, groups: Map<Int, Group>, species: Map<Int, Species>) {
  claim if a.group == b.group
      and a.species == b.species
      and groups.get(a.group) is some(group)
      and species.get(a.species) is some(kind)
      and not a.at.is_within(group.pitch(kind.spread), b.at) {
    are_spaced(a, b, groups, species) and are_spaced(b, a, groups, species)
  }
}

// Plants stay far enough apart for as long as their group's spacing and their spread are the same.
proof fn stay_spaced(
  before: Garden,
  left: [Plant],
  groups: Map<Int, Group>,
  species: Map<Int, Species>,
) {
  require every plant in left {
    before.bed.plants.has(plant)
      and groups.get(plant.group)?.spacing == before.groups.get(plant.group)?.spacing
      and species.get(plant.species)?.spread == before.species.get(plant.species)?.spread
  }

  claim every a in left {
    every b in left {
      a.group != b.group or a == b or are_spaced(a, b, groups, species)
    }
  }
}
