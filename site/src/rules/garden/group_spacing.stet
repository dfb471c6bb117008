// Keeps a group's plants as far apart as its spacing.
part of garden

spec fn are_spaced(
  a: Plant,
  b: Plant,
  groups: Map<Int, Group>,
  species: Map<Int, Species>,
) -> Bool {
  opaque

  group = groups.get(a.group) else return false
  spread = species.get(a.species)?.spread else return false
  not a.at.is_within(group.pitch(spread), b.at)
}

proof fn spaced_both_ways(a: Plant, b: Plant, groups: Map<Int, Group>, species: Map<Int, Species>) {
  claim if a.group == b.group
      and a.species == b.species
      and groups.get(a.group) is some(group)
      and species.get(a.species) is some(kind)
      and not a.at.is_within(group.pitch(kind.spread), b.at) {
    are_spaced(a, b, groups, species) and are_spaced(b, a, groups, species)
  }
}

// Plants stay far enough apart for as long as their group's spacing and their spread are the same.
proof fn stay_spaced(
  before: Garden,
  left: [Plant],
  groups: Map<Int, Group>,
  species: Map<Int, Species>,
) {
  require every plant in left {
    before.bed.plants.has(plant)
      and groups.get(plant.group)?.spacing == before.groups.get(plant.group)?.spacing
      and species.get(plant.species)?.spread == before.species.get(plant.species)?.spread
  }

  claim every a in left {
    every b in left {
      a.group != b.group or a == b or are_spaced(a, b, groups, species)
    }
  }
}
