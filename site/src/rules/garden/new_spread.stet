// What a species' new spread does to the bed, and when plants in the ground have no room for it.
part of garden

// The bed once a species has a new spread. Its plants that are in the ground stay where they stand,
// and the rest are dug up. Fails with the groups that couldn't stay.
fn Garden.bed_for_spread(self, number: Int, species: Species) -> Bed {
  claim fails == @would_cramp_any(number, species)
  claim if succeeds {
    result.outline == @bed.outline
      and result.plants
        == @bed.plants
          .filter(plant => plant.species != number or @is_in_ground(plant.group))
          .map(plant => plant.resized(number, species.ground()))
  }

  var bed = @bed
  spared = @in_ground.keys()
  bed.dig_up_species(number, spared)
  proof filter_same(
    @bed.plants,
    plant => plant.species != number or spared.has(plant.group),
    plant => plant.species != number or @is_in_ground(plant.group),
  )
  cramped = bed.plants.filter(plant => plant.species == number and @is_cramped(bed, plant, species))
  if not cramped.is_empty() {
    fail InGround { groups: Set.of(cramped.map(plant => plant.group)).keys() }
  }

  prove every plant in bed.plants { plant.species != number or not @would_cramp(plant, species) }
  bed.resize(number, species.ground())
  bed
}

// `left` is the bed without the species' plants that aren't in the ground.
fn Garden.is_cramped(self, left: Bed, plant: Plant, species: Species) -> Bool {
  proved require @bed.plants.has(plant)
    and @is_in_ground(plant.group)
    and left.outline == @bed.outline
  proved require left.plants
    == @bed.plants.filter(it => it.species != plant.species or @is_in_ground(it.group))
  claim result == @would_cramp(plant, species)

  group = @groups.get(plant.group) else panic("no plant outlives its group")
  not left.could_resize(plant, species.ground())
    or plant.breaks_spacing(group.pitch(species.spread), left.plants)
}

spec fn Garden.would_cramp_any(self, number: Int, species: Species) -> Bool {
  any plant in @bed.plants {
    plant.species == number and @is_in_ground(plant.group) and @would_cramp(plant, species)
  }
}

// Whether a plant in the ground couldn't stay where it is if its species were changed to this one:
// it would cross the edge, share ground with a plant that stays too, or be closer to one of its own
// group than their spacing.
spec fn Garden.would_cramp(self, plant: Plant, species: Species) -> Bool {
  group = @groups.get(plant.group) else return false
  not @bed.outline.holds(plant.at, species.ground()) or any other in @bed.plants {
    other.at != plant.at
      and if other.species != plant.species {
        plant.at.is_within(species.ground() + other.ground, other.at)
      } else {
        (@is_in_ground(other.group) and plant.at.is_within(2 * species.ground(), other.at))
          or (other.group == plant.group
            and plant.at.is_within(group.pitch(species.spread), other.at))
      }
  }
}

// The plants that a new spread leaves standing are still far enough apart.
proof fn stay_spaced_at_new_spread(
  before: Garden,
  left: [Plant],
  number: Int,
  species: Map<Int, Species>,
) {
  require every other: Int {
    other == number or species.get(other) == before.species.get(other)
  }

  require species.get(number) is some(changed)
    and not before.would_cramp_any(number, changed)
    and every plant in left {
      any former in before.bed.plants {
        plant == former.resized(number, changed.ground())
          and (former.species != number or before.is_in_ground(former.group))
      }
    }

  claim every a in left {
    every b in left {
      a.group != b.group or a == b or are_spaced(a, b, before.groups, species)
    }
  }
}
