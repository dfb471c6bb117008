// What to buy. It's counted from the plants in the bed, which are the ones that are drawn, and not
// from the numbers that the groups asked for.
import fields { Fields }
import ./garden { Garden }

// `needed` counts the species' plants that are drawn in the bed. `owned` counts all that the
// gardener has, planted or not, so it may include those in the ground.
pub data Need {
  key species: Int,
  name: Text,
  latin: Text,
  needed: Int,
  in_ground: Int,
  owned: Int,
  to_buy: Int,
}

pub Need is Fields

fn need_for(garden: Garden, species: Int) -> Need {
  needed = garden.bed.plants.count(plant => plant.species == species)
  in_ground =
    garden.bed.plants.count(plant => plant.species == species and garden.is_in_ground(plant.group))
  owned = garden.owned.get(species) else 0
  to_buy = max(0, needed - max(in_ground, owned))
  (name, latin) = (garden.species_for(species).name, garden.species_for(species).latin)
  Need { species, name, latin, needed, in_ground, owned, to_buy }
}

spec fn drawn(garden: Garden, species: Int) -> Int {
  garden.bed.plants.count(plant => plant.species == species)
}

spec fn owned(garden: Garden, species: Int) -> Int { garden.owned.get(species) else 0 }

spec fn dug_in(garden: Garden, species: Int) -> Int {
  garden.bed.plants.count(plant => plant.species == species and garden.in_ground.has(plant.group))
}

// The plants that needn't be bought. One that's both owned and in the ground counts once.
spec fn at_hand(garden: Garden, species: Int) -> Int {
  if dug_in(garden, species) > owned(garden, species) {
    dug_in(garden, species)
  } else {
    owned(garden, species)
  }
}

// The rows of the Needed, In the ground, Have and Buy table.
pub fn needs_of(garden: Garden) -> List<Need> {
  claim every row in result {
    row.needed == drawn(garden, row.species)
      and row.in_ground == dug_in(garden, row.species)
      and row.owned == owned(garden, row.species)
      and row.to_buy
        == if at_hand(garden, row.species) >= row.needed {
          0
        } else {
          row.needed - at_hand(garden, row.species)
        }
  }

  // There's one row for each species that has a plant in the bed, and no other.
  claim every row in result { row.needed > 0 }
  claim every plant in garden.bed.plants {
    any row in result { row.species == plant.species }
  }

  claim every later in 0..result.size {
    every earlier in 0..later { result[earlier].species != result[later].species }
  }

  prove every plant in garden.bed.plants {
    garden.species.keys().has(plant.species) and need_for(garden, plant.species).needed > 0
  }

  garden.species.keys().map(species => need_for(garden, species)).filter(need => need.needed > 0)
}

pub fn shopping_list(garden: Garden) -> List<Need> {
  // What's bought and what's at hand make up just the plants that are drawn, with none left over.
  claim every line in result {
    line.to_buy > 0 and line.to_buy + at_hand(garden, line.species) == drawn(garden, line.species)
  }

  // Nothing is bought for a place that already has its plant.
  claim every line in result {
    line.to_buy <= garden.bed.plants.count(
      plant => plant.species == line.species and not garden.in_ground.has(plant.group)
    )
  }

  // No plant is forgotten, and no species is listed twice.
  claim every plant in garden.bed.plants {
    drawn(garden, plant.species) <= at_hand(garden, plant.species)
      or any line in result { line.species == plant.species }
  }

  claim every later in 0..result.size {
    every earlier in 0..later { result[earlier].species != result[later].species }
  }

  needs_of(garden).filter(need => need.to_buy > 0)
}
