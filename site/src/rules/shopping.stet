// What to buy. It's counted from the plants in the bed, which are the ones that are drawn, and not
// from the numbers that the groups asked for.
import ./garden { Garden }

pub data Need { key species: Int, planted: Int, owned: Int, to_buy: Int }

fn need_for(garden: Garden, species: Int) -> Need {
  planted = garden.bed.plants.count(plant => plant.species == species)
  owned = garden.owned.get(species) else 0
  Need { species, planted, owned, to_buy: max(0, planted - owned) }
}

spec fn drawn(garden: Garden, species: Int) -> Int {
  garden.bed.plants.count(plant => plant.species == species)
}

spec fn owned(garden: Garden, species: Int) -> Int { garden.owned.get(species) else 0 }

// The rows of the Needed, Have and Buy table.
pub fn needs_of(garden: Garden) -> List<Need> {
  claim every row in result {
    row.planted == drawn(garden, row.species)
      and row.owned == owned(garden, row.species)
      and row.to_buy == if row.owned >= row.planted { 0 } else { row.planted - row.owned }
  }

  // There's one row for each species that has a plant in the bed, and no other.
  claim every row in result { row.planted > 0 }
  claim every plant in garden.bed.plants {
    any row in result { row.species == plant.species }
  }

  claim every later in 0..result.size {
    every earlier in 0..later { result[earlier].species != result[later].species }
  }

  garden.species.keys().map(species => need_for(garden, species)).filter(need => need.planted > 0)
}

pub fn shopping_list(garden: Garden) -> List<Need> {
  // What's bought and what's owned make up just the plants that are drawn, with none left over.
  claim every line in result {
    line.to_buy > 0 and line.to_buy + owned(garden, line.species) == drawn(garden, line.species)
  }

  // No plant is forgotten, and no species is listed twice.
  claim every plant in garden.bed.plants {
    drawn(garden, plant.species) <= owned(garden, plant.species)
      or any line in result { line.species == plant.species }
  }

  claim every later in 0..result.size {
    every earlier in 0..later { result[earlier].species != result[later].species }
  }

  needs_of(garden).filter(need => need.to_buy > 0)
}
