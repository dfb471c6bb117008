// A whole plan, and every way to change it.
import json { Json }
import ./bed { Bed, Plant }
import ./group { Group, are_crowded }
import ./outline { Outline, Point }
import ./species { Name, Species }

pub type EyeHeight = Int where 30 <= it <= 800, "Eye height is from 30 to 800 cm."
pub type Owned = Int where 0 <= it <= 9999, "Give a whole number from 0 to 9999."

pub table Setting | label: Str | eye: EyeHeight {
  path            | "Path"     | 160
  window          | "Window"   | 170
  seat            | "Seat"     | 110
}

pub data Spot { name: Name, setting: Setting, at: Point, eye: EyeHeight }

// Species and groups are known by their numbers, and spots by their places in the list.
pub type Garden {
  pub readonly bed: Bed,
  pub readonly species: Map<Int, Species>,
  pub readonly groups: Map<Int, Group>,
  pub readonly spots: List<Spot>,
  pub readonly owned: Map<Int, Owned>,
}
  claim not @spots.is_empty()
  claim every _, group in @groups { @species.has(group.species) }
  // No plant outlives its group, and each has as much ground as its species needs.
  claim every plant in @bed.plants {
    @groups.get(plant.group)?.species == plant.species
      and @species.get(plant.species) is some(species)
      and plant.ground == species.ground()
  }

// Reading a plan tests the claims above, and those of its bed.
pub Garden is Json

pub fn Garden.new(
  take outline: Outline,
  take species: Map<Int, Species>,
  take spot: Spot,
) -> Garden {
  Garden { bed: Bed(outline), species, groups: Map(), spots: [spot], owned: Map() }
}

fn unused_number<T>(taken: Map<Int, T>) -> Int {
  var number = 1
  while taken.has(number) { number += 1 }
  number
}

pub fn Garden.next_group(self) -> Int { unused_number(@groups) }
pub fn Garden.next_species(self) -> Int { unused_number(@species) }

pub fn Garden.species_for(self, number: Int) -> read Species {
  @species.get(number) else panic("no species has this number")
}

pub fn Garden.group_name(self, number: Int) -> Text {
  group = @groups.get(number) else return "Group {number}"
  "{@species_for(group.species).name} ({number})"
}

// Adds or replaces a group, and spaces its plants round all the others, which stay where they are.
pub fn Garden.set_group(edit self, number: Int, group: Group) {
  claim every plant in old @bed.plants { plant.group == number or @bed.plants.has(plant) }

  if not @species.has(group.species) { return }
  @bed.dig_up(number)
  @groups[number] = group
  @fill(number)
  @fill_all()
}

pub fn Garden.remove_group(edit self, number: Int) {
  claim every plant in old @bed.plants { plant.group == number or @bed.plants.has(plant) }
  claim every plant in @bed.plants { plant.group != number }

  @bed.dig_up(number)
  @groups.retain((other, _) => other != number)
  @fill_all()
}

pub fn Garden.reshape(edit self, take outline: Outline) {
  @bed.reshape(outline)
  @fill_all()
}

// Adds or replaces a species. Its groups are spaced afresh if its spread has changed.
pub fn Garden.set_species(edit self, number: Int, take species: Species) {
  if @species.get(number)?.spread != species.spread { @bed.dig_up_species(number) }
  @species[number] = species
  @fill_all()
}

pub fn Garden.is_planted(self, species: Int) -> Bool {
  @groups.any((_, group) => group.species == species)
}

// A species that's in use stays.
pub fn Garden.remove_species(edit self, number: Int) {
  if @is_planted(number) { return }
  @species.retain((other, _) => other != number)
  @owned.retain((other, _) => other != number)
}

pub fn Garden.set_owned(edit self, species: Int, count: Owned) { @owned[species] = count }

pub fn Garden.add_spot(edit self, take spot: Spot) { @spots.push(spot) }

pub fn Garden.set_spot(edit self, index: Size, take spot: Spot) { @spots[index] = spot }

// The last spot stays, since there has to be somewhere to look from.
pub fn Garden.remove_spot(edit self, index: Size) {
  if @spots.size > 1 { _ = @spots.remove(index) }
}

// Gives each group that's short of plants any room that has come free.
fn Garden.fill_all(edit self) {
  claim every plant in old @bed.plants { @bed.plants.has(plant) }
  claim identical(@groups, old @groups)

  for number in @groups.keys() { @fill(number) }
}

// Adds the plants that a group lacks. Places with room to grow are used up before tighter ones.
fn Garden.fill(edit self, number: Int) {
  claim every plant in old @bed.plants { @bed.plants.has(plant) }
  claim identical(@groups, old @groups)

  group = @groups.get(number) else return
  var placed = @bed.plants_of(number).map(plant => plant.at)
  if placed.size >= group.count { return }

  species = copy @species_for(group.species)
  sites = group.sites(species.spread)
  neighbors = @bed.plants
    .filter(plant => plant.group != number)
    .map(plant => (plant.at, @species_for(plant.species).spread))
  for may_crowd in [false, true] {
    for at in sites {
      if placed.size >= group.count { return }
      if placed.any(other => at.is_within(group.pitch(species.spread), other)) { continue }
      if not may_crowd
          and neighbors.any(((other, spread)) => are_crowded(at, species.spread, other, spread)) {
        continue
      }

      seed = u8.wrap(number *% 37 +% placed.size)
      if @bed.add(Plant {
        group: number,
        species: group.species,
        at,
        ground: species.ground(),
        seed,
      }) {
        placed.push(at)
      }
    }
  }
}
