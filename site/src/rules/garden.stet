// A whole plan, and the rules that it always keeps. Only this module can write a plan's fields, and
// each way of changing one has a part of its own, in garden/.
//
// - groups: add, change or remove a group.
// - reshaping: give the bed a new outline.
// - species_list: add, change or remove a species, and say how many are owned.
// - swap: make one species' groups into groups of another.
// - in_ground: say that a group is in the ground, or that it isn't.
// - spots: add, change or remove a viewing spot.
//
// The other parts serve those.
//
// - filling: finds places for the plants that a group lacks.
// - group_spacing: keeps a group's plants as far apart as its spacing.
// - new_spread: fits the bed to a species' new spread.
// - heirs: gives a swap's new plants the old ones' places.
import json { Json }
import unicode
import ./bed { Bed, Plant }
import ./group { Group, Sweep, are_crowded }
import ./outline { Outline, Point, holds_what_is_smaller }
import ./species { Age, Name, Species, Spread, Year, YearsThere }

part garden/groups, garden/reshaping, garden/species_list, garden/swap, garden/in_ground
part garden/spots, garden/filling, garden/group_spacing, garden/new_spread, garden/heirs

pub type EyeHeight = Int where 30 <= it <= 800, "Eye height is from 30 to 800 cm."
pub type Owned = Int where 0 <= it <= 9999, "Give a whole number from 0 to 9999."

pub table Setting | label: Str | eye: EyeHeight {
  path            | "Path"     | 160
  window          | "Window"   | 170
  seat            | "Seat"     | 110
}

pub data Spot { name: Name, setting: Setting, at: Point, eye: EyeHeight }

// A change is refused for the sake of these groups, which are in the ground.
pub data InGround { groups: List<Int> }

// Species and groups are known by their numbers, and spots by their places in the list.
pub type Garden {
  pub readonly bed: Bed,
  pub readonly species: Map<Int, Species>,
  pub readonly groups: Map<Int, Group>,
  pub readonly spots: List<Spot>,
  pub readonly owned: Map<Int, Owned>,
  // The groups that are in the ground, and how long each had been there when year 1 began.
  pub readonly in_ground: Map<Int, YearsThere> = Map(),
}
  claim not @spots.is_empty()
  claim every _, group in @groups { @species.has(group.species) }
  // No plant outlives its group, and each has as much ground as its species needs.
  claim every plant in @bed.plants {
    @groups.get(plant.group)?.species == plant.species
      and @species.get(plant.species) is some(species)
      and plant.ground == species.ground()
  }
  // No group has more plants than were asked for, or has them closer than its spacing.
  // allow(slow-guard): a bed has tens of groups and hundreds of plants.
  claim every number, group in @groups {
    @bed.plants.count(plant => plant.group == number) <= group.count
  }
  // allow(slow-guard): this compares the same pairs as the bed's own claim.
  claim every a in @bed.plants {
    every b in @bed.plants {
      a.group != b.group or a == b or are_spaced(a, b, @groups, @species)
    }
  }
  // The shopping list goes by name, and a new species mustn't inherit a count of plants owned.
  claim have_different_names(@species)
  claim every number, _ in @owned { @species.has(number) }
  // A group in the ground has all its plants, so it's never given more.
  // allow(slow-guard): a bed has tens of groups and hundreds of plants.
  claim every number, _ in @in_ground {
    @groups.get(number)?.count == @bed.plants.count(plant => plant.group == number)
  }
  // A plant in the ground never moves or goes. Unmarking it claims to leave the bed alone.
  claim every pub method except [unmark_in_ground] { @keeps_what_is_in_ground(old self) }

// Reading a plan tests the claims above, and those of its bed.
pub Garden is Json

pub fn Garden.new(
  take outline: Outline,
  take species: Map<Int, Species>,
  take spot: Spot,
) -> Garden {
  require have_different_names(species)

  Garden { bed: Bed(outline), species, groups: Map(), spots: [spot], owned: Map() }
}

fn unused_number<T>(taken: Map<Int, T>) -> Int {
  claim not taken.has(result)

  var number = 1
  while taken.has(number) { number += 1 }
  number
}

pub fn Garden.next_group(self) -> Int { unused_number(@groups) }
pub fn Garden.next_species(self) -> Int { unused_number(@species) }

pub fn Garden.species_for(self, number: Int) -> read Species {
  @species.get(number) else panic("no species has this number")
}

pub fn Garden.group_name(self, number: Int) -> Text {
  group = @groups.get(number) else return "Group {number}"
  "{@species_for(group.species).name} ({number})"
}

pub fn Garden.group_names(self, numbers: [Int]) -> Text {
  numbers.sorted().map(number => @group_name(number)).join(", ")
}

// Whether two plans differ in nothing but their groups and those groups' plants. The same groups
// are in the ground in both.
pub spec fn Garden.is_same_but_for_groups(self, other: Garden) -> Bool {
  @bed.outline == other.bed.outline
    and identical(@species, other.species)
    and @spots == other.spots
    and identical(@owned, other.owned)
    and identical(@in_ground, other.in_ground)
}
