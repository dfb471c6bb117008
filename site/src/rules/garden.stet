// A whole plan, and every way to change it.
import json { Json }
import unicode
import ./bed { Bed, Plant }
import ./group { Group, Sweep, are_crowded }
import ./outline { Outline, Point, holds_what_is_smaller }
import ./species { Age, Name, Species, Year, YearsThere }

pub type EyeHeight = Int where 30 <= it <= 800, "Eye height is from 30 to 800 cm."
pub type Owned = Int where 0 <= it <= 9999, "Give a whole number from 0 to 9999."

pub table Setting | label: Str | eye: EyeHeight {
  path            | "Path"     | 160
  window          | "Window"   | 170
  seat            | "Seat"     | 110
}

pub data Spot { name: Name, setting: Setting, at: Point, eye: EyeHeight }

// A change is refused for the sake of these groups, which are in the ground.
pub data InGround { groups: List<Int> }

// Species and groups are known by their numbers, and spots by their places in the list.
pub type Garden {
  pub readonly bed: Bed,
  pub readonly species: Map<Int, Species>,
  pub readonly groups: Map<Int, Group>,
  pub readonly spots: List<Spot>,
  pub readonly owned: Map<Int, Owned>,
  // The groups that are in the ground, and how long each had been there when year 1 began.
  pub readonly in_ground: Map<Int, YearsThere> = Map(),
}
  claim not @spots.is_empty()
  claim every _, group in @groups { @species.has(group.species) }
  // No plant outlives its group, and each has as much ground as its species needs.
  claim every plant in @bed.plants {
    @groups.get(plant.group)?.species == plant.species
      and @species.get(plant.species) is some(species)
      and plant.ground == species.ground()
  }
  // No group has more plants than were asked for, or has them closer than its spacing.
  // allow(slow-guard): a bed has tens of groups and hundreds of plants.
  claim every number, group in @groups {
    @bed.plants.count(plant => plant.group == number) <= group.count
  }
  // allow(slow-guard): this compares the same pairs as the bed's own claim.
  claim every a in @bed.plants {
    every b in @bed.plants {
      a.group != b.group or a == b or are_spaced(a, b, @groups, @species)
    }
  }
  // The shopping list goes by name, and a new species mustn't inherit a count of plants owned.
  claim have_different_names(@species)
  claim every number, _ in @owned { @species.has(number) }
  // A group in the ground has all its plants, so it's never given more.
  // allow(slow-guard): a bed has tens of groups and hundreds of plants.
  claim every number, _ in @in_ground {
    @groups.get(number)?.count == @bed.plants.count(plant => plant.group == number)
  }
  // A plant in the ground never moves or goes. `lift` claims to leave the bed alone.
  claim every pub method except [lift] { @keeps_what_is_in_ground(old self) }

// Whether each plant that was in the ground still is, in the same place.
pub spec fn Garden.keeps_what_is_in_ground(self, before: Garden) -> Bool {
  every plant in before.bed.plants {
    if before.is_in_ground(plant.group) {
      @is_in_ground(plant.group) and any it in @bed.plants {
        it.at == plant.at and it.group == plant.group and it.species == plant.species
      }
    }
  }
}

spec fn are_spaced(
  a: Plant,
  b: Plant,
  groups: Map<Int, Group>,
  species: Map<Int, Species>,
) -> Bool {
  opaque

  group = groups.get(a.group) else return false
  spread = species.get(a.species)?.spread else return false
  not a.at.is_within(group.pitch(spread), b.at)
}

fn have_different_names(species: Map<Int, Species>) -> Bool {
  every a, first in species {
    every b, second in species {
      a == b or unicode.name_key(first.name) != unicode.name_key(second.name)
    }
  }
}

// Reading a plan tests the claims above, and those of its bed.
pub Garden is Json

pub fn Garden.new(
  take outline: Outline,
  take species: Map<Int, Species>,
  take spot: Spot,
) -> Garden {
  require have_different_names(species)

  Garden { bed: Bed(outline), species, groups: Map(), spots: [spot], owned: Map() }
}

fn unused_number<T>(taken: Map<Int, T>) -> Int {
  claim not taken.has(result)

  var number = 1
  while taken.has(number) { number += 1 }
  number
}

pub fn Garden.next_group(self) -> Int { unused_number(@groups) }
pub fn Garden.next_species(self) -> Int { unused_number(@species) }

pub fn Garden.species_for(self, number: Int) -> read Species {
  @species.get(number) else panic("no species has this number")
}

pub fn Garden.group_name(self, number: Int) -> Text {
  group = @groups.get(number) else return "Group {number}"
  "{@species_for(group.species).name} ({number})"
}

pub fn Garden.group_names(self, numbers: [Int]) -> Text {
  numbers.sorted().map(number => @group_name(number)).join(", ")
}

pub fn Garden.is_in_ground(self, group: Int) -> Bool { @in_ground.has(group) }

// How old a group's plants are in one of the plan's years.
pub fn Garden.age_of(self, group: Int, year: Year) -> Age {
  claim if @in_ground.get(group) is some(years) { result == year + years } else { result == year }

  year + (@in_ground.get(group) else 0)
}

// Whether a plant of this group can't go at a place: its ground would cross the bed's edge or
// another plant's, or it would be closer to one of its own group than their spacing.
spec fn is_blocked(bed: Bed, number: Int, group: Group, species: Species, at: Point) -> Bool {
  not bed.outline.holds(at, species.ground()) or any other in bed.plants {
    at.is_within(species.ground() + other.ground, other.at)
      or (other.group == number and at.is_within(group.pitch(species.spread), other.at))
  }
}

// A group has all its plants, or else none of its sites has room for another.
spec fn Garden.has_filled(self, number: Int) -> Bool {
  group = @groups.get(number) else return true
  species = @species.get(group.species) else return true
  @bed.plants.count(plant => plant.group == number) >= group.count
    or every at in group.sites(species.spread) { is_blocked(@bed, number, group, species, at) }
}

pub spec fn Garden.is_filled(self) -> Bool {
  every number, _ in @groups { @has_filled(number) }
}

// A plant is at one of the places round its group's center.
spec fn Garden.is_on_a_site(self, plant: Plant) -> Bool {
  @groups.get(plant.group) is some(group)
    and @species.get(group.species) is some(species)
    and group.sites(species.spread).has(plant.at)
}

// Whether two plans have the same outline, species, spots, plants owned and groups in the ground.
pub spec fn Garden.has_setting_of(self, other: Garden) -> Bool {
  @bed.outline == other.bed.outline
    and identical(@species, other.species)
    and @spots == other.spots
    and identical(@owned, other.owned)
    and identical(@in_ground, other.in_ground)
}

// Whether two plans have the same groups, though perhaps in other places.
pub spec fn Garden.has_groups_of(self, other: Garden) -> Bool {
  every number: Int {
    match (@groups.get(number), other.groups.get(number)) {
      (some(mine), some(theirs)) => mine == Group { ..theirs, center: mine.center }
      (none, none) => true
      else => false
    }
  }
}

// Whether this plan is `before` with a new group of a species, and no plant moved.
pub spec fn Garden.adds_a_group_to(self, before: Garden, species: Int) -> Bool {
  @groups.get(before.next_group())?.species == species
    and @has_setting_of(before)
    and every number, group in before.groups { @groups.get(number) == group }
    and every plant in before.bed.plants { @bed.plants.has(plant) }
}

// Whether this plan is `before` with some plants added, each on one of its group's sites.
spec fn Garden.only_adds_to(self, before: Garden) -> Bool {
  @has_setting_of(before)
    and identical(@groups, before.groups)
    and every plant in before.bed.plants { @bed.plants.has(plant) }
    and every plant in @bed.plants { before.bed.plants.has(plant) or @is_on_a_site(plant) }
    and every group: Int { @bed.count_of(group) >= before.bed.count_of(group) }
}

// Whether `group` differs from the one that has this number in nothing but its count.
fn Garden.is_recount(self, number: Int, group: Group) -> Bool {
  @groups.get(number) is some(current) and group == Group { ..current, count: group.count }
}

// Adds or replaces a group, and spaces its plants round all the others, which stay where they are.
// A group that's in the ground is left as it is.
pub fn Garden.set_group(edit self, number: Int, group: Group) {
  claim every plant in old @bed.plants { plant.group == number or @bed.plants.has(plant) }
  claim every other: Int {
    other == number or @groups.get(other) == (old @groups).get(other)
  }

  // A new number alone costs a group no plant that it had room for, and still wants.
  claim if (old self).is_recount(number, group) {
    @bed.count_of(number) >= min((old @bed).count_of(number), group.count)
  }

  claim @has_setting_of(old self)
  claim if @species.has(group.species) and not @is_in_ground(number) {
    @groups.get(number) == group and @is_filled() and every plant in @bed.plants {
      plant.group != number
        or @is_on_a_site(plant)
        or ((old self).is_recount(number, group) and (old @bed.plants).has(plant))
    }
  } else {
    identical(self, old self)
  }

  if not @species.has(group.species) or @is_in_ground(number) { return }

  // A group's sites depend on its count, so planting it afresh may find less room than it has now.
  var kept: Bed? = none
  if @is_recount(number, group) { kept = @bed.thinned(number, group.count) }
  @bed.dig_up(number)
  @groups[number] = group
  @fill(number)
  if kept is some(bed) and bed.count_of(number) > @bed.count_of(number) {
    proof stay_spaced(old self, bed.plants, @groups, @species)
    @bed = bed
  }

  @fill_all()
}

// Plants stay far enough apart for as long as their group's spacing and their spread are the same.
proof fn stay_spaced(
  before: Garden,
  left: [Plant],
  groups: Map<Int, Group>,
  species: Map<Int, Species>,
) {
  require every plant in left {
    before.bed.plants.has(plant)
      and groups.get(plant.group)?.spacing == before.groups.get(plant.group)?.spacing
      and species.get(plant.species)?.spread == before.species.get(plant.species)?.spread
  }

  claim every a in left {
    every b in left {
      a.group != b.group or a == b or are_spaced(a, b, groups, species)
    }
  }
}

// A group that's in the ground stays.
pub fn Garden.remove_group(edit self, number: Int) {
  claim every plant in old @bed.plants { plant.group == number or @bed.plants.has(plant) }
  claim every other: Int {
    other == number or @groups.get(other) == (old @groups).get(other)
  }

  claim @has_setting_of(old self)
  claim if @is_in_ground(number) {
    identical(self, old self)
  } else {
    not @groups.has(number)
      and @is_filled()
      and every plant in @bed.plants { plant.group != number }
  }

  if @is_in_ground(number) { return }
  @bed.dig_up(number)
  @groups.retain((other, _) => other != number)
  proof stay_spaced(old self, @bed.plants, @groups, @species)
  @fill_all()
}

// The groups in the ground that have a plant whose ground isn't all inside an outline.
fn Garden.groups_cut_by(self, outline: Outline) -> List<Int> {
  claim every number: Int {
    result.has(number)
      == (@is_in_ground(number) and any plant in @bed.plants {
        plant.group == number and not outline.holds(plant.at, plant.ground)
      })
  }

  @in_ground.keys().filter(
    number => @bed.plants.any(
      plant => plant.group == number and not outline.holds(plant.at, plant.ground)
    )
  )
}

// Returns false, and changes nothing, if the outline couldn't be a real bed's. Fails if it would
// cut into the ground of plants that are in the ground.
pub fn Garden.reshape(edit self, take outline: Outline) -> ignorable Bool {
  claim fails
    == (outline.is_sound() and any plant in old @bed.plants {
      @is_in_ground(plant.group) and not outline.holds(plant.at, plant.ground)
    })

  claim if succeeds { result == outline.is_sound() }
  claim if succeeds and result {
    @bed.outline == outline and @is_filled()
  } else {
    identical(self, old self)
  }

  claim identical(self, Garden { ..old self, bed: @bed })

  // Every plant that's inside the new outline stays where it is.
  claim every plant in old @bed.plants {
    @bed.plants.has(plant) == @bed.outline.holds(plant.at, plant.ground)
  }

  if not outline.is_sound() { return false }
  groups = @groups_cut_by(outline)
  if not groups.is_empty() { fail InGround { groups } }
  @bed.reshape(outline)
  @fill_all()
  true
}

// Whether a species other than this one has the name, however it's capitalized.
fn Garden.is_name_taken(self, number: Int, name: Str) -> Bool {
  key = unicode.name_key(name)
  @species.any((other, it) => other != number and unicode.name_key(it.name) == key)
}

// Whether a plant in the ground couldn't stay where it is if its species were changed to this one:
// it would cross the edge, share ground with a plant that stays too, or be closer to one of its own
// group than their spacing.
spec fn Garden.would_cramp(self, plant: Plant, species: Species) -> Bool {
  group = @groups.get(plant.group) else return false
  not @bed.outline.holds(plant.at, species.ground()) or any other in @bed.plants {
    other.at != plant.at
      and if other.species != plant.species {
        plant.at.is_within(species.ground() + other.ground, other.at)
      } else {
        (@is_in_ground(other.group) and plant.at.is_within(2 * species.ground(), other.at))
          or (other.group == plant.group
            and plant.at.is_within(group.pitch(species.spread), other.at))
      }
  }
}

spec fn Garden.would_cramp_any(self, number: Int, species: Species) -> Bool {
  any plant in @bed.plants {
    plant.species == number and @is_in_ground(plant.group) and @would_cramp(plant, species)
  }
}

// `left` is the bed without the species' plants that aren't in the ground.
fn Garden.is_cramped(self, left: Bed, plant: Plant, species: Species) -> Bool {
  proved require @bed.plants.has(plant)
    and @is_in_ground(plant.group)
    and left.outline == @bed.outline
  proved require left.plants
    == @bed.plants.filter(it => it.species != plant.species or @is_in_ground(it.group))
  claim result == @would_cramp(plant, species)

  group = @groups.get(plant.group) else panic("no plant outlives its group")
  not left.could_resize(plant, species.ground())
    or left.plants.any(
      other => other.group == plant.group
        and other.at != plant.at
        and plant.at.is_within(group.pitch(species.spread), other.at)
    )
}

// The bed once a species has a new spread. Its plants that are in the ground stay where they stand,
// and the rest are dug up. Fails with the groups that couldn't stay.
fn Garden.bed_for_spread(self, number: Int, species: Species) -> Bed {
  claim fails == @would_cramp_any(number, species)
  claim if succeeds {
    result.outline == @bed.outline
      and result.plants
        == @bed.plants
          .filter(plant => plant.species != number or @is_in_ground(plant.group))
          .map(plant => plant.resized(number, species.ground()))
  }

  var bed = @bed
  spared = @in_ground.keys()
  bed.dig_up_species(number, spared)
  proof filter_same(
    @bed.plants,
    plant => plant.species != number or spared.has(plant.group),
    plant => plant.species != number or @is_in_ground(plant.group),
  )
  cramped = bed.plants.filter(plant => plant.species == number and @is_cramped(bed, plant, species))
  if not cramped.is_empty() {
    fail InGround { groups: Set.of(cramped.map(plant => plant.group)).keys() }
  }

  prove every plant in bed.plants { plant.species != number or not @would_cramp(plant, species) }
  bed.resize(number, species.ground())
  bed
}

// Stores a species, unless its name is taken. Nothing is planted in place of what's dug up.
fn Garden.store_species(edit self, number: Int, species: Species) -> Bool {
  spec is_taken = (old self).is_name_taken(number, species.name)
  spec is_new_spread = (old @species).get(number)?.spread != species.spread
  claim fails == (not is_taken and is_new_spread and (old self).would_cramp_any(number, species))
  claim if succeeds { result == not is_taken }
  claim if fails or is_taken { identical(self, old self) } else { @species.get(number) == species }
  claim every other: Int {
    other == number or @species.get(other) == (old @species).get(other)
  }

  claim every plant in old @bed.plants {
    @bed.plants.has(plant) or (plant.species == number and is_new_spread)
  }

  claim @keeps_what_is_in_ground(old self) and @bed.outline == old @bed.outline
  claim identical(self, Garden { ..old self, bed: @bed, species: @species })

  if @is_name_taken(number, species.name) { return false }
  if @species.get(number)?.spread == species.spread {
    @species[number] = species
    proof stay_spaced(old self, @bed.plants, @groups, @species)
  } else {
    @bed = @bed_for_spread(number, species)
    @species[number] = species
  }

  true
}

// Adds or replaces a species, unless its name is taken. If its spread has changed, its groups are
// spaced afresh, apart from those in the ground. Fails if those couldn't stay as they are.
pub fn Garden.set_species(edit self, number: Int, species: Species) {
  spec is_new_spread = (old @species).get(number)?.spread != species.spread
  claim fails
    == (not (old self).is_name_taken(number, species.name)
      and is_new_spread
      and (old self).would_cramp_any(number, species))

  claim if fails or (old self).is_name_taken(number, species.name) {
    identical(self, old self)
  } else {
    @species.get(number) == species and @is_filled()
  }

  claim every other: Int {
    other == number or @species.get(other) == (old @species).get(other)
  }

  // No other species' plant moves, and its own only move if their spread has changed.
  claim every plant in old @bed.plants {
    @bed.plants.has(plant) or (plant.species == number and is_new_spread)
  }

  claim @bed.outline == old @bed.outline and identical(@in_ground, old @in_ground)
  claim identical(@groups, old @groups) and @spots == old @spots and identical(@owned, old @owned)

  planted = @groups.keys()
    .filter(group => @bed.plants.any(plant => plant.group == group and plant.species == number))
  if not @store_species(number, species) { return }

  // The groups that were dug up go first, or one that's waiting for room would take their ground.
  for group in planted { @fill(group) }
  @fill_all()
}

// Whether a swap of this species would change the group.
pub fn Garden.is_swappable(self, number: Int, species: Int) -> Bool {
  claim result == (@groups.get(number)?.species == species and not @in_ground.has(number))

  @groups.get(number)?.species == species and not @is_in_ground(number)
}

// Whether a group has a plant just where this one of its plants stood.
pub fn Garden.has_place_of(self, former: Plant) -> Bool {
  @bed.plants.any(plant => plant.group == former.group and plant.at == former.at)
}

// Whether this species would be too wide for a plant's place, if all that's swapped with it stayed
// put: it would cross the edge, share ground, or be closer to one of its group than their spacing.
spec fn Garden.is_too_tight(self, former: Plant, species: Species) -> Bool {
  group = @groups.get(former.group) else return false
  not @bed.outline.holds(former.at, species.ground()) or any other in @bed.plants {
    other.at != former.at
      and if @is_swappable(other.group, former.species) {
        former.at.is_within(2 * species.ground(), other.at)
          or (other.group == former.group
            and former.at.is_within(group.pitch(species.spread), other.at))
      } else {
        former.at.is_within(species.ground() + other.ground, other.at)
      }
  }
}

// Makes one species' groups into groups of another, apart from those in the ground. Each new plant
// takes an old one's place, unless it's too wide to stand there.
pub fn Garden.swap_species(edit self, from: Int, to: Int) {
  claim every plant in old @bed.plants { plant.species == from or @bed.plants.has(plant) }
  claim @has_setting_of(old self)
  claim if from != to and @species.has(to) { @is_filled() } else { identical(self, old self) }
  claim every number: Int {
    if @species.has(to) and (old self).is_swappable(number, from) {
      (old @groups).get(number) is some(group)
        and @groups.get(number) == Group { ..group, species: to }
    } else {
      @groups.get(number) == (old @groups).get(number)
    }
  }

  // A group keeps all its places, unless one of them is too tight for the new plant.
  claim every former in old @bed.plants {
    @has_place_of(former)
      or (@species.get(to) is some(species) and any plant in old @bed.plants {
        plant.group == former.group and (old self).is_too_tight(plant, species)
      })
  }

  // A plant that's no wider never spoils a measurement that has been printed.
  claim if @species.get(from) is some(was)
      and @species.get(to) is some(now)
      and now.spread <= was.spread {
    every former in old @bed.plants { @has_place_of(former) }
  }

  if from == to or not @species.has(to) { return }
  prove every plant in @bed.plants {
    plant.species != from
      or @species_for(to).spread > @species_for(from).spread
      or not @is_too_tight(plant, @species_for(to))
  } by {
    no_wider_fits(self, plant, @species_for(to))
  }

  displaced = @swap_in_place(from, to)
  spec in_place = self
  @refill_all(displaced)
  prove every former in old @bed.plants {
    displaced.has(former.group) or not in_place.has_place_of(former) or @has_place_of(former)
  }

  prove every plant in old @bed.plants { not @is_in_ground(plant.group) or @bed.plants.has(plant) }
}

// Gives the groups their new species, with a plant in each old place that has room for one. Returns
// the groups that have had to give up a place.
fn Garden.swap_in_place(edit self, from: Int, to: Int) -> List<Int> {
  proved require @species.has(to)
  claim @has_setting_of(old self)
  claim every number: Int {
    if (old self).is_swappable(number, from) {
      (old @groups).get(number) is some(group)
        and @groups.get(number) == Group { ..group, species: to }
    } else {
      @groups.get(number) == (old @groups).get(number)
    }
  }

  claim every plant in old @bed.plants {
    (old self).is_swappable(plant.group, from) or @bed.plants.has(plant)
  }

  claim every former in old @bed.plants { result.has(former.group) or @has_place_of(former) }
  claim every number in result {
    (old self).is_swappable(number, from) and any plant in old @bed.plants {
      plant.group == number and (old self).is_too_tight(plant, @species_for(to))
    }
  }

  numbers = @groups.keys().filter(number => @is_swappable(number, from))
  heirs = @heirs_of(from, to)
  @hand_over(numbers, to)
  spec cleared = self
  left = @put_all(heirs)
  prove every former in old @bed.plants {
    not (old self).is_swappable(former.group, from)
      or any heir in heirs { heir.group == former.group and heir.at == former.at }
  }

  prove every heir in left {
    any plant in old @bed.plants {
      plant.group == heir.group and (old self).is_too_tight(plant, @species_for(to))
    }
  } by {
    hemmed_in_is_too_tight(old self, cleared, heirs, heir, from, to)
  }

  left.map(plant => plant.group)
}

// `cleared` is `before` with the swapped groups dug up and given their new species.
proof fn hemmed_in_is_too_tight(
  before: Garden,
  cleared: Garden,
  heirs: [Plant],
  heir: Plant,
  from: Int,
  to: Int,
) {
  require cleared.has_setting_of(before) and before.species.has(to)
  require every plant in cleared.bed.plants {
    before.bed.plants.has(plant) and not before.is_swappable(plant.group, from)
  }

  require every it in heirs {
    before.is_swappable(it.group, from) and any plant in before.bed.plants {
      it == Plant { ..plant, species: to, ground: before.species_for(to).ground() }
    }
  }

  require cleared.groups.get(heir.group)?.spacing == before.groups.get(heir.group)?.spacing
  require heirs.has(heir) and cleared.is_hemmed_in(heir, heirs)
  claim any plant in before.bed.plants {
    plant.group == heir.group and before.is_too_tight(plant, before.species_for(to))
  }
}

// A plant has room for its own species, and so for any that's no wider.
proof fn no_wider_fits(garden: Garden, plant: Plant, species: Species) {
  require garden.bed.plants.has(plant)
  claim if garden.species.get(plant.species) is some(was) and species.spread <= was.spread {
    not garden.is_too_tight(plant, species)
  }

  was = garden.species.get(plant.species) else return
  group = garden.groups.get(plant.group) else return
  if species.spread > was.spread { return }
  prove species.ground() <= plant.ground and group.pitch(species.spread) <= group.pitch(was.spread)
  holds_what_is_smaller(garden.bed.outline, plant.at, species.ground(), plant.ground)
  prove every other in garden.bed.plants {
    other.at == plant.at or not plant.at.is_within(plant.ground + other.ground, other.at)
  }

  prove every other in garden.bed.plants {
    other.at == plant.at
      or other.group != plant.group
      or not plant.at.is_within(group.pitch(was.spread), other.at)
  }
}

// A plant of the new species in the place of each one that's swapped.
fn Garden.heirs_of(self, from: Int, to: Int) -> List<Plant> {
  spec ground = @species_for(to).ground()
  claim every plant in @bed.plants {
    not @is_swappable(plant.group, from) or result.has(Plant { ..plant, species: to, ground })
  }

  claim every heir in result {
    @is_swappable(heir.group, from)
      and any plant in @bed.plants { heir == Plant { ..plant, species: to, ground } }
  }

  claim every number: Int {
    result.count(heir => heir.group == number) <= @bed.count_of(number)
  }

  claim every later in 0..result.size {
    every earlier in 0..later { result[earlier].at != result[later].at }
  }

  var heirs = List<Plant>()
  for done, plant in @bed.plants {
    invariant every heir in heirs {
      @is_swappable(heir.group, from)
        and any it in @bed.plants[..done] { heir == Plant { ..it, species: to, ground } }
    }

    invariant every number: Int {
      heirs.count(heir => heir.group == number)
        <= @bed.plants[..done].count(it => it.group == number)
    }

    prove every earlier in 0..done { @bed.plants[earlier].at != plant.at }
    if @is_swappable(plant.group, from) {
      heirs.push(Plant { ..plant, species: to, ground: @species_for(to).ground() })
    }
  }

  heirs
}

// Digs some groups up, and gives them another species.
fn Garden.hand_over(edit self, numbers: [Int], species: Int) {
  proved require @species.has(species)
    and every number in numbers { @groups.has(number) and not @is_in_ground(number) }
  claim @has_setting_of(old self)
  claim every plant in old @bed.plants { numbers.has(plant.group) or @bed.plants.has(plant) }
  claim every plant in @bed.plants {
    (old @bed.plants).has(plant) and not numbers.has(plant.group)
  }

  claim every number: Int {
    if numbers.has(number) {
      (old @groups).get(number) is some(group) and @groups.get(number) == Group { ..group, species }
    } else {
      @groups.get(number) == (old @groups).get(number)
    }
  }

  for done, number in numbers {
    invariant every plant in old @bed.plants { numbers.has(plant.group) or @bed.plants.has(plant) }
    invariant every plant in @bed.plants {
      (old @bed.plants).has(plant) and not numbers[..done].has(plant.group)
    }

    invariant every other: Int {
      if numbers[..done].has(other) {
        (old @groups).get(other) is some(it) and @groups.get(other) == Group { ..it, species }
      } else {
        @groups.get(other) == (old @groups).get(other)
      }
    }

    group = @groups.get(number) else panic("no group has this number")
    @bed.dig_up(number)
    @groups[number] = Group { ..group, species }
  }
}

// Whether a plant is one that its group could have.
spec fn Garden.suits_its_group(self, plant: Plant) -> Bool {
  @groups.get(plant.group)?.species == plant.species
    and @species.get(plant.species)?.ground() == plant.ground
    and not @is_in_ground(plant.group)
}

// Whether two plants would share ground, or be closer than their group's spacing.
spec fn Garden.would_clash(self, plant: Plant, other: Plant) -> Bool {
  group = @groups.get(plant.group) else return false
  species = @species.get(plant.species) else return false
  plant.at.is_within(plant.ground + other.ground, other.at)
    or (other.group == plant.group and plant.at.is_within(group.pitch(species.spread), other.at))
}

// Adds each plant that has room just where it is, and returns the rest.
fn Garden.put_all(edit self, plants: [Plant]) -> List<Plant> {
  proved require every plant in plants { @suits_its_group(plant) }
  proved require every number, group in @groups {
    @bed.count_of(number) + plants.count(plant => plant.group == number) <= group.count
  }

  proved require every later in 0..plants.size {
    every earlier in 0..later { plants[earlier].at != plants[later].at }
  }

  claim @has_setting_of(old self) and identical(@groups, old @groups)
  claim every plant in old @bed.plants { @bed.plants.has(plant) }
  claim every plant in plants { @bed.plants.has(plant) or result.has(plant) }
  claim every plant in result { plants.has(plant) and (old self).is_hemmed_in(plant, plants) }

  var left = List<Plant>()
  for done, plant in plants {
    invariant @has_setting_of(old self) and identical(@groups, old @groups)
    invariant every it in old @bed.plants { @bed.plants.has(it) }
    invariant every it in @bed.plants { (old @bed.plants).has(it) or plants[..done].has(it) }
    invariant every it in left { plants.has(it) and (old self).is_hemmed_in(it, plants) }
    invariant every number: Int {
      @bed.count_of(number)
        <= (old @bed).count_of(number) + plants[..done].count(it => it.group == number)
    }

    prove plants[..done].count(it => it.group == plant.group)
      < plants.count(it => it.group == plant.group)
    if not @put(plant) { left.push(plant) }
  }

  left
}

// Whether a plant would cross the edge, or clash with one that's in the bed or comes with it.
spec fn Garden.is_hemmed_in(self, plant: Plant, others: [Plant]) -> Bool {
  not @bed.outline.holds(plant.at, plant.ground)
    or any other in @bed.plants { @would_clash(plant, other) }
    or any other in others { other.at != plant.at and @would_clash(plant, other) }
}

fn Garden.put(edit self, plant: Plant) -> Bool {
  proved require @suits_its_group(plant)
  proved require @groups.get(plant.group) is some(it) and @bed.count_of(plant.group) < it.count
  claim result
    == (@bed.outline.holds(plant.at, plant.ground)
      and every other in old @bed.plants { not (old self).would_clash(plant, other) })

  claim @bed.plants == if result { old @bed.plants + [plant] } else { old @bed.plants }
  claim @has_setting_of(old self) and identical(@groups, old @groups)

  group = @groups.get(plant.group) else panic("no plant outlives its group")
  pitch = group.pitch(@species_for(plant.species).spread)
  if @bed.plants.any(it => it.group == plant.group and plant.at.is_within(pitch, it.at)) {
    return false
  }

  prove every other in @bed.plants {
    other.group != plant.group
      or (are_spaced(plant, other, @groups, @species)
        and are_spaced(other, plant, @groups, @species))
  } by {
    spaced_both_ways(plant, other, @groups, @species)
  }

  @bed.add(plant)
}

// The groups that have given up places go first, or one that's waiting would take their ground.
fn Garden.refill_all(edit self, displaced: [Int]) {
  proved require every number in displaced { not @is_in_ground(number) }
  claim @has_setting_of(old self) and identical(@groups, old @groups) and @is_filled()
  claim every plant in old @bed.plants { displaced.has(plant.group) or @bed.plants.has(plant) }

  for number in displaced {
    invariant @has_setting_of(old self) and identical(@groups, old @groups)
    invariant every plant in old @bed.plants {
      displaced.has(plant.group) or @bed.plants.has(plant)
    }

    @refill(number)
  }

  @fill_all()
}

// Adds the plants that a group lacks, round those that it has. If those are in the way, and more
// fit without them, it's spaced afresh.
fn Garden.refill(edit self, number: Int) {
  proved require not @is_in_ground(number)
  claim @has_setting_of(old self) and identical(@groups, old @groups)
  claim every plant in old @bed.plants { plant.group == number or @bed.plants.has(plant) }

  @fill(number)
  if @groups.get(number)?.count == @bed.count_of(number) { return }
  var afresh = copy self
  afresh.bed.dig_up(number)
  afresh.fill(number)
  if afresh.bed.count_of(number) > @bed.count_of(number) { self = afresh }
}

pub fn Garden.is_planted(self, species: Int) -> Bool {
  @groups.any((_, group) => group.species == species)
}

// A species that's in use stays.
pub fn Garden.remove_species(edit self, number: Int) {
  claim @bed == old @bed and identical(@groups, old @groups) and @spots == old @spots
  claim every other: Int {
    if other == number and not @is_planted(number) {
      not @species.has(other) and not @owned.has(other)
    } else {
      @species.get(other) == (old @species).get(other)
        and @owned.get(other) == (old @owned).get(other)
    }
  }

  if @is_planted(number) { return }
  @species.retain((other, _) => other != number)
  @owned.retain((other, _) => other != number)
}

pub fn Garden.set_owned(edit self, species: Int, count: Owned) {
  claim @owned.get(species) == if @species.has(species) { some(count) } else { none }
  claim every other: Int {
    other == species or @owned.get(other) == (old @owned).get(other)
  }

  claim identical(self, Garden { ..old self, owned: @owned })

  if @species.has(species) { @owned[species] = count }
}

// Says how long a group has been in the ground, unless it has no plants. One that's short of plants
// makes do with those that it has.
pub fn Garden.put_in_ground(edit self, number: Int, years: YearsThere) {
  claim if @bed.count_of(number) == 0 {
    identical(self, old self)
  } else {
    @in_ground.get(number) == years
      and (old @groups).get(number) is some(before)
      and @groups.get(number) is some(after)
      and after == Group { ..before, count: after.count }
      and after.count == @bed.count_of(number)
  }

  claim every other: Int {
    other == number
      or (@groups.get(other) == (old @groups).get(other)
        and @in_ground.get(other) == (old @in_ground).get(other))
  }

  claim identical(self, Garden { ..old self, groups: @groups, in_ground: @in_ground })

  count = @bed.count_of(number)
  if count == 0 { return }
  group = @groups.get(number) else panic("no plant outlives its group")
  @groups[number] = Group { ..group, count }
  @in_ground[number] = years
}

// Frees a group to be moved, and forgets its years.
pub fn Garden.lift(edit self, number: Int) {
  claim every other: Int {
    @in_ground.get(other) == if other == number { none } else { (old @in_ground).get(other) }
  }

  claim identical(self, Garden { ..old self, in_ground: @in_ground })

  @in_ground.retain((other, _) => other != number)
}

pub fn Garden.add_spot(edit self, take spot: Spot) { @spots.push(spot) }

pub fn Garden.set_spot(edit self, index: Size, take spot: Spot) { @spots[index] = spot }

// The last spot stays, since there has to be somewhere to look from.
pub fn Garden.remove_spot(edit self, index: Size) {
  if @spots.size > 1 { _ = @spots.remove(index) }
}

// Gives each group that's short of plants any room that has come free.
fn Garden.fill_all(edit self) {
  claim @only_adds_to(old self)
  claim @is_filled()

  numbers = @groups.keys()
  for done, number in numbers {
    invariant every earlier in numbers[..done] { @has_filled(earlier) }

    @fill(number)
  }
}

// Adds the plants that a group lacks, from its center outward. A plant in the middle can leave too
// little room on either side, so if that falls short, they're packed from whichever side fits most.
fn Garden.fill(edit self, number: Int) {
  claim @only_adds_to(old self)
  claim @has_filled(number)
  claim every other: Int {
    if (old self).has_filled(other) { @has_filled(other) }
  }

  wanted = @groups.get(number)?.count else return
  if @bed.count_of(number) >= wanted { return }

  before = copy self
  @plant(number, :outward)

  // If no site was free, the order makes no difference.
  if @bed.count_of(number) == before.bed.count_of(number) { return }
  for sweep in [Sweep.from_left, :from_right, :from_back, :from_front] {
    if @bed.count_of(number) >= wanted { return }
    var packed = before
    packed.plant(number, sweep)
    if packed.bed.count_of(number) > @bed.count_of(number) { self = packed }
  }
}

// Adds plants to a group, in one order. Places with room to grow are used up before tighter ones.
fn Garden.plant(edit self, number: Int, sweep: Sweep) {
  claim @only_adds_to(old self)
  claim @has_filled(number)
  claim every other: Int {
    if (old self).has_filled(other) { @has_filled(other) }
  }

  group = @groups.get(number) else return
  var placed = @bed.plants_of(number).map(plant => plant.at)
  species = copy @species_for(group.species)
  sites = sweep.order(group.sites(species.spread))
  neighbors = @bed.plants
    .filter(plant => plant.group != number)
    .map(plant => (plant.at, @species_for(plant.species).spread))
  for pass, may_crowd in [false, true] {
    invariant every other, it in @groups {
      @bed.plants.count(plant => plant.group == other) <= it.count
    }

    invariant placed == @bed.plants.filter(plant => plant.group == number).map(plant => plant.at)
    invariant every a in @bed.plants {
      every b in @bed.plants {
        a.group != b.group or a == b or are_spaced(a, b, @groups, @species)
      }
    }

    invariant pass < 2 or every at in sites { is_blocked(@bed, number, group, species, at) }

    for tried, at in sites {
      invariant every other, it in @groups {
        @bed.plants.count(plant => plant.group == other) <= it.count
      }

      invariant placed == @bed.plants.filter(plant => plant.group == number).map(plant => plant.at)
      invariant every a in @bed.plants {
        every b in @bed.plants {
          a.group != b.group or a == b or are_spaced(a, b, @groups, @species)
        }
      }

      invariant not may_crowd
        or every site in sites[..tried] { is_blocked(@bed, number, group, species, site) }

      if placed.size >= group.count { return }
      if placed.any(other => at.is_within(group.pitch(species.spread), other)) { continue }
      if not may_crowd
          and neighbors.any(((other, spread)) => are_crowded(at, species.spread, other, spread)) {
        continue
      }

      prove @bed.plants.count(plant => plant.group == number) < group.count
      seed = u8.wrap(number *% 37 +% placed.size)
      plant = Plant { group: number, species: group.species, at, ground: species.ground(), seed }
      prove every other in @bed.plants { other.group != number or placed.has(other.at) }
      prove every other in @bed.plants {
        other.group != number
          or (are_spaced(plant, other, @groups, @species)
            and are_spaced(other, plant, @groups, @species))
      } by {
        spaced_both_ways(plant, other, @groups, @species)
      }

      if @bed.add(plant) { placed.push(at) }
    }
  }
}

proof fn spaced_both_ways(a: Plant, b: Plant, groups: Map<Int, Group>, species: Map<Int, Species>) {
  claim if a.group == b.group
      and a.species == b.species
      and groups.get(a.group) is some(group)
      and species.get(a.species) is some(kind)
      and not a.at.is_within(group.pitch(kind.spread), b.at) {
    are_spaced(a, b, groups, species) and are_spaced(b, a, groups, species)
  }
}
