// The plan's list of species, and how many of each are owned.
part of garden

// Adds or replaces a species, unless its name is taken. If its spread has changed, its groups are
// spaced afresh, apart from those in the ground. Fails if those couldn't stay as they are.
pub fn Garden.set_species(edit self, number: Int, species: Species) {
  spec is_new_spread = (old @species).get(number)?.spread != species.spread
  claim fails
    == (not (old self).is_name_taken(number, species.name)
      and is_new_spread
      and (old self).would_cramp_any(number, species))

  claim if fails or (old self).is_name_taken(number, species.name) {
    identical(self, old self)
  } else {
    @species.get(number) == species and @is_filled()
  }

  claim every other: Int {
    other == number or @species.get(other) == (old @species).get(other)
  }

  // No other species' plant moves, and its own only move if their spread has changed.
  claim every plant in old @bed.plants {
    @bed.plants.has(plant) or (plant.species == number and is_new_spread)
  }

  claim @bed.outline == old @bed.outline and identical(@in_ground, old @in_ground)
  claim identical(@groups, old @groups) and @spots == old @spots and identical(@owned, old @owned)

  if @is_name_taken(number, species.name) { return }
  standing = @groups.keys()
    .filter(group => @bed.plants.any(plant => plant.group == group and plant.species == number))
  if @species.get(number)?.spread == species.spread {
    @species[number] = species
    proof stay_spaced(old self, @bed.plants, @groups, @species)
  } else {
    @bed = @bed_for_spread(number, species)
    @species[number] = species
    proof stay_spaced_at_new_spread(old self, @bed.plants, number, @species)
  }

  // The groups that were dug up go first, or one that's waiting for room would take their ground.
  @fill_groups(standing)
  @fill_every_group()

  // Without this step, the proof needs the longer search.
  prove every plant in old @bed.plants {
    not @is_in_ground(plant.group) or @bed.plants.has(plant.resized(number, species.ground()))
  }
}

// Whether a species other than this one has the name, however it's capitalized.
fn Garden.is_name_taken(self, number: Int, name: Str) -> Bool {
  key = unicode.name_key(name)
  @species.any((other, it) => other != number and unicode.name_key(it.name) == key)
}

fn have_different_names(species: Map<Int, Species>) -> Bool {
  every a, first in species {
    every b, second in species {
      a == b or unicode.name_key(first.name) != unicode.name_key(second.name)
    }
  }
}

// Whether a group is of this species, even one that has no room for a plant.
pub fn Garden.uses_species(self, species: Int) -> Bool {
  @groups.any((_, group) => group.species == species)
}

// A species that's in use stays.
pub fn Garden.remove_species(edit self, number: Int) {
  claim @bed == old @bed and identical(@groups, old @groups) and @spots == old @spots
  claim every other: Int {
    if other == number and not @uses_species(number) {
      not @species.has(other) and not @owned.has(other)
    } else {
      @species.get(other) == (old @species).get(other)
        and @owned.get(other) == (old @owned).get(other)
    }
  }

  if @uses_species(number) { return }
  @species.retain((other, _) => other != number)
  @owned.retain((other, _) => other != number)
}

pub fn Garden.set_owned(edit self, species: Int, count: Owned) {
  claim @owned.get(species) == if @species.has(species) { some(count) } else { none }
  claim every other: Int {
    other == species or @owned.get(other) == (old @owned).get(other)
  }

  claim identical(self, Garden { ..old self, owned: @owned })

  if @species.has(species) { @owned[species] = count }
}
