// Adding, changing and removing a group.
part of garden

// Adds or replaces a group, and spaces its plants round all the others, which stay where they are.
// A group that's in the ground is left as it is.
pub fn Garden.set_group(edit self, number: Int, group: Group) {
  claim every plant in old @bed.plants { plant.group == number or @bed.plants.has(plant) }
  claim every other: Int {
    other == number or @groups.get(other) == (old @groups).get(other)
  }

  // A new number alone costs a group no plant that it had room for, and still wants.
  claim if (old self).is_recount(number, group) {
    @bed.count_of(number) >= min((old @bed).count_of(number), group.count)
  }

  claim @is_same_but_for_groups(old self)
  claim if @species.has(group.species) and not @is_in_ground(number) {
    @groups.get(number) == group and @is_filled() and every plant in @bed.plants {
      plant.group != number
        or @is_on_a_site(plant)
        or ((old self).is_recount(number, group) and (old @bed.plants).has(plant))
    }
  } else {
    identical(self, old self)
  }

  if not @species.has(group.species) or @is_in_ground(number) { return }

  // A group's sites depend on its count, so planting it afresh may find less room than it has now.
  var kept: Bed? = none
  if @is_recount(number, group) { kept = @bed.thinned(number, group.count) }
  @bed.dig_up(number)
  @groups[number] = group
  @fill_group(number)
  if kept is some(bed) and bed.count_of(number) > @bed.count_of(number) {
    proof stay_spaced(old self, bed.plants, @groups, @species)
    @bed = bed
  }

  @fill_every_group()
}

// Whether `group` differs from the one that has this number in nothing but its count.
fn Garden.is_recount(self, number: Int, group: Group) -> Bool {
  @groups.get(number) is some(current) and group == Group { ..current, count: group.count }
}

// A group that's in the ground stays.
pub fn Garden.remove_group(edit self, number: Int) {
  claim every plant in old @bed.plants { plant.group == number or @bed.plants.has(plant) }
  claim every other: Int {
    other == number or @groups.get(other) == (old @groups).get(other)
  }

  claim @is_same_but_for_groups(old self)
  claim if @is_in_ground(number) {
    identical(self, old self)
  } else {
    not @groups.has(number)
      and @is_filled()
      and every plant in @bed.plants { plant.group != number }
  }

  if @is_in_ground(number) { return }
  @bed.dig_up(number)
  @groups.retain((other, _) => other != number)
  proof stay_spaced(old self, @bed.plants, @groups, @species)
  @fill_every_group()
}

// Whether two plans have the same groups, though perhaps in other places.
pub spec fn Garden.has_groups_of(self, other: Garden) -> Bool {
  every number: Int {
    match (@groups.get(number), other.groups.get(number)) {
      (some(mine), some(theirs)) => mine == Group { ..theirs, center: mine.center }
      (none, none) => true
      else => false
    }
  }
}

// Whether this plan is `before` with a new group of a species, and no plant moved.
pub spec fn Garden.adds_a_group_to(self, before: Garden, species: Int) -> Bool {
  @groups.get(before.next_group())?.species == species
    and @is_same_but_for_groups(before)
    and every number, group in before.groups { @groups.get(number) == group }
    and every plant in before.bed.plants { @bed.plants.has(plant) }
}
