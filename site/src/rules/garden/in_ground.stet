// The groups that are already in the ground, whose plants never move or go.
part of garden

pub fn Garden.is_in_ground(self, group: Int) -> Bool { @in_ground.has(group) }

// How old a group's plants are in one of the plan's years.
pub fn Garden.age_of(self, group: Int, year: Year) -> Age {
  claim if @in_ground.get(group) is some(years) { result == year + years } else { result == year }

  year + (@in_ground.get(group) else 0)
}

// Says how long a group has been in the ground, unless it has no plants. One that's short of plants
// makes do with those that it has.
pub fn Garden.mark_in_ground(edit self, number: Int, years: YearsThere) {
  claim if @bed.count_of(number) == 0 {
    identical(self, old self)
  } else {
    @in_ground.get(number) == years
      and (old @groups).get(number) is some(before)
      and @groups.get(number) is some(after)
      and after == Group { ..before, count: after.count }
      and after.count == @bed.count_of(number)
  }

  claim every other: Int {
    other == number
      or (@groups.get(other) == (old @groups).get(other)
        and @in_ground.get(other) == (old @in_ground).get(other))
  }

  claim identical(self, Garden { ..old self, groups: @groups, in_ground: @in_ground })

  count = @bed.count_of(number)
  if count == 0 { return }
  group = @groups.get(number) else panic("no plant outlives its group")
  @groups[number] = Group { ..group, count }
  @in_ground[number] = years
}

// Frees a group to be moved, and forgets its years.
pub fn Garden.unmark_in_ground(edit self, number: Int) {
  claim every other: Int {
    @in_ground.get(other) == if other == number { none } else { (old @in_ground).get(other) }
  }

  claim identical(self, Garden { ..old self, in_ground: @in_ground })

  @in_ground.retain((other, _) => other != number)
}

// Whether each plant that was in the ground still is, in the same place.
pub spec fn Garden.keeps_what_is_in_ground(self, before: Garden) -> Bool {
  every plant in before.bed.plants {
    if before.is_in_ground(plant.group) {
      @is_in_ground(plant.group) and any it in @bed.plants {
        it.at == plant.at and it.group == plant.group and it.species == plant.species
      }
    }
  }
}
