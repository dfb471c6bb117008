import ../samples {
  Kind, SampleGroups, bed_from, bed_with, bulb, giant, group_of, pink, places, swapped,
  with_in_ground,
}

test "a swap gives the new plants the old ones' places, and swapping back gives the plan back" {
  var before = bed_with([
    Group { ..group_of(3, pink, 100, 100), spacing: :wide, drift: :deep },
    group_of(2, bulb, 200, 100),
    group_of(2, pink, 300, 100),
  ])
  before.set_owned(pink, 2)
  before.set_owned(giant, 1)
  before = with_spread(before, giant, 40)
  after = swapped(before, pink, giant)
  expect after.groups.get(1)
    == Group { ..group_of(3, giant, 100, 100), spacing: :wide, drift: :deep }
  expect after.groups.get(3) == group_of(2, giant, 300, 100)
  expect after.owned == before.owned and after.species == before.species
  for number in 1..=3 {
    expect places(after, number) == places(before, number)
    expect swapped(after, giant, pink).bed.plants_of(number) == before.bed.plants_of(number)
  }
}

test "a swapped group is spaced as usual when it's next set" {
  var garden = swapped(bed_with([group_of(3, pink, 200, 100)]), pink, bulb)
  expect nearest_gap(places(garden, 1)) > 36.0
  garden.set_group(1, group_of(4, bulb, 200, 100))
  expect garden == bed_with([group_of(4, bulb, 200, 100)])
}

test "a swap leaves a group in the ground as it is" {
  before = with_in_ground(bed_with([group_of(2, pink, 100, 100), group_of(2, pink, 300, 100)]), [1])
  after = swapped(before, pink, bulb)
  expect after.bed.plants_of(1) == before.bed.plants_of(1) and after.is_in_ground(1)
  expect after.groups.values().map(group => group.species) == [pink, bulb]
}

test "a swap for the same plant, or for one that isn't there, changes nothing" {
  garden = bed_with([group_of(2, pink, 100, 100)])
  expect swapped(garden, pink, each(pink, 9)) == garden and swapped(garden, bulb, pink) == garden
}

// The spread that's given is the largest that can take every place. With a centimeter more, just
// one plant has to go elsewhere.
test "a wider plant takes each old place that has room for it" {
  (groups, largest): (List<Group>, Spread) = each(
    // It's 25 cm from the edge.
    ([group_of(1, pink, 25, 100)], 103),
    // It's 33 cm from a bulb, which has 3 cm of ground.
    ([group_of(1, pink, 200, 100), group_of(1, bulb, 233, 100)], 123),
    // It's 50 cm from another pink, which is swapped too.
    ([group_of(1, pink, 200, 100), group_of(1, pink, 250, 100)], 103),
    // Its own two plants are 37 cm apart.
    ([group_of(2, pink, 200, 100)], 42),
  )
  before = bed_with(groups)
  for (spread, moved) in [(largest, 0), (largest + 1, 1)] {
    after = swapped(with_spread(before, giant, spread), pink, giant)
    expect after.bed.plants.size == before.bed.plants.size
    expect after.bed.plants.count(plant => not places(before, plant.group).has(plant.at)) == moved
  }
}

// Two giants need 168 of the bed's 200 cm, so there's no room for a second beside one in the
// middle.
test "a swapped group gives up its old places if more of it fits that way" {
  before = bed_with([Group { ..group_of(2, pink, 200, 100), drift: :deep }])
  expect swapped(before, pink, giant)
    == bed_with([Group { ..group_of(2, giant, 200, 100), drift: :deep }])
}

test "a group that's waiting for room gets what a swap frees" {
  after =
    swapped(bed_with([group_of(1, giant, 200, 100), group_of(3, bulb, 200, 100)]), giant, pink)
  expect places(after, 1) == [Point { x: 200, y: 100 }] and places(after, 2).size == 3
}

// The wider plant has to move in from the edge, to where the bulbs would have been in its way.
test "a swapped group finds its room before one that's waiting does" {
  alone = with_spread(bed_with([group_of(1, giant, 30, 100)]), pink, 160)
  var garden = copy alone
  garden.set_group(2, group_of(3, bulb, 30, 100))
  expect places(garden, 2).is_empty()
  expect places(swapped(garden, giant, pink), 1) == places(swapped(alone, giant, pink), 1)
}

test "any swap leaves the other plants alone, and one for a plant that's no wider keeps every place" (
  samples: SampleGroups,
  from: Kind,
  to: Kind,
) {
  before = with_in_ground(bed_from(samples), [2])
  after = swapped(before, from, to)
  is_wider = before.species_for(to).spread > before.species_for(from).spread
  for number, group in before.groups {
    is_swapped = group.species == from and not before.is_in_ground(number)
    expect after.groups.get(number)
      == if is_swapped { Group { ..group, species: to } } else { group }
    expect (is_swapped and is_wider)
      or places(before, number).all(at => places(after, number).has(at))
  }

  expect json.try_decode<Garden>(json.encode(after)) == after
}
