import ../samples { bed_with, bulb, group_of, pink, places, with_in_ground }

// Group 1 is in the ground. The spread that's given is the largest that it can take, where ground
// is a quarter of the spread and normal spacing is nine tenths.
test "a new spread leaves plants in the ground where they stand, until they'd have no room" {
  (groups, ticked, largest, named): (List<Group>, List<Int>, Spread, List<Int>) = each(
    // It's 25 cm from the edge.
    ([group_of(1, pink, 25, 100)], [1], 103, [1]),
    // It's 33 cm from a bulb, which has 3 cm of ground.
    ([group_of(1, pink, 200, 100), group_of(1, bulb, 233, 100)], [1], 123, [1]),
    // It's 50 cm from another pink in the ground.
    ([group_of(1, pink, 200, 100), group_of(1, pink, 250, 100)], [1, 2], 103, [1, 2]),
    // Its own two plants are 37 cm apart.
    ([group_of(2, pink, 200, 100)], [1], 42, [1]),
  )
  garden = with_in_ground(bed_with(groups), ticked)
  for spread in [8, largest] {
    expect with_spread(garden, pink, spread).bed.plants.map(plant => plant.at)
      == garden.bed.plants.map(plant => plant.at)
  }

  var refused = copy garden
  refused.set_species(pink, Species {
    ..garden.species_for(pink),
    spread: largest + 1,
  }) catch refusal {
    expect refusal.groups == named and refused == garden
    return
  }

  panic("a spread that's too large was taken")
}

test "a species' other groups are spaced afresh round the one that's in the ground" {
  before = with_in_ground(bed_with([group_of(1, pink, 200, 100), group_of(3, pink, 240, 100)]), [1])
  expect nearest_gap(before.bed.plants.map(plant => plant.at)) < 40.0
  after = with_spread(before, pink, 80)
  expect places(after, 1) == [Point { x: 200, y: 100 }]
  expect places(after, 2).size == 3 and nearest_gap(places(after, 2)) >= 72.0
}
