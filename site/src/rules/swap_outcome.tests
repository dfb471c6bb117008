import ./example { example_garden }
import ./group { Group }
import ./outline { Bounds }
import ./shapes { Shape }
import ./samples {
  Kind, SampleGroups, bed_from, bed_with, bulb, giant, group_of, pink, swapped, with_in_ground,
}

const nothing = Tally { plants: 0, groups: [] }

fn outcome(before: Garden, from: Int, to: Int) -> Outcome {
  outcome_of(before, swapped(before, from, to), from, to)
}

fn expect_it_adds_up(before: Garden, from: Int, to: Int) {
  after = swapped(before, from, to)
  found = outcome_of(before, after, from, to)
  stood = Set.of(before.bed.plants.map(plant => (plant.group, plant.at)))
  in_new_places = after.bed.plants.count(plant => not stood.has((plant.group, plant.at)))
  expect found.moved.plants + found.gained.plants == in_new_places
  expect before.bed.plants.size - found.left_out.plants + found.gained.plants
    == after.bed.plants.size
  expect found.obstacles.is_empty() == (found.moved == nothing and found.left_out == nothing)
}

test "the groups that were swapped are told from those in the ground, and go by number" {
  var garden = bed_with([60, 140, 220, 300].map(x => group_of(1, pink, x, 100)))
  garden.remove_group(1)
  garden.set_group(1, group_of(1, pink, 60, 100))
  expect outcome(garden, pink, bulb).is_as_asked()
  found = outcome(with_in_ground(garden, [3]), pink, bulb)
  expect (found.swapped, found.in_ground) == ([1, 2, 4], [3]) and not found.is_as_asked()
}

test "a plant that has moved is reported with just what was in its way" {
  (groups, obstacle, moved): (List<Group>, Obstacle, Int) = each(
    ([group_of(1, pink, 25, 100)], :edge, 1),
    ([group_of(1, bulb, 232, 100), group_of(1, pink, 200, 100)], :neighbor, 2),
    ([group_of(1, pink, 200, 100), group_of(1, pink, 250, 100)], :neighbor, 2),
    ([Group { ..group_of(2, pink, 200, 100), drift: :across }], :spacing, 1),
  )
  found = outcome(bed_with(groups), pink, giant)
  expect found.obstacles == [obstacle] and found.moved == Tally { plants: 1, groups: [moved] }
  expect found.left_out == nothing and not found.is_as_asked()
}

// The bed is just big enough for one giant, where the middle bulb stands.
test "plants that there's no room for are left out, and aren't counted as moved" {
  var garden = bed_with([group_of(4, bulb, 200, 100)])
  garden.reshape(Shape.straight.filling(Bounds { left: 165, top: 65, right: 235, bottom: 135 }))
  found = outcome(garden, bulb, giant)
  expect found.left_out == Tally { plants: 3, groups: [1] } and found.moved == nothing
  expect found.obstacles == [:edge, :spacing] and not found.is_as_asked()
}

test "plants that a short group finds room for are counted" {
  found =
    outcome(bed_with([group_of(1, giant, 200, 100), group_of(3, bulb, 200, 100)]), giant, pink)
  expect found.gained == Tally { plants: 3, groups: [2] } and found.is_as_asked()
}

test "the figures add up, and there's a reason just when a place is given up" (
  samples: SampleGroups,
  from: Kind,
  to: Kind,
) {
  expect_it_adds_up(with_in_ground(bed_from(samples), [2]), from, to)
}

test "that's so for every swap in the example too" {
  set_time_limit(120s)
  garden = example_garden()
  for _, group in garden.groups {
    for to, _ in garden.species { expect_it_adds_up(garden, group.species, to) }
  }
}

test "a group that was spaced as usual has no inherited gap" (samples: SampleGroups) {
  garden = bed_from(samples)
  expect garden.groups.all((number, _) => inherited_gap(garden, number) is none)
}
