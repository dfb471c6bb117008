import ./garden { EyeHeight }
import ./samples {
  SampleGroups, bed_from, bed_with, bulb, empty_bed, from_path, giant, group_of, on_path, pink,
  pink_behind_giant,
}
import ./sight { Sighting, look }

// How many of a group's flowers another group would hide, if nothing else were in the bed.
fn hidden_by(suspect: Int, group: Int, sightings: [Sighting], eye: EyeHeight) -> Int {
  figures = sightings.map(it => it.figure)
  screens = figures.filter(it => it.plant.group == suspect)
  figures
    .filter(it => it.plant.group == group)
    .sum(it => it.blooms.count(bloom => screens.any(screen => screen.hides(it, bloom, eye))))
}

test "a month whose flowers are all hidden is bare" {
  expect bare_spells(from_path(pink_behind_giant()))
    == [[:june, :july], Month.september.through(:april)]
  expect bare_spells(from_path(empty_bed())) == [Month.january.through(:december)]
}

test "a hidden group is reported with its months and the group in its way" {
  garden = pink_behind_giant()
  [found] = hidden_groups(garden, from_path(garden)) else panic("one group is hidden")
  expect (found.showing.group, found.culprit, found.months) == (1, 2, [:june, :july])
}

test "no group is in the way of more flowers than the one that's blamed" (samples: SampleGroups) {
  garden = bed_from(samples)
  viewer = on_path(garden)
  for warning in hidden_groups(garden, from_path(garden)) {
    sightings = look(garden, viewer, warning.worst, 3)
    most = hidden_by(warning.culprit, warning.showing.group, sightings, viewer.eye)
    for suspect, _ in garden.groups {
      expect hidden_by(suspect, warning.showing.group, sightings, viewer.eye) <= most
    }
  }
}

test "a group that doesn't all fit is reported" {
  garden =
    bed_with([group_of(1, giant, 200, 100), group_of(3, bulb, 200, 100), group_of(3, pink, 50, 50)])
  expect short_groups(garden) == [ShortGroup { group: 2, fitted: 0, wanted: 3 }]
}

test "the worst month is the one with the smallest share, and the culprit hides the most then" {
  displays = [
    (Month.may, 2, [3, 3, 3][..]),
    (Month.june, 1, [3, 2, 2][..]),
    (Month.july, 9, [3][..]),
  ].map(((month, seen, behind)) => Display {
    month,
    seen,
    hidden: behind.size,
    showings: [Showing { group: 1, species: pink, seen, behind: behind.map(group => [group]) }],
  })

  found = hidden_group(1, displays) else panic("the group is hidden in two months")
  expect (found.months, found.worst, found.culprit) == ([:may, :june], :june, 2)
}

test "two groups are reported once, with the first year that any of their plants meet" {
  plants = pink_behind_giant().bed.plants
  squeezes = [
    Squeeze { a: plants[0], b: plants[1], from: 5 },
    Squeeze { a: plants[1], b: plants[0], from: 2 },
  ]
  expect crowded_groups(squeezes) == [CrowdedGroups { first: 1, second: 2, from: 2 }]
}
