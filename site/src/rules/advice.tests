import ./crowding { squeezes_in }
import ./display { displays_of }
import ./garden { EyeHeight }
import ./group { Group }
import ./outline { Bounds }
import ./samples {
  Plantings, bed_with, bulb, empty_bed, giant, group_of, pink, pink_behind_giant, planted,
  with_in_ground,
}
import ./shapes { Shape }
import ./sight { Sighting, Viewer, look }
import ./species { YearsThere }

fn from_path(garden: Garden, year: Year = 3) -> List<Display> {
  displays_of(garden, Viewer(garden, garden.spots[0]), year)
}

test "a month counts only the flowers that are blooming and in view" {
  displays = from_path(pink_behind_giant())
  expect displays.map(it => it.seen) == [0, 0, 0, 0, 13, 0, 0, 20, 0, 0, 0, 0]
  expect displays.map(it => it.hidden) == [0, 0, 0, 0, 0, 13, 13, 0, 0, 0, 0, 0]
}

test "a month whose flowers are all hidden is bare" {
  expect bare_spells(from_path(pink_behind_giant()))
    == [[:june, :july], Month.september.through(:april)]
  expect bare_spells(from_path(empty_bed())) == [Month.january.through(:december)]
}

test "a hidden group is reported with its months and the group in its way" {
  garden = pink_behind_giant()
  [found] = hidden_groups(garden, from_path(garden)) else panic("one group is hidden")
  expect (found.showing.group, found.culprit, found.months) == (1, 2, [:june, :july])
}

// How many of a group's flowers another group would hide, if nothing else were in the bed.
fn hidden_by(suspect: Int, group: Int, sightings: [Sighting], eye: EyeHeight) -> Int {
  figures = sightings.map(it => it.figure)
  screens = figures.filter(it => it.plant.group == suspect)
  figures
    .filter(it => it.plant.group == group)
    .sum(it => it.blooms.count(bloom => screens.any(screen => screen.hides(it, bloom, eye))))
}

test "no group is in the way of more flowers than the one that's blamed" (plantings: Plantings) {
  garden = planted(plantings)
  viewer = Viewer(garden, garden.spots[0])
  for warning in hidden_groups(garden, from_path(garden)) {
    sightings = look(garden, viewer, warning.worst, 3)
    most = hidden_by(warning.culprit, warning.showing.group, sightings, viewer.eye)
    for suspect, _ in garden.groups {
      expect hidden_by(suspect, warning.showing.group, sightings, viewer.eye) <= most
    }
  }
}

test "a warning takes half of the flowers" {
  expect Showing { group: 1, species: 1, seen: 2, behind: [[2], [2]] }.is_mostly_hidden()
  expect not Showing { group: 1, species: 1, seen: 3, behind: [[2], [2]] }.is_mostly_hidden()
}

test "the groups' flowers add up to the month's" (plantings: Plantings, year: Year) {
  for display in from_path(planted(plantings), year: year) {
    expect display.showings.sum(it => it.seen) == display.seen
    expect display.showings.sum(it => it.behind.size) == display.hidden
  }
}

// Giants are 60, 90 and 120 cm wide in their first three years, so they're crowded within 45, 67
// and 90 cm. Close spacing puts them 78 cm apart.
test "a closely spaced group crowds itself once it's grown" {
  close = bed_with([Group { ..group_of(2, giant, 200, 100), spacing: :close }])
  expect crowded_groups(squeezes_in(close)) == [CrowdedGroups { first: 1, second: 1, from: 3 }]
  expect squeezes_in(bed_with([group_of(2, giant, 200, 100)])).is_empty()
}

// The bulb can't get clear of the giant, so it takes the nearest free ground, 33 cm away. The two
// are crowded within 27 cm in the first year, and 38 cm in the second.
test "plants crowd each other even if they're never above ground together" {
  garden = bed_with([group_of(1, giant, 200, 100), group_of(1, bulb, 215, 100)])
  expect crowded_groups(squeezes_in(garden)) == [CrowdedGroups { first: 1, second: 2, from: 2 }]
}

test "a group that doesn't all fit is reported" {
  garden =
    bed_with([group_of(1, giant, 200, 100), group_of(3, bulb, 200, 100), group_of(3, pink, 50, 50)])
  expect short_groups(garden) == [ShortGroup { group: 2, planted: 0, wanted: 3 }]
}

test "the worst month is the one with the smallest share, and the culprit hides the most then" {
  displays = [
    (Month.may, 2, [3, 3, 3][..]),
    (Month.june, 1, [3, 2, 2][..]),
    (Month.july, 9, [3][..]),
  ].map(((month, seen, behind)) => Display {
    month,
    seen,
    hidden: behind.size,
    showings: [Showing { group: 1, species: pink, seen, behind: behind.map(group => [group]) }],
  })

  found = hidden_group(1, displays) else panic("the group is hidden in two months")
  expect (found.months, found.worst, found.culprit) == ([:may, :june], :june, 2)
}

test "two groups are reported once, with the first year that any of their plants meet" {
  plants = pink_behind_giant().bed.plants
  squeezes = [
    Squeeze { a: plants[0], b: plants[1], from: 5 },
    Squeeze { a: plants[1], b: plants[0], from: 2 },
  ]
  expect crowded_groups(squeezes) == [CrowdedGroups { first: 1, second: 2, from: 2 }]
}

// Every sample species is full-grown by year 3, so year 10 stands for any later one.
test "a bed that's been there some years shows and crowds as a new one does that much later" (
  plantings: Plantings,
  years: YearsThere,
  year: Year,
) {
  fresh = planted(plantings)
  established = with_in_ground(fresh, fresh.groups.keys(), years: years)
  expect from_path(established, year: year) == from_path(fresh, year: min(year + years, 10))
  expect squeezes_in(established)
    == squeezes_in(fresh).map(it => Squeeze { ..it, from: max(it.from - years, 1) })
}

// The bed is too small for them to be more than 70 cm apart. At 90 and 90 cm wide they're crowded
// within 67, and at 90 and 120 within 78.
test "two groups of one species each have their own size" {
  var fresh = bed_with([group_of(1, giant, 100, 100)])
  fresh.reshape(Shape.straight.filling(Bounds { left: 70, top: 70, right: 200, bottom: 130 }))
  fresh.set_group(2, group_of(1, giant, 170, 100))
  garden = with_in_ground(fresh, [2], years: 1)
  figures = look(garden, Viewer(garden, garden.spots[0]), :june, 1).map(it => it.figure)
  expect figures.map(it => (Int(it.height), Int(it.radius))) == [(90, 30), (135, 45)]
  expect squeezes_in(fresh).map(it => it.from) == [3]
  expect squeezes_in(garden).map(it => it.from) == [2]
}
