import ./advice { CrowdedGroups, crowded_groups }
import ./group { Group }
import ./outline { Bounds }
import ./samples {
  SampleGroups, bed_from, bed_with, bulb, from_path, giant, group_of, on_path, with_in_ground,
}
import ./shapes { Shape }
import ./sight { look }
import ./species { YearsThere }

// Giants are 60, 90 and 120 cm wide in their first three years, so they're crowded within 45, 67
// and 90 cm. Close spacing puts them 78 cm apart.
test "a closely spaced group crowds itself once it's grown" {
  close = bed_with([Group { ..group_of(2, giant, 200, 100), spacing: :close }])
  expect crowded_groups(squeezes_in(close)) == [CrowdedGroups { first: 1, second: 1, from: 3 }]
  expect squeezes_in(bed_with([group_of(2, giant, 200, 100)])).is_empty()
}

// The bulb can't get clear of the giant, so it takes the nearest free ground, 33 cm away. The two
// are crowded within 27 cm in the first year, and 38 cm in the second.
test "plants crowd each other even if they're never above ground together" {
  garden = bed_with([group_of(1, giant, 200, 100), group_of(1, bulb, 215, 100)])
  expect crowded_groups(squeezes_in(garden)) == [CrowdedGroups { first: 1, second: 2, from: 2 }]
}

// Every sample species is full-grown by year 3, so year 10 stands for any later one.
test "a bed that's been there some years shows and crowds as a new one does that much later" (
  samples: SampleGroups,
  years: YearsThere,
  year: Year,
) {
  fresh = bed_from(samples)
  established = with_in_ground(fresh, fresh.groups.keys(), years: years)
  expect from_path(established, year: year) == from_path(fresh, year: min(year + years, 10))
  expect squeezes_in(established)
    == squeezes_in(fresh).map(it => Squeeze { ..it, from: max(it.from - years, 1) })
}

// The bed is too small for them to be more than 70 cm apart. At 90 and 90 cm wide they're crowded
// within 67, and at 90 and 120 within 78.
test "two groups of one species each have their own size" {
  var fresh = bed_with([group_of(1, giant, 100, 100)])
  fresh.reshape(Shape.straight.filling(Bounds { left: 70, top: 70, right: 200, bottom: 130 }))
  fresh.set_group(2, group_of(1, giant, 170, 100))
  garden = with_in_ground(fresh, [2], years: 1)
  figures = look(garden, on_path(garden), :june, 1).map(it => it.figure)
  expect figures.map(it => (Int(it.height), Int(it.radius))) == [(90, 30), (135, 45)]
  expect squeezes_in(fresh).map(it => it.from) == [3]
  expect squeezes_in(garden).map(it => it.from) == [2]
}
