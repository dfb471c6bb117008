import ./samples { SampleGroups, bed_from, from_path, pink_behind_giant }

test "a month counts only the flowers that are blooming and in view" {
  displays = from_path(pink_behind_giant())
  expect displays.map(it => it.seen) == [0, 0, 0, 0, 13, 0, 0, 20, 0, 0, 0, 0]
  expect displays.map(it => it.hidden) == [0, 0, 0, 0, 0, 13, 13, 0, 0, 0, 0, 0]
}

test "a warning takes half of the flowers" {
  expect Showing { group: 1, species: 1, seen: 2, behind: [[2], [2]] }.is_mostly_hidden()
  expect not Showing { group: 1, species: 1, seen: 3, behind: [[2], [2]] }.is_mostly_hidden()
}

test "the groups' flowers add up to the month's" (samples: SampleGroups, year: Year) {
  for display in from_path(bed_from(samples), year: year) {
    expect display.showings.sum(it => it.seen) == display.seen
    expect display.showings.sum(it => it.behind.size) == display.hidden
  }
}
