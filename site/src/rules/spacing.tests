import ./advice { ShortGroup }
import ./samples {
  Across, Down, Few, SampleGroups, bed_from, bulb, giant, group_of, with_in_ground,
}
import ./species { YearsThere }

// A slow model: the first year in which each two groups have plants that are closer than three
// quarters of the distance at which they'd touch.
fn first_years(garden: Garden) -> Map<(Int, Int), Int> {
  var years = Map<(Int, Int), Int>()
  for year in reverse 1..=10 {
    for a in garden.bed.plants {
      for b in garden.bed.plants {
        spreads = garden.species_for(a.species)
            .spread_in(year + (garden.in_ground.get(a.group) else 0))
          + garden.species_for(b.species).spread_in(year + (garden.in_ground.get(b.group) else 0))
        if a.group < b.group and a.at.distance(b.at) < F64(spreads * 3 / 8) {
          years[(a.group, b.group)] = year
        }
      }
    }
  }

  years
}

test "spacing out does as the Spacing field would, or else gives every harm and no other" (
  earlier: SampleGroups,
  count: Few,
  x: Across,
  y: Down,
  years: YearsThere,
) {
  var garden = with_in_ground(bed_from(earlier), [1, 3], years: years)
  (number, group) = (garden.next_group(), group_of(count, giant, x, y))
  garden.set_group(number, Group { ..group, spacing: :close })

  // These bulbs wait for any ground that the giants give up.
  garden.set_group(garden.next_group(), group_of(7, bulb, x, y))
  var wanted = copy garden
  wanted.set_group(number, group)

  (before, after) = (first_years(garden), first_years(wanted))
  sooner = after.filter((pair, year) => (before.get(pair) else 11) > year)
  fit = wanted.bed.count_of(number)
  var short = List<ShortGroup>()
  if fit < garden.bed.count_of(number) {
    short.push(ShortGroup { group: number, fitted: fit, wanted: count })
  }

  spaced = spaced_out(garden, number) catch harm {
    expect not (short.is_empty() and sooner.is_empty())
    expect harm.short == short
    expect Map.of(harm.crowded, it => ((it.first, it.second), Int(it.from))) == sooner
    return
  }

  expect spaced == wanted and short.is_empty() and sooner.is_empty()
}
