import ./catalog { Stock, catalog }
import ./combs { Comb }
import ./example { empty_garden, example_garden }
import ./group { Drift, Spacing }
import ./samples {
  Few, SampleGroups, bed_from, bed_with, bulb, ell_border, empty_bed, giant, group_of, on_path,
  pink, pink_behind_giant, swapped, with_in_ground,
}
import ./shapes { Shape }

// A slow count for each year, from the rule in the README.
fn crowded_by_year(garden: Garden) -> List<Int> {
  List.filled_by(10, passed => {
    plants = garden.bed.plants.map(plant => {
      age = garden.age_of(plant.group, passed + 1)
      (plant, garden.species_for(plant.species).spread_in(age))
    })

    plants.sum(
      ((a, a_spread)) => plants.count(
        ((b, b_spread)) => a.group < b.group and a.at.is_within((a_spread + b_spread) * 3 / 8, b.at)
      )
    )
  })
}

fn is_no_more_crowded(after: Garden, before: Garden) -> Bool {
  (now, was) = (crowded_by_year(after), crowded_by_year(before))
  every year in 0..10 { now[year] <= was[year] }
}

test "a hidden group is moved into view, and then left alone" {
  garden = pink_behind_giant()
  expect faults_of(garden, on_path(garden), 3) == Faults {
    missing_plants: 0,
    squeezes: [],
    bare_months: 10,
    hidden_flowers: 26,
    seen_flowers: 33,
  }

  better = improve(garden, 1, on_path(garden), 3) else panic("there's room beside the giant")
  expect faults_of(better, on_path(garden), 3) == Faults {
    missing_plants: 0,
    squeezes: [],
    bare_months: 8,
    hidden_flowers: 0,
    seen_flowers: 59,
  }

  expect better.bed.plants_of(2) == garden.bed.plants_of(2)
  expect improve(better, 1, on_path(garden), 3) is none
}

// The first giant leaves no room for three bulbs, and crowds the one beside it. The next two giants
// are too close to each other, which no other place would mend.
test "missing plants and crowded pairs are counted as faults" {
  garden = bed_with([
    group_of(1, giant, 70, 100),
    group_of(3, bulb, 70, 100),
    Group { ..group_of(2, giant, 280, 100), spacing: :close },
    group_of(1, bulb, 85, 100),
  ])
  expect squeezes_in(garden).size == 2
  faults = faults_of(garden, on_path(garden), 3)
  expect (faults.missing_plants, faults.squeezes, faults.bare_months) == (3, [2], 10)
}

test "a crowded group and one that doesn't fit are given room" {
  garden = bed_with([group_of(1, giant, 200, 100), group_of(3, bulb, each(200, 215), 100)])
  better = improve(garden, 2, on_path(garden), 3) else panic("the bed is mostly empty")
  expect better.bed.plants.size == 4 and squeezes_in(better).is_empty()
}

test "in an empty bed, a tall plant goes at the back and a low one at the front" {
  garden = empty_bed()
  expect with_new_group(garden, giant, on_path(garden)).bed.plants.all(plant => plant.at.y < 70)
  expect with_new_group(garden, bulb, on_path(garden)).bed.plants.all(plant => plant.at.y > 115)
}

test "a new group isn't hidden, and moves nothing" {
  garden = bed_with([group_of(1, giant, 200, 160)])
  planted = with_new_group(garden, pink, on_path(garden))
  expect planted.bed.plants_of(2).size == 3 and planted.bed.plants_of(1) == garden.bed.plants
  expect faults_of(planted, on_path(garden), 3).hidden_flowers == 0
}

test "a tall plant isn't put at the front just because nothing is behind it yet" {
  var garden = bed_with([group_of(1, giant, 200, 40)])
  garden.set_species(pink, Species { ..garden.species_for(pink), heights: [140; 12] })
  expect with_new_group(garden, pink, on_path(garden)).bed
    .plants_of(2)
    .all(plant => plant.at.y < 100)
}

test "a new group goes where it all fits, even if it's crowded there" {
  garden = example_garden()
  number = garden.next_group()
  for stock in [Stock.cranesbill, :phlox, :dahlia] {
    expect with_new_group(garden, stock.number(), on_path(garden)).bed.count_of(number) == 3
  }
}

// The only free ground is at the front, where a giant would hide the pinks behind it.
test "a new plant isn't left out of the bed to keep it from hiding others" {
  var garden = bed_with([group_of(7, pink, 200, 45)])
  garden.reshape(Shape.straight.filling(Bounds { left: 140, top: 0, right: 260, bottom: 200 }))
  expect with_new_group(garden, giant, on_path(garden)).bed.count_of(2) == 1
}

test "a better place doesn't give one group's plant away to another" {
  garden = bed_with([group_of(3, giant, 0, 12), group_of(3, giant, 118, 0)])
  for number in 1..=2 {
    better = improve(garden, number, on_path(garden), 3) else continue
    expect better.bed.count_of(1) >= garden.bed.count_of(1)
    expect better.bed.count_of(2) >= garden.bed.count_of(2)
  }
}

// Wherever they go, these hide a few of their own flowers, and close ones crowd each other.
test "a group that's left outside an empty bed is brought back into it" {
  var garden = empty_garden(catalog())
  aster = group_of(12, Stock.aster.number(), 2000, 200)
  garden.set_group(1, Group { ..aster, drift: :across, spacing: each(Spacing.normal, :close) })
  expect improve(garden, 1, on_path(garden), 3)?.bed.count_of(1) == 12
}

test "a better place costs no group a plant, the year no flower in view, and no year its room" (
  samples: SampleGroups,
) {
  garden = bed_from(samples)
  for number, _ in garden.groups {
    better = improve(garden, number, on_path(garden), 3) else continue
    for other, _ in garden.groups {
      expect better.bed.count_of(other) >= garden.bed.count_of(other)
    }

    expect displays_of(better, on_path(garden), 3).sum(it => it.seen)
      >= displays_of(garden, on_path(garden), 3).sum(it => it.seen)
    expect is_no_more_crowded(better, garden)
  }
}

test "any group that's left outside a roomy bed is brought back into it, with all its plants" (
  stock: Stock,
  count: Few,
  spacing: Spacing,
  drift: Drift,
) {
  var garden = empty_garden(catalog())
  garden.reshape(Shape.straight.filling(Bounds { left: -400, top: -900, right: 1100, bottom: 300 }))
  garden.set_group(1, Group { ..group_of(count, stock.number(), 4000, 0), spacing, drift })
  expect improve(garden, 1, on_path(garden), 3)?.bed.count_of(1) == count
}

test "no better place is found by moving a group that's in the ground, or by taking its place" {
  var garden = pink_behind_giant()
  garden.reshape(Shape.straight.filling(Bounds { left: 165, top: 0, right: 235, bottom: 184 }))
  (moved, ticked) = (each(1, 2), each(1, 2))
  expect improve(garden, moved, on_path(garden), 3) is not none
  expect improve(with_in_ground(garden, [ticked]), moved, on_path(garden), 3) is none
}

test "a better place for the mahonia doesn't bring its crowding forward" {
  garden = swapped(example_garden(), Stock.catmint.number(), Stock.mahonia.number())
  expect crowded_by_year(garden) == [0, 0, 0, 0, 1, 2, 2, 3, 3, 3]
  better = improve(garden, 21, on_path(garden), 3) else garden
  expect is_no_more_crowded(better, garden)
}

test "the example's masterwort has a better place, where no two groups ever crowd each other" {
  garden = example_garden()
  better =
    improve(garden, 7, on_path(garden), 3) else panic("it can change places with the lupines")
  expect faults_of(better, on_path(garden), 3).hidden_flowers
    < faults_of(garden, on_path(garden), 3).hidden_flowers
  expect crowded_by_year(better) == List.filled(10, 0)
}

test "all of a new group is planted in an empty L-shaped border" {
  (stock, garden) = each(
    (Stock.lupine, ell_border(1500, 1200, 80)),
    (Stock.lavender, ell_border(1500, 1200, 80)),
    (Stock.lupine, ell_border(2000, 1500, 100)),
    (Stock.lupine, ell_border(1200, 1000, 60)),
  )
  expect with_new_group(garden, stock.number(), on_path(garden)).bed.count_of(1) == 3
}

test "a group on the lawn beside an L-shaped border is brought into it" {
  var garden = ell_border(1500, 1200, 80)
  garden.set_group(1, Group {
    ..group_of(3, Stock.lavender.number(), 750, 600),
    drift: each(Drift.round, :across),
  })

  expect garden.bed.plants.is_empty()
  expect improve(garden, 1, on_path(garden), 3)?.bed.count_of(1) == 3
}

test "in any empty border of narrow arms, a new group is planted and a stray one is brought in" (
  comb: Comb,
) {
  var garden = comb.border()
  peony = Stock.peony.number()
  expect with_new_group(garden, peony, on_path(garden)).bed.count_of(1) == 1
  garden.set_group(1, group_of(1, peony, 3900, 3900))
  expect improve(garden, 1, on_path(garden), 3)?.bed.count_of(1) == 1
}

test "when one arm of an L is full, a new group goes in the other" {
  var garden = ell_border(1500, 1200, 80)
  is_back_full = each(true, false)
  for i in 0..(if is_back_full { 25 } else { 20 }) {
    (x, y) = if is_back_full { (40 + 59 * i, 40) } else { (40, 40 + 59 * i) }
    garden.set_group(i + 1, group_of(1, Stock.rose.number(), x, y))
  }

  lupines = with_new_group(garden, Stock.lupine.number(), on_path(garden)).bed
    .plants_of(garden.next_group())
  expect lupines.size == 3
  expect lupines.all(plant => if is_back_full { plant.at.y > 80 } else { plant.at.x > 80 })
}

test "a plant that's too wide for every arm is still left in the bed, and not on the lawn" {
  garden = ell_border(1500, 1200, 60)
  after = with_new_group(garden, Stock.choisya.number(), on_path(garden))
  expect after.bed.plants.is_empty()
  expect after.groups.get(1) is some(group) and garden.bed.outline.surrounds(group.center)
}
