import ../group { Drift, Spacing }
import ../outline { Bounds }
import ../samples { Few, bed_with, bulb, empty_bed, giant, group_of, pink, places }
import ../shapes { Shape }

test "a single plant goes just where it's put" (drift: Drift) {
  garden = bed_with([Group { ..group_of(1, pink, 130, 70), drift }])
  expect places(garden, 1) == [Point { x: 130, y: 70 }]
}

test "plants are set out at their spacing" {
  for (spacing, pitch) in [(Spacing.close, 26.0), (:normal, 36.0), (:wide, 48.0)] {
    found = places(bed_with([Group { ..group_of(7, pink, 200, 100), spacing }]), 1)
    expect found.size == 7
    expect pitch <= nearest_gap(found) <= pitch + 3.0
    expect found.all(at => at.distance(Point { x: 200, y: 100 }) <= pitch + 3.0)
  }
}

test "a drift is longer in its own direction" {
  across =
    Bounds.around(places(bed_with([Group { ..group_of(20, bulb, 200, 100), drift: :across }]), 1))
  deep =
    Bounds.around(places(bed_with([Group { ..group_of(20, bulb, 200, 100), drift: :deep }]), 1))
  expect across.width() > 2 * across.depth() and deep.depth() > 2 * deep.width()
}

test "a group at the edge flows into the bed" {
  expect places(bed_with([group_of(3, pink, 0, 100)]), 1).size == 3
}

// They're planted 108 cm apart, and each keeps 30 cm from the edge, so they need 168 of the 200.
test "two giants fit front to back in the middle of an empty bed" {
  expect places(bed_with([Group { ..group_of(2, giant, 200, 100), drift: :deep }]), 1).size == 2
}

// The strip is too narrow for two plants abreast. A plant may stand up to a quarter of its spacing
// from where it ideally would, so the strip has that much to spare at one end.
test "a row of plants fits in a strip that's long enough for it" (
  count: Few,
  spread: Spread,
  spacing: Spacing,
  is_across: Bool,
) {
  var garden = empty_bed()
  garden.set_species(pink, Species { ..garden.species_for(pink), spread })
  (ground, pitch) = (spread / 4, spread * spacing.percent / 100 + 2)
  (long, short) = (((count - 1) * pitch + pitch / 4) / 2 + ground + 2, ground + 2)
  (x, y) = if is_across { (long, short) } else { (short, long) }
  if not garden.reshape(Shape.straight.filling(Bounds { left: -x, top: -y, right: x, bottom: y })) {
    return
  }

  drift = if is_across { Drift.across } else { :deep }
  garden.set_group(1, Group { ..group_of(count, pink, 0, 0), spacing, drift })
  expect places(garden, 1).size == count
}

test "a group leaves its neighbors room to grow where it can" {
  garden = bed_with([group_of(1, pink, 200, 100), group_of(3, pink, 200, 100)])
  expect garden.bed.plants.size == 4
  expect nearest_gap(garden.bed.plants.map(plant => plant.at)) >= 30.0
}

test "a group with no room gets its plants when the room comes free" {
  var garden = bed_with([group_of(1, giant, 200, 100), group_of(3, bulb, 200, 100)])
  expect places(garden, 2).is_empty()
  garden.remove_group(1)
  expect places(garden, 2).size == 3
}
