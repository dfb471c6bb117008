import ./group { Drift, Spacing }
import ./outline { Bounds }
import ./samples {
  Few, Kind, Planting, Plantings, bed_with, bulb, empty_bed, giant, group_of, pink, planted,
  swapped, with_in_ground,
}
import ./shapes { Shape }
import ./species { Spread }

fn places(garden: Garden, group: Int) -> List<Point> {
  garden.bed.plants_of(group).map(plant => plant.at)
}

fn nearest_gap(points: [Point]) -> F64 {
  points.flat_map(a => points.filter(b => b != a).map(b => a.distance(b))).min() else 0.0
}

test "a single plant goes just where it's put" (drift: Drift) {
  garden = bed_with([Group { ..group_of(1, pink, 130, 70), drift }])
  expect places(garden, 1) == [Point { x: 130, y: 70 }]
}

test "plants are set out at their spacing" {
  for (spacing, pitch) in [(Spacing.close, 26.0), (:normal, 36.0), (:wide, 48.0)] {
    found = places(bed_with([Group { ..group_of(7, pink, 200, 100), spacing }]), 1)
    expect found.size == 7
    expect pitch <= nearest_gap(found) <= pitch + 3.0
    expect found.all(at => at.distance(Point { x: 200, y: 100 }) <= pitch + 3.0)
  }
}

test "a drift is longer in its own direction" {
  across =
    Bounds.around(places(bed_with([Group { ..group_of(20, bulb, 200, 100), drift: :across }]), 1))
  deep =
    Bounds.around(places(bed_with([Group { ..group_of(20, bulb, 200, 100), drift: :deep }]), 1))
  expect across.width() > 2 * across.depth() and deep.depth() > 2 * deep.width()
}

test "a group at the edge flows into the bed" {
  expect places(bed_with([group_of(3, pink, 0, 100)]), 1).size == 3
}

// They're planted 108 cm apart, and each keeps 30 cm from the edge, so they need 168 of the 200.
test "two giants fit front to back in the middle of an empty bed" {
  expect places(bed_with([Group { ..group_of(2, giant, 200, 100), drift: :deep }]), 1).size == 2
}

// The strip is too narrow for two plants abreast. A plant may stand up to a quarter of its spacing
// from where it ideally would, so the strip has that much to spare at one end.
test "a row of plants fits in a strip that's long enough for it" (
  count: Few,
  spread: Spread,
  spacing: Spacing,
  is_across: Bool,
) {
  var garden = empty_bed()
  garden.set_species(pink, Species { ..garden.species_for(pink), spread })
  (ground, pitch) = (spread / 4, spread * spacing.percent / 100 + 2)
  (long, short) = (((count - 1) * pitch + pitch / 4) / 2 + ground + 2, ground + 2)
  (x, y) = if is_across { (long, short) } else { (short, long) }
  if not garden.reshape(Shape.straight.filling(Bounds { left: -x, top: -y, right: x, bottom: y })) {
    return
  }

  drift = if is_across { Drift.across } else { :deep }
  garden.set_group(1, Group { ..group_of(count, pink, 0, 0), spacing, drift })
  expect places(garden, 1).size == count
}

test "a group leaves its neighbors room to grow where it can" {
  garden = bed_with([group_of(1, pink, 200, 100), group_of(3, pink, 200, 100)])
  expect garden.bed.plants.size == 4
  expect nearest_gap(garden.bed.plants.map(plant => plant.at)) >= 30.0
}

test "a group with no room gets its plants when the room comes free" {
  var garden = bed_with([group_of(1, giant, 200, 100), group_of(3, bulb, 200, 100)])
  expect places(garden, 2).is_empty()
  garden.remove_group(1)
  expect places(garden, 2).size == 3
}

test "a bed that grows takes the plants that didn't fit" {
  var garden = bed_with([group_of(5, pink, 600, 100)])
  expect garden.bed.plants.is_empty()
  garden.reshape(Shape.straight.filling(Bounds { left: 0, top: 0, right: 800, bottom: 200 }))
  expect garden.bed.plants.size == 5
}

test "a new spread spaces a species afresh, and a new color doesn't" {
  var garden = bed_with([group_of(1, giant, 200, 100), group_of(3, pink, 250, 100)])
  garden.remove_group(1)
  before = places(garden, 2)
  garden.set_species(pink, Species { ..garden.species_for(pink), color: :blue })
  expect places(garden, 2) == before
  garden.set_species(pink, Species { ..garden.species_for(pink), spread: 80 })
  expect places(garden, 2).size == 3 and nearest_gap(places(garden, 2)) >= 72.0
}

// The bed has ground for the giant or for the bulbs, which are the older group.
test "a plant that's made narrower doesn't lose its place to a group that's waiting for room" {
  var garden = bed_with([group_of(3, bulb, 50, 50), group_of(1, giant, 200, 100)])
  garden.set_group(1, group_of(3, bulb, 200, 100))
  garden.reshape(Shape.straight.filling(Bounds { left: 165, top: 65, right: 235, bottom: 135 }))
  expect places(garden, 1).is_empty()
  garden.set_species(giant, Species { ..garden.species_for(giant), spread: 116 })
  expect places(garden, 2) == [Point { x: 200, y: 100 }]
}

type Girth = Int where 100 <= it <= 160

// Group 1 waits for the ground under a giant, whose group has to end up just as it would without
// it.
test "plants that are spaced afresh have first call on their own ground" (
  plantings: Plantings,
  spread: Girth,
) {
  var garden = planted([Planting { count: 1, species: bulb, x: 0, y: 0 }][..] + plantings)
  under = garden.bed.plants.first_where(plant => plant.species == giant) else return
  garden.set_group(1, group_of(3, bulb, under.at.x, under.at.y))
  var alone = copy garden
  alone.remove_group(1)
  if alone.bed.plants != garden.bed.plants { return }

  species = Species { ..garden.species_for(giant), spread }
  garden.set_species(giant, copy species)
  alone.set_species(giant, species)
  expect garden.bed.plants_of(under.group) == alone.bed.plants_of(under.group)
}

test "a species is removed only if it's unused, and what was owned of it is forgotten" {
  var garden = bed_with([group_of(1, pink, 200, 100)])
  garden.set_owned(bulb, 4)
  garden.remove_species(pink)
  garden.remove_species(bulb)
  expect garden.species.keys() == [pink, giant] and garden.owned.is_empty()
}

test "the last spot can't be removed" {
  var garden = empty_bed()
  garden.remove_spot(0)
  expect garden.spots.size == 1
}

test "no group has more plants than were asked for, or has them too close" (plantings: Plantings) {
  garden = planted(plantings)
  for number, group in garden.groups {
    found = places(garden, number)
    expect found.size <= group.count
    expect found.size < 2
      or nearest_gap(found) >= F64(garden.species_for(group.species).spread * 9 / 10)
  }
}

test "a plan reads back as it was saved" (plantings: Plantings) {
  garden = planted(plantings)
  expect json.try_decode<Garden>(json.encode(garden)) == garden
}

// Each edit comes with one just inside the rule, which shows that it's refused for that reason.
test "a saved plan that the forms couldn't have made isn't read" {
  var garden = bed_with([group_of(12, bulb, 100, 100), group_of(2, giant, 280, 100)])
  garden.set_owned(pink, 4)
  garden.put_in_ground(2, 5)
  saved = json.encode(garden)
  for (original, allowed, refused) in [
    (`"count":12`, `"count":13`, `"count":11`),
    (`"count":12`, `"count":13`, `"count":2`),
    (`"spacing":"normal"`, `"spacing":"close"`, `"spacing":"wide"`),
    (`"name":"Giant"`, `"name":"Bulbs"`, `"name":"Bulb"`),
    (`"name":"Giant"`, `"name":"GIANT"`, `"name":" BULB"`),
    (`"owned":[[1,4]]`, `"owned":[[3,4]]`, `"owned":[[4,4]]`),
    (`"in_ground":[[2,5]]`, `"in_ground":[[1,5]]`, `"in_ground":[[3,5]]`),
    (`"in_ground":[[2,5]]`, `"in_ground":[[2,30]]`, `"in_ground":[[2,31]]`),
  ] {
    expect saved.contains(original)
    expect json.try_decode<Garden>(saved.replace(original, allowed)) is not none
    expect json.try_decode<Garden>(saved.replace(original, refused)) is none
  }
}

test "a saved group may be short of plants, unless it's in the ground" {
  garden = bed_with([group_of(2, giant, 280, 100)])
  for (plan, is_read) in [(garden, true), (with_in_ground(garden, [1]), false)] {
    short = json.encode(plan).replace(`"count":2,`, `"count":3,`)
    expect (json.try_decode<Garden>(short) is not none) == is_read
  }
}

// An earlier version of the page could save a bed that touches itself, or has almost no ground.
test "a saved plan is read unless its outline crosses itself" {
  saved = json.encode(empty_bed())
  corners = `{"x":400,"y":200},{"x":0,"y":200}`
  expect saved.contains(corners)
  for (changed, is_read) in [
    (`{"x":0,"y":200},{"x":300,"y":200}`, false),
    (`{"x":400,"y":-100},{"x":200,"y":0},{"x":0,"y":200}`, false),
    (`{"x":400,"y":200},{"x":200,"y":0},{"x":0,"y":200}`, true),
    (`{"x":400,"y":1},{"x":0,"y":1}`, true),
  ] {
    expect (json.try_decode<Garden>(saved.replace(corners, changed)) is not none) == is_read
  }
}

test "a species can't take another's name, and can keep its own" {
  var garden = empty_bed()
  garden.set_species(pink, Species { ..garden.species_for(pink), name: "giant" })
  expect garden == empty_bed()
  garden.set_species(pink, Species { ..garden.species_for(pink), name: "PINK" })
  expect garden.species_for(pink).name == "PINK"
}

test "a saved plan that breaks a rule isn't read" {
  saved = json.encode(bed_with([group_of(1, pink, 100, 100), group_of(1, pink, 300, 100)]))
  for (sound, broken) in [
    (`"at":{"x":300,`, `"at":{"x":105,`),
    (`"at":{"x":300,`, `"at":{"x":395,`),
    (`"group":2,`, `"group":9,`),
    (`"ground":10,`, `"ground":9,`),
    (`"spread":12,`, `"spread":0,`),
  ] {
    expect saved.contains(sound)
    expect json.try_decode<Garden>(saved.replace(sound, broken)) is none
  }
}

fn with_spread(take garden: Garden, species: Int, spread: Spread) -> Garden {
  garden.set_species(species, Species { ..garden.species_for(species), spread })
  garden
}

// Group 1 is in the ground. The spread that's given is the largest that it can take, where ground
// is a quarter of the spread and normal spacing is nine tenths.
test "a new spread leaves plants in the ground where they stand, until they'd have no room" {
  (groups, ticked, largest, named): (List<Group>, List<Int>, Spread, List<Int>) = each(
    // It's 25 cm from the edge.
    ([group_of(1, pink, 25, 100)], [1], 103, [1]),
    // It's 33 cm from a bulb, which has 3 cm of ground.
    ([group_of(1, pink, 200, 100), group_of(1, bulb, 233, 100)], [1], 123, [1]),
    // It's 50 cm from another pink in the ground.
    ([group_of(1, pink, 200, 100), group_of(1, pink, 250, 100)], [1, 2], 103, [1, 2]),
    // Its own two plants are 37 cm apart.
    ([group_of(2, pink, 200, 100)], [1], 42, [1]),
  )
  garden = with_in_ground(bed_with(groups), ticked)
  for spread in [8, largest] {
    expect with_spread(garden, pink, spread).bed.plants.map(plant => plant.at)
      == garden.bed.plants.map(plant => plant.at)
  }

  var refused = copy garden
  refused.set_species(pink, Species {
    ..garden.species_for(pink),
    spread: largest + 1,
  }) catch refusal {
    expect refusal.groups == named and refused == garden
    return
  }

  panic("a spread that's too large was taken")
}

test "a species' other groups are spaced afresh round the one that's in the ground" {
  before = with_in_ground(bed_with([group_of(1, pink, 200, 100), group_of(3, pink, 240, 100)]), [1])
  expect nearest_gap(before.bed.plants.map(plant => plant.at)) < 40.0
  after = with_spread(before, pink, 80)
  expect places(after, 1) == [Point { x: 200, y: 100 }]
  expect places(after, 2).size == 3 and nearest_gap(places(after, 2)) >= 72.0
}

test "a swap gives the new plants the old ones' places, and swapping back gives the plan back" {
  var before = bed_with([
    Group { ..group_of(3, pink, 100, 100), spacing: :wide, drift: :deep },
    group_of(2, bulb, 200, 100),
    group_of(2, pink, 300, 100),
  ])
  before.set_owned(pink, 2)
  before.set_owned(giant, 1)
  before = with_spread(before, giant, 40)
  after = swapped(before, pink, giant)
  expect after.groups.get(1)
    == Group { ..group_of(3, giant, 100, 100), spacing: :wide, drift: :deep }
  expect after.groups.get(3) == group_of(2, giant, 300, 100)
  expect after.owned == before.owned and after.species == before.species
  for number in 1..=3 {
    expect places(after, number) == places(before, number)
    expect swapped(after, giant, pink).bed.plants_of(number) == before.bed.plants_of(number)
  }
}

test "a swapped group is spaced as usual when it's next set" {
  var garden = swapped(bed_with([group_of(3, pink, 200, 100)]), pink, bulb)
  expect nearest_gap(places(garden, 1)) > 36.0
  garden.set_group(1, group_of(4, bulb, 200, 100))
  expect garden == bed_with([group_of(4, bulb, 200, 100)])
}

test "a swap leaves a group in the ground as it is" {
  before = with_in_ground(bed_with([group_of(2, pink, 100, 100), group_of(2, pink, 300, 100)]), [1])
  after = swapped(before, pink, bulb)
  expect after.bed.plants_of(1) == before.bed.plants_of(1) and after.is_in_ground(1)
  expect after.groups.values().map(group => group.species) == [pink, bulb]
}

test "a swap for the same plant, or for one that isn't there, changes nothing" {
  garden = bed_with([group_of(2, pink, 100, 100)])
  expect swapped(garden, pink, each(pink, 9)) == garden and swapped(garden, bulb, pink) == garden
}

// The spread that's given is the largest that can take every place. With a centimeter more, just
// one plant has to go elsewhere.
test "a wider plant takes each old place that has room for it" {
  (groups, largest): (List<Group>, Spread) = each(
    // It's 25 cm from the edge.
    ([group_of(1, pink, 25, 100)], 103),
    // It's 33 cm from a bulb, which has 3 cm of ground.
    ([group_of(1, pink, 200, 100), group_of(1, bulb, 233, 100)], 123),
    // It's 50 cm from another pink, which is swapped too.
    ([group_of(1, pink, 200, 100), group_of(1, pink, 250, 100)], 103),
    // Its own two plants are 37 cm apart.
    ([group_of(2, pink, 200, 100)], 42),
  )
  before = bed_with(groups)
  for (spread, moved) in [(largest, 0), (largest + 1, 1)] {
    after = swapped(with_spread(before, giant, spread), pink, giant)
    expect after.bed.plants.size == before.bed.plants.size
    expect after.bed.plants.count(plant => not places(before, plant.group).has(plant.at)) == moved
  }
}

// Two giants need 168 of the bed's 200 cm, so there's no room for a second beside one in the
// middle.
test "a swapped group gives up its old places if more of it fits that way" {
  before = bed_with([Group { ..group_of(2, pink, 200, 100), drift: :deep }])
  expect swapped(before, pink, giant)
    == bed_with([Group { ..group_of(2, giant, 200, 100), drift: :deep }])
}

test "a group that's waiting for room gets what a swap frees" {
  after =
    swapped(bed_with([group_of(1, giant, 200, 100), group_of(3, bulb, 200, 100)]), giant, pink)
  expect places(after, 1) == [Point { x: 200, y: 100 }] and places(after, 2).size == 3
}

// The wider plant has to move in from the edge, to where the bulbs would have been in its way.
test "a swapped group finds its room before one that's waiting does" {
  alone = with_spread(bed_with([group_of(1, giant, 30, 100)]), pink, 160)
  var garden = copy alone
  garden.set_group(2, group_of(3, bulb, 30, 100))
  expect places(garden, 2).is_empty()
  expect places(swapped(garden, giant, pink), 1) == places(swapped(alone, giant, pink), 1)
}

test "any swap leaves the other plants alone, and one for a plant that's no wider keeps every place" (
  plantings: Plantings,
  from: Kind,
  to: Kind,
) {
  before = with_in_ground(planted(plantings), [2])
  after = swapped(before, from, to)
  is_wider = before.species_for(to).spread > before.species_for(from).spread
  for number, group in before.groups {
    is_swapped = group.species == from and not before.is_in_ground(number)
    expect after.groups.get(number)
      == if is_swapped { Group { ..group, species: to } } else { group }
    expect (is_swapped and is_wider)
      or places(before, number).all(at => places(after, number).has(at))
  }

  expect json.try_decode<Garden>(json.encode(after)) == after
}
