import ../outline { Bounds }
import ../samples {
  SampleGroup, SampleGroups, bed_from, bed_with, bulb, empty_bed, giant, group_of, pink, places,
}
import ../shapes { Shape }

test "a species can't take another's name, and can keep its own" {
  var garden = empty_bed()
  garden.set_species(pink, Species { ..garden.species_for(pink), name: "giant" })
  expect garden == empty_bed()
  garden.set_species(pink, Species { ..garden.species_for(pink), name: "PINK" })
  expect garden.species_for(pink).name == "PINK"
}

test "a species is removed only if it's unused, and what was owned of it is forgotten" {
  var garden = bed_with([group_of(1, pink, 200, 100)])
  garden.set_owned(bulb, 4)
  garden.remove_species(pink)
  garden.remove_species(bulb)
  expect garden.species.keys() == [pink, giant] and garden.owned.is_empty()
}

test "a new spread spaces a species afresh, and a new color doesn't" {
  var garden = bed_with([group_of(1, giant, 200, 100), group_of(3, pink, 250, 100)])
  garden.remove_group(1)
  before = places(garden, 2)
  garden.set_species(pink, Species { ..garden.species_for(pink), color: :blue })
  expect places(garden, 2) == before
  garden.set_species(pink, Species { ..garden.species_for(pink), spread: 80 })
  expect places(garden, 2).size == 3 and nearest_gap(places(garden, 2)) >= 72.0
}

// The bed has ground for the giant or for the bulbs, which are the older group.
test "a plant that's made narrower doesn't lose its place to a group that's waiting for room" {
  var garden = bed_with([group_of(3, bulb, 50, 50), group_of(1, giant, 200, 100)])
  garden.set_group(1, group_of(3, bulb, 200, 100))
  garden.reshape(Shape.straight.filling(Bounds { left: 165, top: 65, right: 235, bottom: 135 }))

  expect places(garden, 1).is_empty()
  garden.set_species(giant, Species { ..garden.species_for(giant), spread: 116 })
  expect places(garden, 2) == [Point { x: 200, y: 100 }]
}

type Girth = Int where 100 <= it <= 160

// Group 1 waits for the ground under a giant, whose group has to end up just as it would without
// it.
test "plants that are spaced afresh have first call on their own ground" (
  samples: SampleGroups,
  spread: Girth,
) {
  var garden = bed_from([SampleGroup { count: 1, species: bulb, x: 0, y: 0 }][..] + samples)
  under = garden.bed.plants.first_where(plant => plant.species == giant) else return
  garden.set_group(1, group_of(3, bulb, under.at.x, under.at.y))
  var alone = copy garden
  alone.remove_group(1)
  if alone.bed.plants != garden.bed.plants { return }

  species = Species { ..garden.species_for(giant), spread }
  garden.set_species(giant, copy species)
  alone.set_species(giant, species)
  expect garden.bed.plants_of(under.group) == alone.bed.plants_of(under.group)
}
