import ./samples {
  SampleGroups, bed_from, bed_with, bulb, empty_bed, giant, group_of, pink, places, with_in_ground,
}

fn nearest_gap(points: [Point]) -> F64 {
  points.flat_map(a => points.filter(b => b != a).map(b => a.distance(b))).min() else 0.0
}

fn with_spread(take garden: Garden, species: Int, spread: Spread) -> Garden {
  garden.set_species(species, Species { ..garden.species_for(species), spread })
  garden
}

test "no group has more plants than were asked for, or has them too close" (samples: SampleGroups) {
  garden = bed_from(samples)
  for number, group in garden.groups {
    found = places(garden, number)
    expect found.size <= group.count
    expect found.size < 2
      or nearest_gap(found) >= F64(garden.species_for(group.species).spread * 9 / 10)
  }
}

test "a plan reads back as it was saved" (samples: SampleGroups) {
  garden = bed_from(samples)
  expect json.try_decode<Garden>(json.encode(garden)) == garden
}

// Each edit comes with one just inside the rule, which shows that it's refused for that reason.
test "a saved plan that the forms couldn't have made isn't read" {
  var garden = bed_with([group_of(12, bulb, 100, 100), group_of(2, giant, 280, 100)])
  garden.set_owned(pink, 4)
  garden.mark_in_ground(2, 5)
  saved = json.encode(garden)
  for (original, allowed, refused) in [
    (`"count":12`, `"count":13`, `"count":11`),
    (`"count":12`, `"count":13`, `"count":2`),
    (`"spacing":"normal"`, `"spacing":"close"`, `"spacing":"wide"`),
    (`"name":"Giant"`, `"name":"Bulbs"`, `"name":"Bulb"`),
    (`"name":"Giant"`, `"name":"GIANT"`, `"name":" BULB"`),
    (`"owned":[[1,4]]`, `"owned":[[3,4]]`, `"owned":[[4,4]]`),
    (`"in_ground":[[2,5]]`, `"in_ground":[[1,5]]`, `"in_ground":[[3,5]]`),
    (`"in_ground":[[2,5]]`, `"in_ground":[[2,30]]`, `"in_ground":[[2,31]]`),
  ] {
    expect saved.contains(original)
    expect json.try_decode<Garden>(saved.replace(original, allowed)) is not none
    expect json.try_decode<Garden>(saved.replace(original, refused)) is none
  }
}

test "a saved group may be short of plants, unless it's in the ground" {
  garden = bed_with([group_of(2, giant, 280, 100)])
  for (plan, is_read) in [(garden, true), (with_in_ground(garden, [1]), false)] {
    short = json.encode(plan).replace(`"count":2,`, `"count":3,`)
    expect (json.try_decode<Garden>(short) is not none) == is_read
  }
}

// An earlier version of the page could save a bed that touches itself, or has almost no ground.
test "a saved plan is read unless its outline crosses itself" {
  saved = json.encode(empty_bed())
  corners = `{"x":400,"y":200},{"x":0,"y":200}`
  expect saved.contains(corners)
  for (changed, is_read) in [
    (`{"x":0,"y":200},{"x":300,"y":200}`, false),
    (`{"x":400,"y":-100},{"x":200,"y":0},{"x":0,"y":200}`, false),
    (`{"x":400,"y":200},{"x":200,"y":0},{"x":0,"y":200}`, true),
    (`{"x":400,"y":1},{"x":0,"y":1}`, true),
  ] {
    expect (json.try_decode<Garden>(saved.replace(corners, changed)) is not none) == is_read
  }
}

test "a saved plan that breaks a rule isn't read" {
  saved = json.encode(bed_with([group_of(1, pink, 100, 100), group_of(1, pink, 300, 100)]))
  for (sound, broken) in [
    (`"at":{"x":300,`, `"at":{"x":105,`),
    (`"at":{"x":300,`, `"at":{"x":395,`),
    (`"group":2,`, `"group":9,`),
    (`"ground":10,`, `"ground":9,`),
    (`"spread":12,`, `"spread":0,`),
  ] {
    expect saved.contains(sound)
    expect json.try_decode<Garden>(saved.replace(sound, broken)) is none
  }
}
