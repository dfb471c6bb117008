import ../rules/bed { Plant }
import ../rules/figure { Bloom }
import ../rules/garden { Spot }
import ../rules/group { Group }
import ../rules/month { Month }
import ../rules/samples { empty_bed, pink }
import ../rules/sight { Hidden, look }
import ../rules/species { Species, Year }
import ./overhead { overhead_layers }
import ./sprite { Sprite }

fn is_drawable(path: Str) -> Bool {
  not path.contains("NaN") and not path.lower_ascii().contains("inf")
}

test "any plant can be drawn from any spot" (
  species: Species,
  spot: Spot,
  is_on_it: Bool,
  month: Month,
  year: Year,
) {
  var garden = empty_bed()
  center = Point { x: 200, y: 100 }
  garden.set_species(pink, species)
  garden.set_group(1, Group { species: pink, center, count: 2 })
  viewer = Viewer(garden, if is_on_it { Spot { ..spot, at: center } } else { spot })
  expect is_drawable(frame_for(garden, viewer).view_box())
  for sighting in look(garden, viewer, month, year) {
    sprite = Sprite(sighting.figure, species, month)
    expect (sprite.layers() + overhead_layers(sprite)).all(layer => is_drawable(layer.path))
  }
}

// The near corners are 300 cm ahead and 200 to the side, so they're 0.588 radians off center and
// 360.6 cm away. An eye at 160 cm looks down at them by 0.444.
test "the soil's corners are where the plants' feet would be" {
  garden = empty_bed()
  soil = Scenery(garden.bed.outline.corners, Viewer(garden, garden.spots[0])).soil
  expect soil.contains("L588 443.8L") and soil.contains("L-588 443.8L")
}

test "a hidden flower's ring is drawn round that flower" {
  garden = empty_bed()
  plant = Plant { group: 1, species: pink, at: Point { x: 200, y: 100 }, ground: 10 }
  bloom = Bloom { across: 10, up: 20 }
  figure = Figure {
    plant,
    bearing: 1000,
    distance: 400,
    radius: 20,
    height: 20,
    leafy: 18,
    blooms: [bloom],
  }

  sighting = Sighting { figure, seen: 0, hidden: [Hidden { bloom, behind: plant }] }

  // At 4 m, a centimeter is 2.5 units, and the plant's foot is at (100, 400).
  expect mark_hidden_flowers([sighting], Viewer(garden, garden.spots[0]))
    == oval_path(125.0, 350.0, 7.5, 7.5)
}
