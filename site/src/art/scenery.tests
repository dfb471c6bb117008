import ../rules/bed { Plant }
import ../rules/figure { Bloom }
import ../rules/garden { EyeHeight, Spot }
import ../rules/group { Group }
import ../rules/month { Month }
import ../rules/samples { SampleGroups, bed_from, bed_with, empty_bed, giant, group_of, pink }
import ../rules/sight { Hidden, look }
import ../rules/species { Species, Year }
import ./overhead { overhead_layers }
import ./sprite { Sprite }

fn is_drawable(path: Str) -> Bool {
  not path.contains("NaN") and not path.lower_ascii().contains("inf")
}

test "any plant can be drawn from any spot" (
  species: Species,
  spot: Spot,
  is_on_it: Bool,
  month: Month,
  year: Year,
) {
  var garden = empty_bed()
  center = Point { x: 200, y: 100 }
  garden.set_species(pink, species)
  garden.set_group(1, Group { species: pink, center, count: 2 })
  viewer = Viewer(garden, if is_on_it { Spot { ..spot, at: center } } else { spot })
  expect is_drawable(frame_for(garden, viewer).view_box())
  for sighting in look(garden, viewer, month, year) {
    sprite = Sprite(sighting.figure, species, month)
    expect (sprite.layers() + overhead_layers(sprite)).all(layer => is_drawable(layer.path))
  }
}

// The near corners are 300 cm ahead and 200 to the side, so they're 0.588 radians off center and
// 360.6 cm away. An eye at 160 cm looks down at them by 0.444.
test "the soil's corners are where the plants' feet would be" {
  garden = empty_bed()
  soil = Scenery(garden.bed.outline.corners, Viewer(garden, garden.spots[0])).soil
  expect soil.contains("L588 443.8L") and soil.contains("L-588 443.8L")
}

test "a hidden flower's ring is drawn round that flower" {
  garden = empty_bed()
  plant = Plant { group: 1, species: pink, at: Point { x: 200, y: 100 }, ground: 10 }
  bloom = Bloom { across: 10, up: 20 }
  figure = Figure {
    plant,
    bearing: 1000,
    distance: 400,
    radius: 20,
    height: 20,
    leafy: 18,
    blooms: [bloom],
  }

  sighting = Sighting { figure, seen: 0, hidden: [Hidden { bloom, behind: [plant] }] }

  // At 4 m, a centimeter is 2.5 units, and the plant's foot is at (100, 400).
  expect mark_hidden_flowers([sighting], Viewer(garden, garden.spots[0]))
    == oval_path(125.0, 350.0, 7.5, 7.5)
}

// The pink is 400 cm ahead, where a centimeter is 2.5 units. Its foot is at (0, 400), and the
// arrow's tip is 5 cm above its 20.
test "an arrow points at each plant of the selected group, and at no other" {
  garden = bed_with([group_of(1, pink, 200, 100), group_of(2, giant, 70, 100)])
  viewer = Viewer(garden, garden.spots[0])
  sightings = look(garden, viewer, :june, 3)
  expect point_out(1, sightings, viewer) == "M0 337.5L-12.5 317.5L12.5 317.5z"
  expect point_out(2, sightings, viewer).bytes.count(byte => byte == 'M') == 2
}

test "the picture has room for the top of the tallest plant" {
  var garden = bed_with([group_of(1, giant, 200, 150)])
  garden.set_species(giant, Species { ..garden.species_for(giant), heights: [400; 12] })
  viewer = Viewer(garden, garden.spots[0])
  foot = Footing(look(garden, viewer, :june, 10)[0].figure, viewer)
  frame = frame_for(garden, viewer)
  expect frame.top < foot.y - 400.0 * foot.scale and foot.y < frame.top + frame.height
}

// Its ground is in the bed, and half of its width hangs over the edge.
test "the picture has room for the flowers of a plant at the side of the bed" {
  garden = bed_with([group_of(1, giant, 370, 30)])
  viewer = Viewer(garden, Spot { ..garden.spots[0], at: Point { x: 900, y: 100 } })
  figure = copy look(garden, viewer, :august, 10)[0].figure
  (foot, frame) = (Footing(figure, viewer), frame_for(garden, viewer))
  expect figure.blooms.all(
    bloom => foot.x + F64(bloom.across) * foot.scale < frame.left + frame.width
  )
}

type Near = Int where -600 <= it <= 1000

// A panorama can't show a plant that the viewer is standing in, or what's steeply above or below.
test "the picture has room for every flower that's counted" (
  samples: SampleGroups,
  x: Near,
  y: Near,
  eye: EyeHeight,
) {
  garden = bed_from(samples)
  viewer = Viewer(garden, Spot { ..garden.spots[0], at: Point { x, y }, eye })
  frame = frame_for(garden, viewer)
  for month in [Month.april, :june, :august] {
    for figure in look(garden, viewer, month, 10).map(it => it.figure) {
      foot = Footing(figure, viewer)
      for bloom in figure.blooms {
        across = foot.x + F64(bloom.across) * foot.scale
        down = foot.y - F64(bloom.up) * foot.scale
        if figure.distance < figure.radius or not (-1500.0 <= down <= 3000.0) { continue }
        expect frame.left <= across <= frame.left + frame.width
        expect frame.top <= down <= frame.top + frame.height
      }
    }
  }
}
