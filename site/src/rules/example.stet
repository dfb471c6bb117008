// The plans to start from.
import ./catalog { Stock, catalog }
import ./garden { Garden, Spot }
import ./group { Count, Drift, Group }
import ./outline { Bounds, Coordinate, Point }
import ./shapes { Shape }

pub fn empty_garden() -> Garden {
  outline = Shape.curved.filling(Bounds { left: 0, top: 0, right: 720, bottom: 260 })
  path = Spot { name: "Path", setting: :path, at: Point { x: 360, y: 560 }, eye: 160 }
  Garden(outline, catalog(), path)
}

const example_groups: List<(Stock, Count, Drift, Coordinate, Coordinate)> = [
  (:rose, 1, :round, 60, 55),
  (:delphinium, 3, :across, 195, 28),
  (:anemone, 2, :across, 345, 32),
  (:foxglove, 3, :across, 478, 24),
  (:helenium, 2, :across, 582, 28),
  (:silver_grass, 1, :round, 672, 48),
  (:astrantia, 3, :across, 290, 84),
  (:lupine, 3, :across, 290, 135),
  (:allium, 7, :across, 165, 88),
  (:peony, 1, :round, 425, 92),
  (:coneflower, 3, :across, 535, 82),
  (:yarrow, 3, :round, 175, 142),
  (:tulip, 12, :across, 400, 160),
  (:rudbeckia, 3, :round, 510, 145),
  (:aster, 3, :round, 640, 130),
  (:hellebore, 3, :round, 60, 150),
  (:cranesbill, 2, :falling, 150, 208),
  (:salvia, 3, :across, 285, 190),
  (:daffodil, 9, :across, 580, 200),
  (:ladys_mantle, 2, :across, 470, 220),
  (:crocus, 12, :across, 365, 230),
]

// This border has a few faults on purpose, so that the first visit has advice to show.
pub fn example_garden() -> Garden {
  var garden = empty_garden()
  garden.add_spot(Spot {
    name: "Kitchen window",
    setting: :window,
    at: Point { x: 700, y: 860 },
    eye: 170,
  })

  for (stock, count, drift, x, y) in example_groups {
    garden.set_group(garden.next_group(), Group {
      species: stock.number(),
      center: Point { x, y },
      count,
      drift,
    })
  }

  garden.set_owned(Stock.rose.number(), 1)
  garden.set_owned(Stock.hellebore.number(), 2)
  garden
}

test "all of the example's plants fit" {
  expect example_garden().bed.plants.size == example_groups.sum(group => group.1)
}
