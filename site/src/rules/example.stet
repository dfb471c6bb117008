// The plans to start from.
import ./catalog { Stock, catalog }
import ./garden { Garden, Spot }
import ./group { Count, Drift, Group, Spacing }
import ./outline { Bounds, Coordinate, Point }
import ./shapes { Shape }
import ./species { Species }

pub fn empty_garden(take species: Map<Int, Species>) -> Garden {
  outline = Shape.curved.filling(Bounds { left: 0, top: 0, right: 720, bottom: 260 })
  path = Spot { name: "Path", setting: :path, at: Point { x: 360, y: 560 }, eye: 160 }
  Garden(outline, species, path)
}

const example_groups: List<(Stock, Count, Drift, Coordinate, Coordinate)> = [
  (:rose, 1, :round, 58, 52),
  (:delphinium, 3, :across, 190, 28),
  (:anemone, 3, :across, 340, 30),
  (:foxglove, 3, :across, 492, 22),
  (:helenium, 2, :across, 590, 26),
  (:silver_grass, 1, :round, 676, 46),
  (:astrantia, 3, :across, 290, 84),
  (:lupine, 3, :across, 290, 132),
  (:allium, 9, :across, 165, 84),
  (:peony, 1, :round, 405, 96),
  (:coneflower, 3, :across, 520, 72),
  (:yarrow, 3, :round, 170, 140),
  (:shasta, 2, :across, 640, 104),
  (:tulip, 12, :across, 415, 156),
  (:rudbeckia, 3, :across, 505, 122),
  (:aster, 2, :rising, 660, 152),
  (:hellebore, 3, :round, 60, 142),
  (:cranesbill, 2, :falling, 140, 205),
  (:salvia, 3, :across, 270, 182),
  (:daffodil, 12, :across, 545, 166),
  (:catmint, 3, :across, 405, 212),
  (:ladys_mantle, 2, :rising, 570, 212),
  (:crocus, 12, :across, 268, 226),
]

// This border has a few faults on purpose, so that the first visit has advice to show.
pub fn example_garden() -> Garden {
  var garden = empty_garden(catalog())
  garden.add_spot(Spot {
    name: "Kitchen window",
    setting: :window,
    at: Point { x: 700, y: 860 },
    eye: 170,
  })

  for (stock, count, drift, x, y) in example_groups {
    spacing = if stock == :anemone { Spacing.close } else { :normal }
    garden.set_group(garden.next_group(), Group {
      species: stock.number(),
      center: Point { x, y },
      count,
      spacing,
      drift,
    })
  }

  garden.set_owned(Stock.rose.number(), 1)
  garden.set_owned(Stock.hellebore.number(), 2)
  garden
}

test "all of the example's plants fit" {
  expect example_garden().bed.plants.size == example_groups.sum(group => group.1)
}
