import ../outline { Bounds }
import ../samples { bed_with, group_of, pink }
import ../shapes { Shape }

test "a bed that grows takes the plants that didn't fit" {
  var garden = bed_with([group_of(5, pink, 600, 100)])
  expect garden.bed.plants.is_empty()
  garden.reshape(Shape.straight.filling(Bounds { left: 0, top: 0, right: 800, bottom: 200 }))

  expect garden.bed.plants.size == 5
}
