import ./outline { Bounds, Coordinate }
import ./shapes { Shape }

fn rectangle(width: Int) -> Outline {
  Shape.straight.filling(Bounds { left: 0, top: 0, right: width, bottom: 100 })
}

fn plant_at(x: Coordinate, group: Int = 1) -> Plant {
  Plant { group, species: 1, at: Point { x, y: 50 }, ground: 10 }
}

test "a plant may touch another's ground or the edge, and may not overlap them" {
  var bed = Bed(rectangle(300))
  expect [9, 10, 29, 30, 291, 290].filter(x => bed.add(plant_at(x))) == [10, 30, 290]
}

test "digging up a group frees its ground, and leaves the others" {
  var bed = Bed(rectangle(300))
  bed.add(plant_at(50, group: 1))
  bed.add(plant_at(100, group: 2))
  bed.dig_up(1)
  expect bed.plants == [plant_at(100, group: 2)]
  expect bed.has_room_for(plant_at(50))
}

test "a smaller outline keeps just the plants that still fit" {
  var bed = Bed(rectangle(300))
  for x in [50, 195, 250] { bed.add(plant_at(x)) }
  bed.reshape(rectangle(200))
  expect bed.plants == [plant_at(50)]
}
