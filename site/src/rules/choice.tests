import ./outline { Point }
import ./species { Name }

fn spot(name: Name, x: u8 = 0) -> Spot {
  Spot { name, setting: :seat, at: Point { x, y: 0 }, eye: 110 }
}

test "in a whole new plan, a spot is known by its name, or else by its place" {
  choice = Choice { spots: [spot("Path", x: 1), spot("Bench", x: 2)], index: 0 }
  expect choice.index_in([spot("Gate", x: 1), spot("Path", x: 9)]) == 1
  expect choice.index_in([spot("Gate", x: 9), spot("Drive", x: 1)]) == 1
}

test "when the chosen spot is removed, the next is chosen, or else the last" {
  spots: List<Spot> = [spot("Path", x: 1), spot("Bench", x: 2), spot("Gate", x: 3)]
  expect Choice { spots, index: 1 }.index_in([spots[0], spots[2]]) == 1
  expect Choice { spots, index: 2 }.index_in(spots[..2]) == 1
}

test "two spots that are alike in every way are told apart as another comes and goes" {
  twins: List<Spot> = [spot("Seat"), spot("Seat")]
  (place, index) = (each(0, 1, 2), each(0, 1))
  var more = copy twins
  more.insert(place, spot("Gate"))
  shifted = if place <= index { index + 1 } else { index }
  expect Choice { spots: twins, index }.index_in(more) == shifted
  expect Choice { spots: more, index: shifted }.index_in(twins) == index
}
