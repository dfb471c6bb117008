// Borders of narrow arms, for the tests of the grid and of the searches that use it.
import ./garden { Garden }
import ./outline { Bounds, Coordinate, Outline }
import ./samples { border_round }

type Length = Int where 600 <= it <= 3000
type Breadth = Int where 60 <= it <= 200
type Share = Int where 0 <= it <= 100
type Arms = List<Share> where 1 <= it.size <= 9

// A border along one side of a garden, with arms that stand out from it: an L, a U, an E or a comb.
// Each arm's length is a share of the garden's depth, on top of 1 m.
pub data Comb {
  width: Length,
  depth: Length,
  breadth: Breadth,
  arms: Arms,
  is_mirrored: Bool = false,
  is_turned: Bool = false,
  is_slanted: Bool = false,
}

// The long side and then each arm, before the comb is mirrored, turned or slanted.
pub fn Comb.parts(self) -> List<Bounds> {
  count = min(@arms.size, @width / (@breadth + 30))
  arms = List.filled_by(count, i => {
    left = i * (@width - @breadth) / max(1, count - 1)
    bottom = @breadth + 100 + @arms[i] * (@depth - @breadth - 100) / 100
    Bounds { left, top: @breadth, right: left + @breadth, bottom }
  })

  [Bounds { left: 0, top: 0, right: @width, bottom: @breadth }] + arms
}

fn Comb.place_of(self, x: Int, y: Int) -> (Coordinate, Coordinate) {
  across = x - if @is_slanted { y / 2 } else { 0 }
  down = if @is_mirrored { -y } else { y }
  if @is_turned { (down, across) } else { (across, down) }
}

pub fn Comb.border(self) -> Garden {
  arms = @parts()[1..].reversed().flat_map(it => [
    (it.right, it.top),
    (it.right, it.bottom),
    (it.left, it.bottom),
    (it.left, it.top),
  ])
  corners = [(0, 0), (@width, 0), (@width, @breadth)] + arms
  border_round(corners.map(((x, y)) => @place_of(x, y)))
}

pub fn Comb.outline_of(self, part: Bounds) -> Outline {
  Bounds { left, top, right, bottom } = part
  corners = [(left, top), (right, top), (right, bottom), (left, bottom)]
  border_round(corners.map(((x, y)) => @place_of(x, y))).bed.outline
}
