// The spots that the bed is seen from.
part of garden

// Each new spot starts a little farther round the bed than the last.
pub fn Garden.next_spot(self) -> Spot {
  var number = @spots.size + 1
  while @spots.any(spot => spot.name == "Seat {number}") { number += 1 }
  (bounds, angle) = (@bed.outline.bounds(), 1.0 + 0.45 * F64(number))
  at = bounds.center()
    .moved(angle.cos() * F64(bounds.width() / 2 + 280), angle.sin() * F64(bounds.depth() / 2 + 280))
  Spot { name: "Seat {number}", setting: :seat, at, eye: Setting.seat.eye }
}

pub fn Garden.add_spot(edit self, take spot: Spot) { @spots.push(spot) }

pub fn Garden.set_spot(edit self, index: Size, take spot: Spot) { @spots[index] = spot }

// The last spot stays, since there has to be somewhere to look from.
pub fn Garden.remove_spot(edit self, index: Size) {
  if @spots.size > 1 { _ = @spots.remove(index) }
}
