// The spots that the bed is seen from.
part of garden

pub fn Garden.add_spot(edit self, take spot: Spot) { @spots.push(spot) }

pub fn Garden.set_spot(edit self, index: Size, take spot: Spot) { @spots[index] = spot }

// The last spot stays, since there has to be somewhere to look from.
pub fn Garden.remove_spot(edit self, index: Size) {
  if @spots.size > 1 { _ = @spots.remove(index) }
}
