import ../samples { empty_bed }

test "the last spot can't be removed" {
  var garden = empty_bed()
  garden.remove_spot(0)
  expect garden.spots.size == 1
}
