// The plan that comes of moving a group, a spot or a corner, of dropping a new group on the bed, or
// of removing a corner.
import ./garden { Garden, InGround, Spot }
import ./group { Group }
import ./outline { Outline, Point, most_corners }

// Moving the middle of an edge makes a new corner there.
pub type Handle = group(Int) | spot(Size) | corner(Size) | edge(Size)

// The garden after a move, or none if that's no place for the thing, or it no longer exists. Fails
// if the move would disturb plants that are in the ground.
pub fn after_move(take garden: Garden, handle: Handle, dx: F64, dy: F64) -> Garden? {
  claim if succeeds and result is some(after) {
    after.has_groups_of(old garden) and every plant in (old garden).bed.plants {
      after.bed.plants.has(plant) or match handle {
        :group(number) => plant.group == number
        :spot(_) => false
        :corner(_) | :edge(_) => not after.bed.outline.holds(plant.at, plant.ground)
      }
    }
  }

  claim if succeeds and result is some(after) { after.keeps_what_is_in_ground(old garden) }

  // A group whose center is outside the bed's bounds is moved from the nearest point of them.
  claim if succeeds and result is some(after) and handle is :group(number) {
    (old garden).groups.get(number) is some(group)
      and after.groups.get(number)?.center
        == after.bed.outline.bounds().nearest_to(group.center).moved(dx, dy)
  }

  // A group is only stopped from leaving the bed. One that's already outside can go anywhere.
  claim if handle is :group(number) and is_stranded(old garden, number) {
    succeeds and result is not none
  }

  claim if handle is :group(number) { fails == (old garden).is_in_ground(number) }

  match handle {
    :group(number) => {
      if garden.is_in_ground(number) { fail InGround { groups: [number] } }
      group = try garden.groups.get(number)
      center = garden.bed.outline.bounds().nearest_to(group.center).moved(dx, dy)
      with_group(garden, number, Group { ..group, center })
    }
    :spot(index) => {
      spot = try garden.spots.get(index)
      garden.set_spot(index, Spot { ..spot, at: spot.at.moved(dx, dy) })
      garden
    }
    :corner(index) => {
      var corners = garden.bed.outline.corners
      corners[index] = (try corners.get(index)).moved(dx, dy)
      with_corners(garden, corners)
    }
    :edge(index) => {
      var corners = garden.bed.outline.corners
      middle = (try garden.bed.outline.edges().get(index)).middle()
      corners.insert(index + 1, middle.moved(dx, dy))
      with_corners(garden, corners)
    }
  }
}

pub fn without_corner(take garden: Garden, index: Size) -> Garden? {
  claim if succeeds and result is some(after) { after.keeps_what_is_in_ground(old garden) }

  var corners = garden.bed.outline.corners
  if index >= corners.size { return none }
  _ = corners.remove(index)
  with_corners(garden, corners)
}

fn with_corners(take garden: Garden, take corners: List<Point>) -> Garden? {
  if not (3 <= corners.size <= most_corners) { return none }
  if not garden.reshape(Outline { corners }) { return none }
  garden
}

// Whether a group is so far outside the bed that none of it is in.
fn is_stranded(garden: Garden, number: Int) -> Bool {
  group = garden.groups.get(number) else return false
  garden.bed.count_of(number) == 0 and not garden.bed.outline.holds(group.center, 0)
}

// A group can't be stranded by a move, though one that already is can take steps toward the bed.
pub fn with_group(take garden: Garden, number: Int, group: Group) -> Garden? {
  was_stranded = is_stranded(garden, number)
  garden.set_group(number, group)
  if is_stranded(garden, number) and not was_stranded { return none }
  garden
}

pub fn with_species_at(garden: Garden, species: Int, center: Point) -> Garden? {
  claim if result is some(after) {
    after.adds_a_group_to(garden, species)
      and after.groups.get(garden.next_group())?.center == center
  }

  spread = (try garden.species.get(species)).spread
  with_group(garden, garden.next_group(), Group(species, spread, center))
}
