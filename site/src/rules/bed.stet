// The plants in the bed. There's no month anywhere in this file, so a dormant plant keeps its
// ground just as any other does.
import json { Json }
import ./outline { Outline, Point, Reach }

pub type Ground = Int where 1 <= it <= 100

// `ground` is the radius of the circle that the plant has to itself. `seed` makes it look a little
// unlike its neighbors, and stays the same while its group is dragged.
pub data Plant { group: Int, species: Int, at: Point, ground: Ground, seed: u8 = 0 }

fn Plant.shares_ground(self, other: Plant) -> Bool {
  // Their circles overlap. Touching is allowed.
  spec dx = @at.x - other.at.x
  spec dy = @at.y - other.at.y
  claim result == (dx * dx + dy * dy < (@ground + other.ground) * (@ground + other.ground))

  @at.is_within(@ground + other.ground, other.at)
}

// Whether it's closer than `pitch`, its group's spacing, to another of that group among `plants`.
pub fn Plant.breaks_spacing(self, pitch: Reach, plants: [Plant]) -> Bool {
  plants.any(other => other.group == @group and @at.is_within(pitch, other.at) and other.at != @at)
}

pub type Bed { pub readonly outline: Outline, pub readonly plants: List<Plant> }
  claim not @outline.crosses_itself()
  claim every plant in @plants { @outline.holds(plant.at, plant.ground) }
  // allow(slow-guard): a bed has hundreds of plants, which take a few milliseconds to compare.
  claim every later in 0..@plants.size {
    every earlier in 0..later { not @plants[later].shares_ground(@plants[earlier]) }
  }

pub Bed is Json

pub fn Bed.new(take outline: Outline) -> Bed {
  require outline.is_sound()
  claim result.plants.is_empty()

  Bed { outline, plants: [] }
}

pub fn Bed.has_room_for(self, plant: Plant) -> Bool {
  not @plants.any(other => plant.shares_ground(other)) and @outline.holds(plant.at, plant.ground)
}

// Adds the plant if there's room for it. No other plant ever moves to make room.
pub fn Bed.add(edit self, plant: Plant) -> ignorable Bool {
  claim result == old @has_room_for(plant)
  claim @plants == if result { old @plants + [plant] } else { old @plants }
  claim every group: Int {
    @plants.count(it => it.group == group)
      == (old @plants).count(it => it.group == group)
        + if result and plant.group == group { 1 } else { 0 }
  }

  claim @outline == old @outline

  if not @has_room_for(plant) { return false }
  @plants.push(plant)
  true
}

pub fn Bed.dig_up(edit self, group: Int) {
  claim @plants == (old @plants).filter(plant => plant.group != group)
  claim @outline == old @outline

  @plants.retain(plant => plant.group != group)
}

pub fn Bed.dig_up_species(edit self, species: Int, spared_groups: [Int]) {
  claim @plants
    == (old @plants).filter(plant => plant.species != species or spared_groups.has(plant.group))
  claim @outline == old @outline

  @plants.retain(plant => plant.species != species or spared_groups.has(plant.group))
}

// The plant as it would be if all of one species had this much ground.
pub fn Plant.resized(self, species: Int, ground: Ground) -> Plant {
  if @species == species { Plant { ..self, ground } } else { self }
}

// Whether one of the bed's plants would still fit, if all of its species had this much ground.
pub fn Bed.could_resize(self, plant: Plant, ground: Ground) -> Bool {
  @outline.holds(plant.at, ground)
    and @plants.all(
      other => other.at == plant.at
        or not Plant { ..plant, ground }.shares_ground(other.resized(plant.species, ground))
    )
}

// Gives each plant of a species this much ground, where it stands.
pub fn Bed.resize(edit self, species: Int, ground: Ground) {
  proved require every plant in @plants { plant.species != species or @could_resize(plant, ground) }
  claim @plants == (old @plants).map(plant => plant.resized(species, ground))
  claim @outline == old @outline

  @plants = @plants.map(plant => plant.resized(species, ground))
}

// The bed with no more than `most` of a group's plants. The last to be planted are the first to go.
pub fn Bed.thinned(self, group: Int, most: Size) -> Bed {
  claim result.outline == @outline
  claim result.count_of(group) == min(@count_of(group), most)
  claim every other: Int { other == group or result.count_of(other) == @count_of(other) }
  claim every plant in result.plants { @plants.has(plant) }
  claim every plant in @plants { plant.group == group or result.plants.has(plant) }

  var plants = List<Plant>(), room = most
  for done, plant in @plants {
    invariant room == most - plants.count(it => it.group == group)
    invariant every it in plants { @plants[..done].has(it) }

    invariant every other: Int {
      plants.count(it => it.group == other)
        == if other == group {
          min(@plants[..done].count(it => it.group == other), most)
        } else {
          @plants[..done].count(it => it.group == other)
        }
    }

    if plant.group == group {
      if room == 0 { continue }
      room -= 1
    }

    plants.push(plant)
  }

  Bed { outline: @outline, plants }
}

// Plants that are left outside the new outline are dug up, and the rest stay where they are.
pub fn Bed.reshape(edit self, take outline: Outline) {
  proved require outline.is_sound()
  claim @outline == outline
  claim @plants == (old @plants).filter(plant => outline.holds(plant.at, plant.ground))

  @plants.retain(plant => outline.holds(plant.at, plant.ground))
  @outline = outline
}

pub fn Bed.plants_of(self, group: Int) -> List<Plant> {
  @plants.filter(plant => plant.group == group)
}

pub fn Bed.count_of(self, group: Int) -> Size { @plants.count(plant => plant.group == group) }
