// Giving the bed a new outline.
part of garden

// Returns false, and changes nothing, if the outline couldn't be a real bed's. Fails if it would
// cut into the ground of plants that are in the ground.
pub fn Garden.reshape(edit self, take outline: Outline) -> ignorable Bool {
  claim fails
    == (outline.is_sound() and any plant in old @bed.plants {
      @is_in_ground(plant.group) and not outline.holds(plant.at, plant.ground)
    })

  claim if succeeds { result == outline.is_sound() }
  claim if succeeds and result {
    @bed.outline == outline and @is_filled()
  } else {
    identical(self, old self)
  }

  claim identical(self, Garden { ..old self, bed: @bed })

  // Every plant that's inside the new outline stays where it is.
  claim every plant in old @bed.plants {
    @bed.plants.has(plant) == @bed.outline.holds(plant.at, plant.ground)
  }

  if not outline.is_sound() { return false }
  groups = @groups_cut_by(outline)
  if not groups.is_empty() { fail InGround { groups } }
  @bed.reshape(outline)
  @fill_every_group()
  true
}

// The groups in the ground that have a plant whose ground isn't all inside an outline.
fn Garden.groups_cut_by(self, outline: Outline) -> List<Int> {
  claim every number: Int {
    result.has(number)
      == (@is_in_ground(number) and any plant in @bed.plants {
        plant.group == number and not outline.holds(plant.at, plant.ground)
      })
  }

  @in_ground.keys().filter(
    number => @bed.plants.any(
      plant => plant.group == number and not outline.holds(plant.at, plant.ground)
    )
  )
}
