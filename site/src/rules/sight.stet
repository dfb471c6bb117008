// What can be seen from a spot in one month of one year.
import ./bed { Plant }
import ./figure { Bearing, Bloom, Distance, Figure, half_turn, radian, scatter_blooms }
import ./garden { EyeHeight, Garden, Spot }
import ./month { Month }
import ./outline { Point }
import ./species { Age, Species, Year }

// A viewer stands at a spot and faces the middle of the bed.
pub data Viewer { at: Point, eye: EyeHeight, facing: F64 }

pub fn Viewer.new(garden: Garden, spot: Spot) -> Viewer {
  center = garden.bed.outline.bounds().center()
  Viewer {
    at: spot.at,
    eye: spot.eye,
    facing: F64(center.y - spot.at.y).atan2(F64(center.x - spot.at.x)),
  }
}

// The angle from straight ahead, in radians.
pub fn Viewer.angle_to(self, x: F64, y: F64) -> F64 {
  (dx, dy) = (x - F64(@at.x), y - F64(@at.y))
  (dy * @facing.cos() - dx * @facing.sin()).atan2(dx * @facing.cos() + dy * @facing.sin())
}

fn Viewer.bearing_to(self, point: Point) -> Bearing {
  (@angle_to(F64(point.x), F64(point.y)) * F64(radian)).round()
    .to_int_clamped(-half_turn, half_turn)
}

fn Viewer.distance_to(self, point: Point) -> Distance {
  @at.distance(point).round().to_int_clamped(1, 12_000)
}

// A figure is as tall and as wide as its species in that month and at that age, and as leafy as its
// form. Its flowers are on it.
spec fn is_true_to(figure: Figure, species: Species, month: Month, age: Age) -> Bool {
  figure.height == species.height_in(month, age)
    and figure.radius == species.spread_in(age) / 2
    and figure.leafy == figure.height * species.form.dense / 100
    and figure.blooms.size <= 20
    and every bloom in figure.blooms {
      bloom.across.abs() <= figure.radius and bloom.up <= figure.height
    }
}

fn figure_of(garden: Garden, plant: Plant, viewer: Viewer, month: Month, year: Year) -> Figure {
  require garden.species.has(plant.species)
  claim result.plant == plant
  claim is_true_to(
    result,
    garden.species_for(plant.species),
    month,
    garden.age_of(plant.group, year),
  )
  claim result.blooms.is_empty() == not garden.species_for(plant.species).is_blooming(month)
  claim if garden.species_for(plant.species).is_dormant(month) { result.leafy == 0 }

  species = garden.species_for(plant.species)
  age = garden.age_of(plant.group, year)
  (height, radius) = (species.height_in(month, age), species.spread_in(age) / 2)
  Figure {
    plant,
    bearing: viewer.bearing_to(plant.at),
    distance: viewer.distance_to(plant.at),
    radius,
    height,
    leafy: height * species.form.dense / 100,
    blooms: if species.is_blooming(month) {
      scatter_blooms(species.form, height, radius, plant.seed)
    } else {
      []
    },
  }
}

// A flower that's out of sight, and every plant that's in its way.
pub data Hidden { bloom: Bloom, behind: List<Plant> }

// One plant in the view. `seen` is how many of its flowers count toward the display.
pub data Sighting { figure: Figure, seen: Int, hidden: List<Hidden> }

fn sight(figure: Figure, figures: [Figure], eye: EyeHeight) -> Sighting {
  claim result.figure == figure
  claim result.seen
    == figure.blooms.count(bloom => not figures.any(other => other.hides(figure, bloom, eye)))
  claim result.seen + result.hidden.size == figure.blooms.size
  claim every hidden in result.hidden { figure.blooms.has(hidden.bloom) }
  claim every hidden in result.hidden {
    not hidden.behind.is_empty()
      and every plant in hidden.behind {
        any other in figures {
          other.plant == plant and other.hides(figure, hidden.bloom, eye)
        }
      }
      and every other in figures {
        if other.hides(figure, hidden.bloom, eye) { hidden.behind.has(other.plant) }
      }
  }

  var seen = 0, hidden = List<Hidden>()
  for bloom in figure.blooms {
    behind = figures.filter(other => other.hides(figure, bloom, eye)).map(other => other.plant)
    if behind.is_empty() { seen += 1 } else { hidden.push(Hidden { bloom, behind }) }
  }

  Sighting { figure, seen, hidden }
}

spec fn stands_clear(other: Figure, target: Figure) -> Bool {
  other.distance >= target.distance or other.is_aside(target, other.radius + target.radius)
}

// Every plant of the garden, whether or not it's above ground, in the bed's own order.
pub fn look(garden: Garden, viewer: Viewer, month: Month, year: Year) -> List<Sighting> {
  claim result.map(sighting => sighting.figure.plant) == garden.bed.plants

  claim every sighting in result {
    is_true_to(
      sighting.figure,
      garden.species_for(sighting.figure.plant.species),
      month,
      garden.age_of(sighting.figure.plant.group, year),
    )
  }

  // Only a plant that's blooming has flowers to count.
  claim every sighting in result {
    (sighting.seen + sighting.hidden.size > 0)
      == garden.species_for(sighting.figure.plant.species).is_blooming(month)
  }

  // Its flowers count if no plant is in their way, and not otherwise.
  claim every sighting in result {
    sighting.seen == sighting.figure.blooms.count(
      bloom => not result.any(other => other.figure.hides(sighting.figure, bloom, viewer.eye))
    )
  }

  // The rest are hidden, each by just the plants that are in its way.
  claim every sighting in result {
    sighting.seen + sighting.hidden.size == sighting.figure.blooms.size
  }

  claim every sighting in result {
    every hidden in sighting.hidden {
      not hidden.behind.is_empty() and every plant in hidden.behind {
        any other in result {
          other.figure.plant == plant
            and other.figure.hides(sighting.figure, hidden.bloom, viewer.eye)
        }
      }
    }
  }

  claim every sighting in result {
    every hidden in sighting.hidden {
      every other in result {
        if other.figure.hides(sighting.figure, hidden.bloom, viewer.eye) {
          hidden.behind.has(other.figure.plant)
        }
      }
    }
  }

  // A plant shows all its flowers if each of the others is no nearer, or is clear to one side.
  claim every sighting in result {
    if every other in result { stands_clear(other.figure, sighting.figure) } {
      sighting.hidden.is_empty()
    }
  }

  // A dormant plant hides nothing.
  claim every sighting in result {
    every hidden in sighting.hidden {
      every plant in hidden.behind { not garden.species_for(plant.species).is_dormant(month) }
    }
  }

  figures = garden.bed.plants.map(plant => figure_of(garden, plant, viewer, month, year))
  figures.map(figure => sight(figure, figures, viewer.eye))
}
