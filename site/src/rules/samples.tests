// Small gardens for tests, with round numbers that can be worked through by hand.
import ./catalog { Stock, catalog }
import ./display { Display, displays_of }
import ./example { empty_garden }
import ./garden { Garden, Spot }
import ./group { Count, Group, Spacing }
import ./month { Month }
import ./outline { Bounds, Coordinate, Outline, Point }
import ./shapes { Shape }
import ./sight { Viewer }
import ./species { Species, Year, YearsThere }

pub const pink = 1
pub const giant = 2
pub const bulb = 3

// The pink is low and flowers from May to July. The giant is dormant until June, and then towers
// over it. The bulb is above ground only in spring.
pub fn sample_species() -> Map<Int, Species> {
  var all = Map<Int, Species>()
  all[pink] = Species {
    name: "Pink",
    form: :mound,
    color: :pink,
    spread: 40,
    years_to_mature: 1,
    heights: [20; 12],
    flowering: Month.may.through(:july),
  }

  all[giant] = Species {
    name: "Giant",
    form: :bush,
    color: :yellow,
    spread: 120,
    years_to_mature: 3,
    heights: [0, 0, 0, 0, 0, 180, 180, 180, 180, 0, 0, 0],
    flowering: [:august],
  }

  all[bulb] = Species {
    name: "Bulb",
    form: :cup,
    color: :red,
    spread: 12,
    years_to_mature: 1,
    heights: [0, 0, 20, 40, 0, 0, 0, 0, 0, 0, 0, 0],
    flowering: [:april],
  }

  all
}

// A bed that's 4 m wide and 2 m deep, with a path 3 m in front of its middle.
pub fn empty_bed() -> Garden {
  outline = Shape.straight.filling(Bounds { left: 0, top: 0, right: 400, bottom: 200 })
  path = Spot { name: "Path", setting: :path, at: Point { x: 200, y: 500 }, eye: 160 }
  Garden(outline, sample_species(), path)
}

pub fn group_of(count: Count, species: Int, x: Coordinate, y: Coordinate) -> Group {
  Group { species, center: Point { x, y }, count }
}

// The groups are numbered from 1.
pub fn bed_with(groups: [Group]) -> Garden {
  var garden = empty_bed()
  for group in groups { garden.set_group(garden.next_group(), group) }
  garden
}

// Group 1 is a pink with 13 flowers. Group 2 is a giant that hides it in June and July.
pub fn pink_behind_giant() -> Garden {
  bed_with([group_of(1, pink, 200, 30), group_of(1, giant, 200, 150)])
}

// The pink peeps round the giant. In June and July, 12 of its 13 flowers show in year 2, and 4
// after.
pub fn pink_beside_giant() -> Garden {
  bed_with([group_of(1, pink, 276, 30), group_of(1, giant, 200, 150)])
}

// Three anemones are asked for in the middle of a straight bed.
pub fn anemones_in(width: Int, depth: Int, spacing: Spacing = :close) -> Garden {
  bounds = Bounds { left: 0, top: 0, right: width, bottom: depth }
  var garden = empty_garden(catalog())
  garden.reshape(Shape.straight.filling(bounds))
  garden.set_group(1, Group {
    species: Stock.anemone.number(),
    center: bounds.center(),
    count: 3,
    spacing,
    drift: :across,
  })

  garden
}

// An empty bed with the usual list of plants.
pub fn border_round(corners: [(Coordinate, Coordinate)]) -> Garden {
  var garden = empty_garden(catalog())
  is_sound = garden.reshape(Outline { corners: corners.map(((x, y)) => Point { x, y }) })
  if not is_sound { panic("those corners make no bed") }
  garden
}

// An L along the back and the left.
pub fn ell_border(width: Coordinate, depth: Coordinate, arm: Coordinate) -> Garden {
  border_round([(0, 0), (width, 0), (width, arm), (arm, arm), (arm, depth), (0, depth)])
}

pub fn with_in_ground(take garden: Garden, groups: [Int], years: YearsThere = 0) -> Garden {
  for group in groups { garden.mark_in_ground(group, years) }
  garden
}

pub fn swapped(take garden: Garden, from: Int, to: Int) -> Garden {
  garden.swap_species(from, to)
  garden
}

pub fn places(garden: Garden, group: Int) -> List<Point> {
  garden.bed.plants_of(group).map(plant => plant.at)
}

pub fn on_path(garden: Garden) -> Viewer { Viewer(garden, garden.spots[0]) }

pub fn from_path(garden: Garden, year: Year = 3) -> List<Display> {
  displays_of(garden, on_path(garden), year)
}

pub type Across = Int where -20 <= it <= 420
pub type Down = Int where -20 <= it <= 220
pub type Few = Int where 1 <= it <= 7
pub type Kind = Int where 1 <= it <= 3

// A group for a test to generate.
pub data SampleGroup { count: Few, species: Kind, x: Across, y: Down }
pub type SampleGroups = List<SampleGroup> where it.size <= 8

pub fn bed_from(samples: [SampleGroup]) -> Garden {
  bed_with(samples.map(it => group_of(it.count, it.species, it.x, it.y)))
}
