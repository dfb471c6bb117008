// The measurements to take outside. There's no month, year or spot anywhere in this file.
import ./bed { Ground, Plant }
import ./garden { Garden }
import ./outline { Bounds, Outline, Point }

// Centimeters from the back left corner of the rectangle that just holds the outline.
pub data Place { from_left: Int, from_back: Int }

pub fn Place.of(point: Point, bounds: Bounds) -> Place {
  Place { from_left: point.x - bounds.left, from_back: point.y - bounds.top }
}

// One group in the key and the drawing, with the center of each of its plants.
pub data Listing { key group: Int, ground: Ground, places: List<Place> }

// Whether measuring from the outline's leftmost and rearmost corners gives this place.
spec fn is_place_of(place: Place, plant: Plant, outline: Outline) -> Bool {
  outline.corners.map(corner => corner.x).min() == plant.at.x - place.from_left
    and outline.corners.map(corner => corner.y).min() == plant.at.y - place.from_back
}

// Back to front, and then left to right.
spec fn comes_before(a: Place, b: Place) -> Bool {
  a.from_back < b.from_back or (a.from_back == b.from_back and a.from_left <= b.from_left)
}

// A listing has as many places as its group has plants, and they're just those plants' places.
spec fn is_true_to(listing: Listing, garden: Garden) -> Bool {
  (plants, outline) = (garden.bed.plants, garden.bed.outline)
  listing.places.size == plants.count(plant => plant.group == listing.group)
    and every plant in plants {
      plant.group != listing.group
        or any place in listing.places { is_place_of(place, plant, outline) }
    }
    and every place in listing.places {
      any plant in plants {
        plant.group == listing.group and is_place_of(place, plant, outline)
      }
    }
    and every i in 1..listing.places.size { comes_before(listing.places[i - 1], listing.places[i]) }
}

fn listing_of(garden: Garden, group: Int) -> Listing {
  claim result.group == group and is_true_to(result, garden)

  bounds = garden.bed.outline.bounds()
  places = garden.bed.plants_of(group).map(plant => Place.of(plant.at, bounds))

  // Without this step, the proof needs the longer search.
  prove every plant in garden.bed.plants {
    is_place_of(Place.of(plant.at, bounds), plant, garden.bed.outline)
      and (plant.group != group or places.has(Place.of(plant.at, bounds)))
  }

  species = garden.groups.get(group)?.species else panic("no group has this number")
  Listing {
    group,
    ground: garden.species_for(species).ground(),
    places: places.sorted_by(place => (place.from_back, place.from_left)),
  }
}

pub fn listings_of(garden: Garden) -> List<Listing> {
  claim every listing in result {
    not listing.places.is_empty() and is_true_to(listing, garden)
  }

  // No plant's group is left out or listed twice, and they go by number.
  claim every plant in garden.bed.plants {
    any listing in result { listing.group == plant.group }
  }

  claim every later in 0..result.size {
    every earlier in 0..later { result[earlier].group < result[later].group }
  }

  groups_with_plants(garden).map(group => listing_of(garden, group))
}

fn groups_with_plants(garden: Garden) -> List<Int> {
  claim every group in result { garden.groups.has(group) and garden.bed.count_of(group) > 0 }
  claim every plant in garden.bed.plants { result.has(plant.group) }
  claim every later in 0..result.size {
    every earlier in 0..later { result[earlier] < result[later] }
  }

  garden.groups.keys().filter(group => garden.bed.count_of(group) > 0).sorted()
}

pub fn still_to_plant(garden: Garden) -> Int {
  claim result + garden.bed.plants.count(plant => garden.in_ground.has(plant.group))
    == garden.bed.plants.size

  garden.bed.plants.count(plant => not garden.is_in_ground(plant.group))
}
