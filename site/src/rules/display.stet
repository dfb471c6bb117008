// Each month's display: the flowers that are both blooming and in view, group by group.
import ./garden { Garden }
import ./month { Month }
import ./sight { Sighting, Viewer, look }
import ./species { Year }

// One group's flowers in one month. `behind` has a group's number for each flower that's hidden.
pub data Showing { group: Int, species: Int, seen: Int, behind: List<Int> }

pub fn Showing.total(self) -> Int { @seen + @behind.size }

// This is worth a warning: at least half of the flowers are out of sight.
pub fn Showing.is_mostly_hidden(self) -> Bool { not @behind.is_empty() and @behind.size >= @seen }

// `showings` has just the groups that are in bloom.
pub data Display { month: Month, seen: Int, hidden: Int, showings: List<Showing> }

pub fn Display.is_bare(self) -> Bool { @seen == 0 }

pub fn Display.showing(self, group: Int) -> Showing? {
  @showings.first_where(it => it.group == group)
}

fn showing_of(group: Int, species: Int, sightings: [Sighting]) -> Showing {
  claim result.group == group
  claim result.seen == sightings.sum(it => if it.figure.plant.group == group { it.seen } else { 0 })

  var seen = 0, behind = List<Int>()
  for sighting in sightings {
    if sighting.figure.plant.group != group { continue }
    seen += sighting.seen
    for hidden in sighting.hidden { behind.push(hidden.behind.group) }
  }

  Showing { group, species, seen, behind }
}

pub fn display_of(garden: Garden, viewer: Viewer, month: Month, year: Year) -> Display {
  claim result.month == month
  claim result.seen == look(garden, viewer, month, year).sum(sighting => sighting.seen)

  sightings = look(garden, viewer, month, year)
  showings = garden.groups.map((number, group) => showing_of(number, group.species, sightings))
  Display {
    month,
    seen: sightings.sum(sighting => sighting.seen),
    hidden: sightings.sum(sighting => sighting.hidden.size),
    showings: showings.filter(showing => showing.total() > 0),
  }
}

// The twelve displays, from January on.
pub fn displays_of(garden: Garden, viewer: Viewer, year: Year) -> List<Display> {
  Month.all.map(month => display_of(garden, viewer, month, year))
}
