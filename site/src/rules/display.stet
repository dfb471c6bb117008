// Each month's display: the flowers that are both blooming and in view, group by group.
import ./garden { Garden }
import ./month { Month }
import ./sight { Sighting, Viewer, look }
import ./species { Year }

// One group's flowers in one month. For each flower that's hidden, `behind` has the groups that are
// in its way.
pub data Showing { group: Int, species: Int, seen: Int, behind: List<List<Int>> }
  where seen >= 0 and behind.all(groups => not groups.is_empty())

pub fn Showing.total(self) -> Int { @seen + @behind.size }

pub fn Showing.hidden_by(self, group: Int) -> Int { @behind.count(groups => groups.has(group)) }

// The group that's in the way of the most flowers.
pub fn Showing.worst_blocker(self) -> Int? {
  claim (result is none) == every groups in @behind { groups.is_empty() }
  claim if result is some(worst) {
    @hidden_by(worst) > 0 and every other: Int { @hidden_by(other) <= @hidden_by(worst) }
  }

  suspects = Set.of(@behind.flat_map(groups => groups)).keys()
  suspects.max_by(group => @hidden_by(group))
}

// This is worth a warning: at least half of the flowers are out of sight.
pub fn Showing.is_mostly_hidden(self) -> Bool { not @behind.is_empty() and @behind.size >= @seen }

// `showings` has just the groups that are in bloom.
pub data Display { month: Month, seen: Int, hidden: Int, showings: List<Showing> }

pub fn Display.is_bare(self) -> Bool { @seen == 0 }

pub fn Display.showing(self, group: Int) -> Showing? {
  claim if result is some(found) { found.group == group and @showings.has(found) }
  claim (result is none) == every it in @showings { it.group != group }

  @showings.first_where(it => it.group == group)
}

spec fn seen_in(group: Int, sightings: [Sighting]) -> Int {
  sightings.sum(it => if it.figure.plant.group == group { it.seen } else { 0 })
}

spec fn hidden_in(group: Int, sightings: [Sighting]) -> Int {
  sightings.sum(it => if it.figure.plant.group == group { it.hidden.size } else { 0 })
}

// How many of a group's flowers have one of the blocker's plants in their way.
spec fn hidden_behind(blocker: Int, group: Int, sightings: [Sighting]) -> Int {
  sightings.sum(it => if it.figure.plant.group == group {
    it.hidden.count(hidden => any plant in hidden.behind { plant.group == blocker })
  } else {
    0
  })
}

// A showing counts its own group's flowers, and blames just the groups that hide each one.
spec fn is_tally_of(showing: Showing, sightings: [Sighting]) -> Bool {
  showing.seen == seen_in(showing.group, sightings)
    and showing.behind.size == hidden_in(showing.group, sightings)
    and every blocker: Int {
      showing.hidden_by(blocker) == hidden_behind(blocker, showing.group, sightings)
    }
}

fn showing_of(group: Int, species: Int, sightings: [Sighting]) -> Showing {
  claim result.group == group and result.species == species
  claim is_tally_of(result, sightings)

  var seen = 0, behind = List<List<Int>>()
  for done, sighting in sightings {
    invariant behind.size == hidden_in(group, sightings[..done])
    invariant every blocker: Int {
      behind.count(groups => groups.has(blocker))
        == hidden_behind(blocker, group, sightings[..done])
    }

    if sighting.figure.plant.group != group { continue }
    seen += sighting.seen
    behind.append(sighting.hidden.map(hidden => hidden.behind.map(plant => plant.group)))
  }

  Showing { group, species, seen, behind }
}

pub fn display_of(garden: Garden, viewer: Viewer, month: Month, year: Year) -> Display {
  spec view_of_bed = look(garden, viewer, month, year)
  claim result.month == month
  claim result.seen == view_of_bed.sum(sighting => sighting.seen)
  claim result.hidden == view_of_bed.sum(sighting => sighting.hidden.size)
  claim every showing in result.showings {
    garden.groups.get(showing.group)?.species == showing.species
      and is_tally_of(showing, view_of_bed)
  }

  // A group has a showing just when it has flowers, whether they're seen or not.
  claim every group, _ in garden.groups {
    (result.showing(group) is not none)
      == (seen_in(group, view_of_bed) + hidden_in(group, view_of_bed) > 0)
  }

  // A month is bare just when no plant has a flower in view.
  claim result.is_bare() == every sighting in view_of_bed { sighting.seen == 0 }

  sightings = look(garden, viewer, month, year)
  showings = garden.groups.map((number, group) => showing_of(number, group.species, sightings))
  Display {
    month,
    seen: sightings.sum(sighting => sighting.seen),
    hidden: sightings.sum(sighting => sighting.hidden.size),
    showings: showings.filter(showing => showing.total() > 0),
  }
}

// The twelve displays, from January on.
pub fn displays_of(garden: Garden, viewer: Viewer, year: Year) -> List<Display> {
  claim result.size == 12
  claim every month: Month {
    result[Int(month)] == display_of(garden, viewer, month, year)
  }

  Month.all.map(month => display_of(garden, viewer, month, year))
}
