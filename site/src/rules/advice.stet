// The problems that the page points out.
import ./crowding { Squeeze }
import ./display { Display, Showing }
import ./garden { Garden }
import ./month { Month, runs }
import ./species { Year }

// A group whose flowers are mostly out of sight in some months. `worst` is the month in which the
// smallest share is seen, and `culprit` is the group that hides the most then.
pub data HiddenGroup { months: List<Month>, worst: Month, showing: Showing, culprit: Int }

pub fn hidden_groups(garden: Garden, displays: [Display]) -> List<HiddenGroup> {
  garden.groups.keys().filter_map(group => hidden_group(group, displays))
}

fn hidden_group(group: Int, displays: [Display]) -> HiddenGroup? {
  spoiled = displays
    .filter_map(display => display.showing(group).map(it => (display.month, it)))
    .filter(((_, showing)) => showing.is_mostly_hidden())
  (worst, showing) = try spoiled.min_by(((_, it)) => 1000 * it.seen / it.total())
  culprit =
    try showing.behind.max_by(candidate => showing.behind.count(other => other == candidate))
  HiddenGroup { months: spoiled.map(((month, _)) => month), worst, showing, culprit }
}

// Unbroken runs of months in which no flower can be seen.
pub fn bare_spells(displays: [Display]) -> List<List<Month>> {
  runs(displays.filter(display => display.is_bare()).map(display => display.month))
}

// Two groups that will crowd each other, with the lower number first. They're the same if a group
// crowds itself.
pub data CrowdedGroups { first: Int, second: Int, from: Year }

pub fn crowded_groups(squeezes: [Squeeze]) -> List<CrowdedGroups> {
  var found = List<CrowdedGroups>()
  for squeeze in squeezes.sorted_by(it => it.from) {
    (first, second) = (min(squeeze.a.group, squeeze.b.group), max(squeeze.a.group, squeeze.b.group))
    if found.any(it => it.first == first and it.second == second) { continue }
    found.push(CrowdedGroups { first, second, from: squeeze.from })
  }

  found
}

// A group that hasn't room for all its plants.
pub data ShortGroup { group: Int, planted: Int, wanted: Int }

pub fn short_groups(garden: Garden) -> List<ShortGroup> {
  garden.groups
    .map((number, group) => ShortGroup {
      group: number,
      planted: garden.bed.plants_of(number).size,
      wanted: group.count,
    })
    .filter(it => it.planted < it.wanted)
}
