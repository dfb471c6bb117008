// The problems that the page points out.
import ./crowding { Squeeze }
import ./display { Display, Showing }
import ./garden { Garden }
import ./month { Month, runs }
import ./species { Year }

// A group whose flowers are mostly out of sight in some months. `worst` is the month in which the
// smallest share is seen, and `culprit` is the group that hides the most then.
pub data HiddenGroup { months: List<Month>, worst: Month, showing: Showing, culprit: Int }

// The group has flowers that month, and at least half of them are hidden.
spec fn is_spoiled(group: Int, display: Display) -> Bool {
  display.showing(group) is some(it)
    and it.behind.size > 0
    and 2 * it.behind.size >= it.seen + it.behind.size
}

spec fn thousandths_seen(showing: Showing) -> Int {
  1000 * showing.seen / (showing.seen + showing.behind.size)
}

// A warning has just the months in which its group is mostly hidden. Its counts are those of the
// worst of them, and no group is in the way of more of those flowers than its culprit.
spec fn is_fair(warning: HiddenGroup, displays: [Display]) -> Bool {
  group = warning.showing.group
  has_just_its_months = every month: Month {
    warning.months.has(month) == any it in displays { it.month == month and is_spoiled(group, it) }
  }

  quotes_one_of_them = any it in displays {
    it.month == warning.worst and is_spoiled(group, it) and it.showing(group) == warning.showing
  }

  none_is_worse = every it in displays {
    if is_spoiled(group, it) and it.showing(group) is some(showing) {
      thousandths_seen(warning.showing) <= thousandths_seen(showing)
    }
  }

  blames_the_right_group = warning.showing.hidden_by(warning.culprit) > 0 and every suspect: Int {
    warning.showing.hidden_by(suspect) <= warning.showing.hidden_by(warning.culprit)
  }

  has_just_its_months and quotes_one_of_them and none_is_worse and blames_the_right_group
}

pub fn hidden_groups(garden: Garden, displays: [Display]) -> List<HiddenGroup> {
  claim every group, _ in garden.groups {
    (any warning in result { warning.showing.group == group })
      == any display in displays { is_spoiled(group, display) }
  }

  claim every warning in result {
    garden.groups.has(warning.showing.group) and is_fair(warning, displays)
  }

  garden.groups.keys().filter_map(group => hidden_group(group, displays))
}

fn hidden_group(group: Int, displays: [Display]) -> HiddenGroup? {
  claim (result is not none) == any display in displays { is_spoiled(group, display) }
  claim if result is some(warning) {
    warning.showing.group == group and is_fair(warning, displays)
  }

  spoiled = displays
    .filter_map(display => display.showing(group).map(it => (display.month, it)))
    .filter(((_, showing)) => showing.is_mostly_hidden())
  (worst, showing) = try spoiled.min_by(((_, it)) => 1000 * it.seen / it.total())
  culprit = showing.worst_blocker() else panic("a hidden flower has a plant in its way")
  HiddenGroup { months: spoiled.map(((month, _)) => month), worst, showing, culprit }
}

// Unbroken runs of months in which no flower can be seen.
pub fn bare_spells(displays: [Display]) -> List<List<Month>> {
  claim every month: Month {
    (any spell in result { spell.has(month) })
      == any display in displays { display.month == month and display.seen == 0 }
  }

  runs(displays.filter(display => display.is_bare()).map(display => display.month))
}

// Two groups that will crowd each other, with the lower number first. They're the same if a group
// crowds itself.
pub data CrowdedGroups { first: Int, second: Int, from: Year }

spec fn is_about(warning: CrowdedGroups, squeeze: Squeeze) -> Bool {
  (warning.first == squeeze.a.group and warning.second == squeeze.b.group)
    or (warning.first == squeeze.b.group and warning.second == squeeze.a.group)
}

pub fn crowded_groups(squeezes: [Squeeze]) -> List<CrowdedGroups> {
  // Every crowded pair is warned of in time, and every warning's year is a real pair's.
  claim every squeeze in squeezes {
    any warning in result { is_about(warning, squeeze) and warning.from <= squeeze.from }
  }

  claim every warning in result {
    any squeeze in squeezes { is_about(warning, squeeze) and warning.from == squeeze.from }
  }

  // No two groups are reported twice, in either order.
  claim every warning in result { warning.first <= warning.second }
  claim every later in 0..result.size {
    every earlier in 0..later {
      result[earlier].first != result[later].first or result[earlier].second != result[later].second
    }
  }

  var found = List<CrowdedGroups>()
  soonest_first = squeezes.sorted_by(it => it.from)
  for done, squeeze in soonest_first {
    invariant every warning in found {
      every later in soonest_first[done..] { warning.from <= later.from }
    }

    (first, second) = (min(squeeze.a.group, squeeze.b.group), max(squeeze.a.group, squeeze.b.group))
    if found.any(it => it.first == first and it.second == second) { continue }
    found.push(CrowdedGroups { first, second, from: squeeze.from })
  }

  found
}

// Which of the groups that a warning names to offer to move. They may be the same one.
pub fn group_to_move(garden: Garden, preferred: Int, other: Int) -> Int? {
  claim (result is none) == (garden.is_in_ground(preferred) and garden.is_in_ground(other))
  claim if result is some(group) {
    not garden.is_in_ground(group)
      and (group == preferred or (group == other and garden.is_in_ground(preferred)))
  }

  [preferred, other].first_where(group => not garden.is_in_ground(group))
}

// A group that hasn't room for all its plants. `fitted` is how many it has.
pub data ShortGroup { group: Int, fitted: Int, wanted: Int }

pub fn short_groups(garden: Garden) -> List<ShortGroup> {
  claim every it in result {
    it.fitted == garden.bed.plants.count(plant => plant.group == it.group)
      and garden.groups.get(it.group)?.count == it.wanted
      and it.fitted < it.wanted
  }

  claim every number, group in garden.groups {
    garden.bed.plants.count(plant => plant.group == number) >= group.count
      or any it in result { it.group == number }
  }

  var found = List<ShortGroup>()
  for number, group in garden.groups {
    fitted = garden.bed.count_of(number)
    if fitted < group.count {
      found.push(ShortGroup { group: number, fitted, wanted: group.count })
    }
  }

  found
}

// The spots that are inside the bed, by their places in the list.
pub fn spots_in_bed(garden: Garden) -> List<Size> {
  claim every index in result { index < garden.spots.size }
  claim every index in 0..garden.spots.size {
    result.count(it => it == index)
      == if garden.bed.outline.surrounds(garden.spots[index].at) { 1 } else { 0 }
  }

  var found = List<Size>()
  for index, spot in garden.spots {
    if garden.bed.outline.surrounds(spot.at) { found.push(index) }
  }

  found
}
