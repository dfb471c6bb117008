// Gives a group that crowds itself its normal spacing, unless that would make the plan worse.
import ./advice { CrowdedGroups, ShortGroup, crowded_groups }
import ./crowding { do_groups_crowd, squeezes_in, squeezes_tell }
import ./garden { Garden }
import ./group { Group }
import ./species { Year }

// No group has lost a plant, and no two groups are crowded in a year when they weren't.
spec fn is_no_worse(after: Garden, before: Garden) -> Bool {
  keeps_its_plants = every number, _ in before.groups {
    after.bed.count_of(number) >= before.bed.count_of(number)
  }

  keeps_its_room = every first: Int {
    every second: Int {
      every year: Year {
        if first != second and do_groups_crowd(after, first, second, year) {
          do_groups_crowd(before, first, second, year)
        }
      }
    }
  }

  keeps_its_plants and keeps_its_room
}

// The groups that would lose plants, and the pairs that would be newly crowded, or crowded sooner.
pub data Harm { short: List<ShortGroup>, crowded: List<CrowdedGroups> }

// Whether two groups are listed, in either order, as crowded by a year.
fn is_listed(pairs: [CrowdedGroups], first: Int, second: Int, year: Year) -> Bool {
  pairs.any(
    it => it.first == min(first, second) and it.second == max(first, second) and it.from <= year
  )
}

// The pairs of different groups that will crowd each other.
fn crowded_neighbors(garden: Garden) -> List<CrowdedGroups> {
  claim every it in result { it.first < it.second }
  claim every first: Int {
    every second: Int {
      every year: Year {
        first == second
          or do_groups_crowd(garden, first, second, year) == is_listed(result, first, second, year)
      }
    }
  }

  pairs = crowded_groups(squeezes_in(garden)).filter(it => it.first != it.second)
  prove every first: Int {
    every second: Int {
      every year: Year {
        first == second
          or do_groups_crowd(garden, first, second, year) == is_listed(pairs, first, second, year)
      }
    }
  } by {
    squeezes_tell(garden, first, second, year)
  }

  pairs
}

fn harm_of(after: Garden, before: Garden) -> Harm? {
  claim (result is none) == is_no_worse(after, before)

  known = crowded_neighbors(before)
  crowded =
    crowded_neighbors(after).filter(it => not is_listed(known, it.first, it.second, it.from))
  prove every it in crowded {
    do_groups_crowd(after, it.first, it.second, it.from)
      and not do_groups_crowd(before, it.first, it.second, it.from)
  }

  short = before.groups
    .map((number, group) => ShortGroup {
      group: number,
      fitted: after.bed.count_of(number),
      wanted: group.count,
    })
    .filter(it => it.fitted < before.bed.count_of(it.group))
  if short.is_empty() and crowded.is_empty() { return none }
  Harm { short, crowded }
}

fn with_normal_spacing(take garden: Garden, number: Int) -> Garden {
  claim if not (old garden).is_in_ground(number)
      and (old garden).groups.get(number) is some(group) {
    result.groups.get(number) == Group { ..group, spacing: :normal }
  }

  if garden.groups.get(number) is some(group) {
    garden.set_group(number, Group { ..group, spacing: :normal })
  }

  garden
}

// Fails with the harm that it would do, if there's any.
pub fn spaced_out(garden: Garden, number: Int) -> Garden {
  claim if succeeds {
    is_no_worse(result, garden) and result == with_normal_spacing(garden, number)
  }

  claim if succeeds { result.keeps_what_is_in_ground(garden) }
  claim if fails { not is_no_worse(with_normal_spacing(garden, number), garden) }

  spaced = with_normal_spacing(garden, number)
  if harm_of(spaced, garden) is some(harm) { fail harm }
  spaced
}
