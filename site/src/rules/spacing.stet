// Gives a group that crowds itself its normal spacing.
import ./crowding { do_groups_crowd }
import ./garden { Garden }
import ./group { Group }
import ./species { Year }

// No group has lost a plant, and no two groups are crowded in a year when they weren't.
spec fn is_no_worse(after: Garden, before: Garden) -> Bool {
  keeps_its_plants = every number, _ in before.groups {
    after.bed.count_of(number) >= before.bed.count_of(number)
  }

  keeps_its_room = every first: Int {
    every second: Int {
      every year: Year {
        if first != second and do_groups_crowd(after, first, second, year) {
          do_groups_crowd(before, first, second, year)
        }
      }
    }
  }

  keeps_its_plants and keeps_its_room
}

pub fn spaced_out(garden: Garden, number: Int, group: Group) -> Garden {
  claim is_no_worse(result, garden)

  var spaced = garden
  spaced.set_group(number, Group { ..group, spacing: :normal })
  spaced
}
