import ../moves { after_move, without_corner }
import ../outline { Bounds }
import ../placing { improve, with_new_group }
import ../samples {
  Few, Kind, SampleGroup, SampleGroups, bed_from, group_of, on_path, places, with_in_ground,
}
import ../shapes { Shape }
import ../spacing { spaced_out }

type Shift = Int where -120 <= it <= 120

type Change =
  | tick(Few)
  | untick(Few)
  | set(Few, SampleGroup)
  | remove(Few)
  | drag(Few, Shift, Shift)
  | drag_corner(Few, Shift, Shift)
  | drag_edge(Few, Shift, Shift)
  | remove_corner(Few)
  | reshape(Shape, Shift)
  | respread(Kind, Spread)
  | swap(Kind, Kind)
  | add(Kind)
  | find_place(Few)
  | space_out(Few)

type Changes = List<Change> where it.size <= 8

fn after_change(take garden: Garden, change: Change) -> Garden? {
  viewer = on_path(garden)
  match change {
    :tick(number) => garden.mark_in_ground(number, 1)
    :untick(number) => garden.unmark_in_ground(number)
    :set(number, it) => garden.set_group(number, group_of(it.count, it.species, it.x, it.y))
    :remove(number) => garden.remove_group(number)
    :drag(number, dx, dy) => return after_move(garden, :group(number), F64(dx), F64(dy))
    :drag_corner(number, dx, dy) => return after_move(garden, :corner(number % 3), F64(dx), F64(dy))
    :drag_edge(number, dx, dy) => return after_move(garden, :edge(number % 3), F64(dx), F64(dy))
    :remove_corner(number) => return without_corner(garden, number % 4)
    :reshape(shape, left) =>
      garden.reshape(shape.filling(Bounds { left, top: 0, right: 400, bottom: 200 }))
    :respread(kind, spread) =>
      garden.set_species(kind, Species { ..garden.species_for(kind), spread })
    :swap(from, to) => garden.swap_species(from, to)
    :add(kind) => return with_new_group(garden, kind, viewer)
    :find_place(number) => return improve(garden, number, viewer, 3)
    :space_out(number) => return spaced_out(garden, number)
  }

  garden
}

test "whatever is done, a group in the ground has the same plants, and the plan can be read back" (
  samples: SampleGroups,
  changes: Changes,
) {
  set_time_limit(120s)
  var garden = with_in_ground(bed_from(samples), [1, 2, 5])
  for change in changes {
    changed = (after_change(garden, change) catch _ { continue }) else continue
    for number, _ in garden.in_ground {
      expect places(changed, number) == places(garden, number)
      expect changed.groups.get(number) == garden.groups.get(number)
      expect changed.is_in_ground(number) == (change != :untick(number))
    }

    if change is :tick(_) | :untick(_) { expect changed.bed == garden.bed }
    expect json.try_decode<Garden>(json.encode(changed)) == changed
    garden = changed
  }
}
