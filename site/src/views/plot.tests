import json
import random
import test_tabs { BrowserTab, css }
import ../helpers { drag_to, open_with, pixels_to, point_to, saved_plan, storage_key, tally }
import ../rules/example { example_garden }
import ../rules/garden { Spot }
import ../rules/outline { Point }
import ../rules/samples { bed_with, bulb, giant, group_of, pink, pink_behind_giant, with_in_ground }
import ../rules/shapes { Shape }
import ../state/panels { Side }

with test_tabs

fn pick_up_and_carry(tab: BrowserTab, from: (Int, Int), to: (Int, Int)) {
  point_to(tab, from.0, from.1)
  tab.pointer_down()
  point_to(tab, to.0, to.1)
}

fn place_of(tab: BrowserTab, group: Int) -> Point { saved_plan(tab).bed.plants_of(group)[0].at }

type Device = mouse | phone

// The marker is taken off center, and goes a long way round so that it's never just a click.
fn drop_path(tab: BrowserTab, device: Device, place: Point) {
  (x, y) = pixels_to(tab, place.x, place.y)
  if device == :phone {
    tab.finger_down("Move Path", 9.0, 18.0)
    tab.finger_move(css("#plan"), x, y + 20.0)
    tab.finger_move(css("#plan"), x, y)
    tab.finger_up()
  } else {
    tab.point_at("Move Path", 9.0, 18.0)
    tab.pointer_down()
    tab.point_at(css("#plan"), x, y + 20.0)
    tab.point_at(css("#plan"), x, y)
    tab.pointer_up()
  }
}

test "the plan draws each plant where it stands, as wide as it is that year" {
  tab = open_with(pink_behind_giant())
  expect tab.attribute(css("#plan [data-species=Giant]"), "transform") == "translate(200 150)"
  expect tab.attribute(css("#plan [data-species=Giant] .reach"), "r") == "60"
  tab.type("Year", "1")
  expect tab.attribute(css("#plan [data-species=Giant] .reach"), "r") == "30"
}

test "the view follows a drag, which is saved as one step when it's dropped" {
  tab = open_with(pink_behind_giant())
  pick_up_and_carry(tab, (200, 30), (100, 100))
  point_to(tab, 50, 150)
  expect tally(tab) == "13 flowers in view" and saved_plan(tab) == pink_behind_giant()
  tab.pointer_up()
  expect place_of(tab, 1).distance(Point { x: 50, y: 150 }) <= 2.0
  tab.click("Undo")
  expect saved_plan(tab) == pink_behind_giant() and tab.is_disabled("Undo")
}

test "a click selects a group and moves nothing" {
  tab = open_with(pink_behind_giant())
  pick_up_and_carry(tab, (230, 150), (231, 150))
  tab.pointer_up()
  expect tab.attribute("Group 2, Giant", "aria-pressed") == "true" and tab.is_disabled("Undo")
}

test "a group that's dragged off the bed stays where it last fitted" {
  tab = open_with(pink_behind_giant())
  pick_up_and_carry(tab, (200, 30), (30, 30))
  point_to(tab, -28, -28)
  tab.pointer_up()
  expect place_of(tab, 1).distance(Point { x: 30, y: 30 }) <= 2.0
}

test "a dormant plant keeps its ground when another is dropped on it" {
  tab = open_with(bed_with([group_of(1, bulb, 100, 100), group_of(1, pink, 300, 100)]))
  expect tab.count(css("#plan .dormant[data-species=Bulb]")) == 1
  pick_up_and_carry(tab, (300, 100), (100, 100))
  tab.pointer_up()
  expect place_of(tab, 1) == Point { x: 100, y: 100 }
  expect 13.0 <= place_of(tab, 2).distance(place_of(tab, 1)) <= 30.0
}

test "a touch that the browser takes over leaves the plan as it was" {
  tab = open_with(pink_behind_giant())
  tab.finger_down("Group 1, Pink", 5.0, 5.0)
  tab.finger_move(css("#plan"), 100.0, 250.0)
  expect tally(tab) == "13 flowers in view"
  tab.cancel_touch()
  expect tally(tab) == "0 flowers in view, 13 hidden" and tab.is_disabled("Undo")
}

test "the arrow keys move a group or a spot" {
  tab = open_with(pink_behind_giant())
  tab.press_in("Group 1, Pink", "right")
  tab.press_in("Group 1, Pink", "shift+left")
  tab.press_in("Move Path", "down")
  expect place_of(tab, 1) == Point { x: 160, y: 30 }
  expect saved_plan(tab).spots[0].at == Point { x: 200, y: 510 }
}

// The corner shape leaves out the front right of the bed, where the pink was.
test "the arrow keys can bring back a group that a new shape has left outside" {
  var garden = bed_with([group_of(1, pink, 380, 190)])
  garden.reshape(Shape.corner.filling(garden.bed.outline.bounds()))
  expect garden.bed.plants.is_empty()
  tab = open_with(garden)
  for _ in 0..3 { tab.press_in("Group 1, Pink", "shift+up") }
  expect saved_plan(tab).bed.plants.map(plant => plant.at) == [Point { x: 380, y: 40 }]
}

test "crowded plants are ringed from the year that they meet" {
  tab = open_with(bed_with([
    group_of(1, giant, 200, 100),
    group_of(1, bulb, 215, 100),
    group_of(1, pink, 50, 50),
  ]))
  expect tab.count(css(".crowded")) == 2
  tab.type("Year", "2")
  expect tab.count(css(".crowded")) == 2
  tab.type("Year", "1")
  expect tab.count(css(".crowded")) == 0
}

test "Escape or Undo in the middle of a drag gives it up, and nothing else" {
  tab = open_with(pink_behind_giant())
  tab.press_in("Group 2, Giant", "up")
  before = saved_plan(tab)
  pick_up_and_carry(tab, (200, 30), (50, 150))
  tab.press(each("escape", "ctrl+z"))
  point_to(tab, 60, 150)
  tab.pointer_up()
  expect saved_plan(tab) == before and tally(tab) == "0 flowers in view, 13 hidden"
}

test "a plant can be selected in the view" {
  tab = open_with(bed_with([group_of(1, giant, 200, 100)]))
  box = tab.bounding_box(css("#scene .plant"))
  tab.point_at(css("#scene .plant"), box.width / 2.0, box.height / 2.0)
  tab.pointer_down()
  tab.pointer_up()
  expect tab.is_visible("1. Giant") and tab.count(css(".pointers")) == 1
}

test "a group in the ground is marked, and a click selects it with no complaint" {
  tab = open_with(with_in_ground(pink_behind_giant(), [2]))
  expect tab.count(css(".label svg")) == 1 and tab.count(css("#plan .ground")) == 1
  expect tab.attribute(css("#plan [data-species=Giant] .ground"), "r") == "30"
  expect tab.attribute("Group 2, Giant", "aria-description") == "In the ground"
  expect tab.attribute("Group 1, Pink", "aria-description") is none
  tab.click("Group 2, Giant")
  expect tab.is_visible("2. Giant") and tab.count(css(".toast")) == 0
}

type Attempt = drag | arrow | delete | backspace

test "a group in the ground isn't dragged, nudged or removed until it's unticked" {
  set_time_limit(120s)
  attempt = each(Attempt.drag, :arrow, :delete, :backspace)
  garden = with_in_ground(pink_behind_giant(), [2])
  tab = open_with(garden)
  tab.click("Group 2, Giant")
  for is_ticked in [true, false] {
    match attempt {
      :drag => {
        pick_up_and_carry(tab, (230, 150), (330, 100))
        tab.pointer_up()
      }
      :arrow => tab.press_in("Group 2, Giant", "left")
      :delete | :backspace => tab.press_in("Group 2, Giant", attempt.name)
    }

    expect (saved_plan(tab).bed == garden.bed) == is_ticked
    expect tab.count(css(".toast")) == 1
    if is_ticked {
      expect saved_plan(tab) == garden and tab.is_disabled("Undo")
      expect tab.is_visible("Giant (2) stays where it is. Untick “In the ground” first.")
      tab.click("In the ground")
    }
  }
}

test "a group that another tab ticks in the middle of a drag stays where it was" {
  tab = open_with(pink_behind_giant())
  pick_up_and_carry(tab, (200, 30), (50, 150))
  ticked = with_in_ground(pink_behind_giant(), [1])
  tab.store(:local, storage_key, json.encode(ticked))
  if each(false, true) { point_to(tab, 60, 150) }
  tab.pointer_up()
  expect saved_plan(tab) == ticked and tally(tab) == "0 flowers in view, 13 hidden"
}

test "the example's spots land where they're dropped, under every panel, and a click moves neither" {
  set_time_limit(120s)
  tab = open_with(example_garden())
  tab.resize(1366, 850)
  tab.click(each("Advice", "Plants", "Bed", "Spots"))
  for index, place in [Point { x: 360, y: -25 }, Point { x: 745, y: 130 }] {
    marker = "Move {example_garden().spots[index].name}"
    tab.click(marker)
    expect saved_plan(tab) == example_garden()
    drag_to(tab, marker, place.x, place.y)
    expect saved_plan(tab).spots[index].at.distance(place) <= 3.0
    expect tab.count(css("[data-kind=inside]")) == 0
    tab.click("Undo")
    expect saved_plan(tab) == example_garden() and tab.is_disabled("Undo")
  }
}

// Opening a browser is slow, so each one has several drops drawn for it.
test "a spot lands where it's dropped, wherever it was and whichever panel is showing" {
  set_time_limit(120s)
  (side, device) = (Side.all[each(0..Side.all.size)], each(Device.mouse, :phone))
  var garden = bed_with([]), dice = random.new(u64(2 * Int(side) + Int(device)))
  tab = open_with(garden)
  if device == :phone { tab.resize(390, 1000) }
  tab.click(side.label)
  for reach in [3800, 2000, 1000, 500, 300, 200, 100] {
    from = Point { x: 200 - reach + dice.below(2 * reach), y: 100 - reach + dice.below(2 * reach) }
    to = Point { x: dice.below(450) - 25, y: dice.below(250) - 25 }
    garden.set_spot(0, Spot { ..garden.spots[0], at: from })
    tab.store(:local, storage_key, json.encode(garden))
    centimeters_per_pixel = 400.0 / tab.bounding_box(css("#plan .soil")).width
    drop_path(tab, device, to)

    // It's right to the centimeter, or to the pixel on a plan of a whole garden.
    expect saved_plan(tab).spots[0].at.distance(to) <= 1.0 + 2.0 * centimeters_per_pixel
  }
}

// Path's marker is held at the frame's edge, which is nearly 3 m from the spot.
test "a press that barely moves leaves a distant spot alone, and the keys move it from where it is" {
  tab = open_with(bed_with([]))
  tab.point_at("Move Path", 13.0, 13.0)
  tab.pointer_down()
  tab.point_at("Move Path", 15.0, 14.0)
  tab.pointer_up()
  expect tab.is_disabled("Undo")
  tab.press_in("Move Path", "up")
  tab.press_in("Move Path", "shift+left")
  expect saved_plan(tab).spots[0].at == Point { x: 150, y: 490 }
}
