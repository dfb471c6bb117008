import json
import random
import test_tabs { BrowserTab, css }
import ../helpers {
  click_arrow, drag_to, enter, open_at, plants_in_view, point_to, saved_plan, storage_key,
}
import ../rules/catalog { catalog }
import ../rules/example { empty_garden, example_garden }
import ../rules/outline { Point }
import ../rules/samples { bed_with, giant, group_of, pink, with_in_ground }

with test_tabs

fn pink_at_the_right() -> Garden { bed_with([group_of(1, pink, 380, 100)]) }

fn corners(tab: BrowserTab) -> List<Point> { saved_plan(tab).bed.outline.corners }

fn step(tab: BrowserTab, field: Str, centimeters: Int) {
  tab.focus(field)
  for _ in 0..centimeters.abs() {
    tab.press(if centimeters > 0 { "up" } else { "down" })
  }
}

fn widths_undone(tab: BrowserTab) -> List<Text> {
  var widths = [tab.value("Width in cm")].list()
  while tab.is_enabled("Undo") {
    tab.click("Undo")
    widths.push(tab.value("Width in cm"))
  }

  widths
}

test "the bed takes a new size, and loses the plants that are left outside" {
  tab = open_at("Bed", pink_at_the_right())
  expect tab.is_visible("The bed covers 8.0 m².")
  enter(tab, "Width in cm", "250")
  expect tab.is_visible("The bed covers 5.0 m².") and plants_in_view(tab, "Pink") == 0
  enter(tab, "Width in cm", "500")
  enter(tab, "Depth in cm", "300")
  expect tab.is_visible("The bed covers 15.0 m².") and plants_in_view(tab, "Pink") == 1
}

// The pink's ground touches the back edge, and the depth is an odd number.
test "a new width leaves the back and front edges where they are" {
  var garden = bed_with([group_of(1, pink, 200, 10)])
  garden.reshape(Shape.straight.filling(Bounds { left: 0, top: 0, right: 400, bottom: 125 }))
  tab = open_at("Bed", garden)
  enter(tab, "Width in cm", "500")
  expect saved_plan(tab).bed.outline.bounds()
    == Bounds { left: -50, top: 0, right: 450, bottom: 125 }
  expect saved_plan(tab).bed.plants == garden.bed.plants
}

test "a size that's blank or silly changes nothing" {
  tab = open_at("Bed", pink_at_the_right())
  enter(tab, "Width in cm", each("", "4", "99999"))
  expect tab.is_visible("The bed covers 8.0 m².") and tab.is_disabled("Undo")
}

// Sixteen corners on an ellipse of 4 m by 2 m enclose 8 × 2 × 1 × sin 22.5° square meters.
test "a shape fills the bed's width and depth" {
  tab = open_at("Bed", pink_at_the_right())
  tab.click("Island")
  expect tab.is_visible("The bed covers 6.1 m².")
}

test "a corner can be dragged, and so can a new one out of an edge" {
  tab = open_at("Bed", pink_at_the_right())
  drag_to(tab, "Corner 4", 60, 180)
  expect corners(tab)[3].distance(Point { x: 60, y: 180 }) <= 2.0
  drag_to(tab, "New corner after 1", 200, 50)
  expect corners(tab).size == 5 and corners(tab)[1].distance(Point { x: 200, y: 50 }) <= 2.0
}

test "the arrow keys pull one new corner out of an edge, however often they're pressed" {
  tab = open_at("Bed", pink_at_the_right())
  edge = each(1, 4)
  tab.focus("New corner after {edge}")
  for _ in 0..3 {
    tab.press(if edge == 1 { "up" } else { "left" })
  }

  expect corners(tab).size == 5
  expect corners(tab)[edge]
    == if edge == 1 { Point { x: 200, y: -30 } } else { Point { x: -30, y: 100 } }
}

test "a bed can have 40 corners, and no more" {
  set_time_limit(120s)
  tab = open_at("Bed", empty_garden(catalog()))
  tab.click("Straight")
  for _ in 0..36 { tab.press_in("New corner after 1", "up") }
  full = saved_plan(tab)
  expect corners(tab).size == 40
  tab.press_in("New corner after 1", "up")
  expect saved_plan(tab) == full
}

test "the outline can't be made to cross itself" {
  tab = open_at("Bed", pink_at_the_right())
  drag_to(tab, "Corner 1", 430, 100)
  expect tab.is_disabled("Undo")
}

// The fourth corner is half a centimeter from the first edge, and would be rounded to its other
// side.
test "a size that would make the outline cross itself is refused" {
  var garden = bed_with([])
  notched = [(0, 0), (400, 100), (400, 200), (190, 48), (0, 200)]
  expect garden.reshape(Outline { corners: notched.map(((x, y)) => Point { x, y }) })
  tab = open_at("Bed", garden)
  enter(tab, "Depth in cm", "60")
  expect tab.is_visible("Part of the bed would be too narrow, so it hasn't changed.")
  expect saved_plan(tab) == garden and tab.value("Depth in cm") == "200"
}

test "corners can be removed until three are left" {
  tab = open_at("Bed", pink_at_the_right())
  tab.double_click("Corner 4")
  expect tab.is_visible("The bed covers 4.0 m².")
  tab.press_in("Corner 1", "delete")
  expect corners(tab).size == 3 and tab.is_visible("The bed needs that corner to keep a shape.")
}

test "a depth that would cut into the rose is refused once that's in the ground" {
  garden = with_in_ground(example_garden(), [1])
  tab = open_at("Bed", garden)
  enter(tab, "Depth in cm", "200")
  expect tab.is_visible("That outline would cut into what's in the ground: Shrub rose (1).")
  expect saved_plan(tab) == garden and tab.value("Depth in cm") == "260"
}

type Cut = width | shape | corner_drag | edge_drag | corner_key | edge_key | corner_removal

// Groups 1 and 2 touch the right edge, near the front. Group 3 is there too but can be dug up, and
// group 4 is well clear.
test "every way of cutting into plants in the ground is refused, and names just their groups" {
  set_time_limit(120s)
  garden = with_in_ground(
    bed_with([
      group_of(1, pink, 390, 190),
      group_of(1, pink, 390, 150),
      group_of(1, pink, 390, 110),
      group_of(1, giant, 150, 60),
    ]),
    [4, 2, 1],
  )
  tab = open_at("Bed", garden)
  match each(Cut.width, :shape, :corner_drag, :edge_drag, :corner_key, :edge_key, :corner_removal) {
    :width => enter(tab, "Width in cm", "398")
    :shape => tab.click("Island")
    :corner_drag => drag_to(tab, "Corner 3", 350, 200)
    :edge_drag => drag_to(tab, "New corner after 2", 350, 100)
    :corner_key => tab.press_in("Corner 3", "left")
    :edge_key => tab.press_in("New corner after 2", "left")
    :corner_removal => tab.double_click("Corner 3")
  }

  expect tab.is_visible("That outline would cut into what's in the ground: Pink (1), Pink (2).")
  expect saved_plan(tab) == garden and tab.is_disabled("Undo")
}

test "a corner that's dragged over a plant in the ground and clear again is taken, with no complaint" {
  garden = with_in_ground(pink_at_the_right(), [1])
  tab = open_at("Bed", garden)
  tab.hover("Corner 3")
  tab.pointer_down()
  point_to(tab, 300, 200)
  point_to(tab, 430, 200)
  tab.pointer_up()
  expect corners(tab)[2].distance(Point { x: 430, y: 200 }) <= 2.0 and tab.count(css(".toast")) == 0
}

test "an island that's stepped down to 400 is the oval that typing gives, and one Undo from 720" {
  set_time_limit(120s)
  tab = open_at("Bed", empty_garden(catalog()))
  tab.click("Island")
  island = saved_plan(tab)
  step(tab, "Width in cm", -320)
  expect tab.is_visible("The bed covers 8.0 m².")
  stepped = saved_plan(tab)
  tab.click("Undo")
  expect saved_plan(tab) == island
  enter(tab, "Width in cm", "400")
  expect saved_plan(tab) == stepped
}

test "a corner bed's long arm narrows as its depth is stepped down" {
  tab = open_at("Bed", empty_garden(catalog()))
  tab.click("Corner")
  step(tab, "Depth in cm", -40)
  expect corners(tab)[2].y - corners(tab)[1].y == 92
}

test "the example is just as it was after its width is stepped down to 600 and back" {
  set_time_limit(120s)
  tab = open_at("Bed", example_garden())
  step(tab, "Width in cm", -120)
  expect tab.value("Width in cm") == "600" and saved_plan(tab).bed.plants.size < 91
  step(tab, "Width in cm", 120)
  expect saved_plan(tab) == example_garden() and tab.count(css("#plan .plant")) == 91
  expect tab.is_disabled("Undo")
}

// The pink touches the back edge and the giant the left one, so in the ground they refuse some
// steps.
test "any run of steps gives the plan that typing its last number gives, in one step of Undo" {
  set_time_limit(120s)
  shape = Shape.all[each(0..Shape.all.size)]
  field = each("Width in cm", "Depth in cm")
  var dice = random.new(u64(Int(shape)))
  tab = open_at("Bed", pink_at_the_right())
  for is_ticked in [false, false, true] {
    var garden = bed_with([])
    (right, bottom) = (200 + dice.below(200), 100 + dice.below(100))
    garden.reshape(shape.filling(Bounds { left: 0, top: 0, right, bottom }))
    garden.set_group(1, group_of(5, pink, right / 2, 0))
    garden.set_group(2, group_of(1, giant, 0, bottom / 2))
    garden.set_group(3, group_of(7, pink, dice.below(right), dice.below(bottom)))
    if is_ticked { garden = with_in_ground(garden, [1, 2]) }
    tab.store(:local, storage_key, json.encode(garden))

    for centimeters in [-dice.below(20), dice.below(20), -dice.below(10)] {
      step(tab, field, centimeters)
    }

    (length, stepped) = (tab.value(field), saved_plan(tab))
    if stepped != garden { tab.click("Undo") }
    expect saved_plan(tab) == garden and tab.is_disabled("Undo")
    enter(tab, field, length)
    expect saved_plan(tab) == stepped
  }
}

test "a run ends when the field is left, and a number that's typed is a step of its own" {
  tab = open_at("Bed", pink_at_the_right())
  step(tab, "Width in cm", 3)
  tab.press("tab")
  step(tab, "Width in cm", 2)
  enter(tab, "Width in cm", "500")
  enter(tab, "Width in cm", "600")
  step(tab, "Width in cm", -4)
  expect widths_undone(tab) == ["596", "600", "500", "405", "403", "400"]
}

test "a run that changes the plan can be undone at once, and one that comes back keeps Redo" {
  tab = open_at("Bed", pink_at_the_right())
  tab.click("Island")
  tab.click("Undo")
  step(tab, "Depth in cm", 2)
  expect tab.is_enabled("Undo") and tab.is_disabled("Redo")
  step(tab, "Depth in cm", -2)
  expect tab.is_disabled("Undo")
  tab.click("Redo")
  expect tab.is_visible("The bed covers 6.1 m².")
}

// The pink's ground ends 10 cm from the right edge, which comes in by half of each step.
test "a step that would cut into a plant in the ground is refused, and the run goes on" {
  garden = with_in_ground(pink_at_the_right(), [1])
  tab = open_at("Bed", garden)
  step(tab, "Width in cm", -22)
  expect tab.value("Width in cm") == "380" and saved_plan(tab).bed.plants == garden.bed.plants
  expect tab.has_text(css(".toasts"), "would cut into what's in the ground: Pink (1).")
  step(tab, "Width in cm", 5)
  expect widths_undone(tab) == ["385", "400"]
}

test "another tab's change ends a run, and isn't lost to the next step or to Undo" {
  tab = open_at("Bed", pink_at_the_right())
  step(tab, "Width in cm", 3)
  theirs = bed_with([group_of(1, giant, 200, 100)])
  tab.store(:local, storage_key, json.encode(theirs))
  step(tab, "Width in cm", 2)
  expect saved_plan(tab).bed.plants == theirs.bed.plants
  expect widths_undone(tab) == ["402", "400"] and saved_plan(tab) == theirs
}

test "clicks on a field's arrow are a run too" {
  tab = open_at("Bed", pink_at_the_right())
  tab.click("Island")
  island = saved_plan(tab)
  for _ in 0..12 { click_arrow(tab, "Width in cm", is_up: false) }
  stepped = saved_plan(tab)
  tab.click("Undo")
  expect saved_plan(tab) == island
  enter(tab, "Width in cm", "388")
  expect saved_plan(tab) == stepped
}
