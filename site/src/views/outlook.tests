import json
import test_tabs { BoundingBox, BrowserTab, css, open_blank_tab, open_tab }
import ../helpers { open_with, storage_key, tally }
import ../rules/example { example_garden }
import ../rules/garden { Spot }
import ../rules/outline { Point }
import ../rules/samples { bed_with, giant, group_of, pink, pink_behind_giant, pink_beside_giant }

with test_tabs

fn rings(tab: BrowserTab) -> Int {
  (tab.attribute(css(".hidden-flowers"), "d") else "").bytes.count(byte => byte == 'M')
}

// A window that's narrowed after the page has opened starts with the panes of a wide one.
type Device = touch_screen | narrow_window | narrowed_window

fn open_phone(width: Int, device: Device) -> BrowserTab {
  tab = open_blank_tab()
  if device == :touch_screen { tab.add_touch_screen() }
  if device != :narrowed_window { tab.resize(width, 800) }
  tab.visit("/")
  tab.resize(width, 800)
  tab
}

fn controls(tab: BrowserTab) -> List<BoundingBox> {
  tab.bounding_boxes(css(".picture :is(.caption, .marks, .spots, .zoomable-buttons button)"))
}

test "the caption counts the flowers in view, and the hidden ones are ringed" {
  tab = open_with(pink_behind_giant())
  expect tally(tab) == "0 flowers in view, 13 hidden" and rings(tab) == 13
  tab.click("May")
  expect tally(tab) == "13 flowers in view" and rings(tab) == 0
  tab.click("April")
  expect tally(tab) == "Nothing in bloom"
  tab.click("July")
  tab.click("Ring hidden flowers")
  expect tab.count(css(".hidden-flowers")) == 0
}

test "a month that's partly hidden has both counts, and a ring for each hidden flower" {
  tab = open_with(pink_beside_giant())
  expect tally(tab) == "4 flowers in view, 9 hidden" and rings(tab) == 9
  expect tab.attribute("July", "data-tip") == "4 in view, 9 hidden"
}

// The fullest month is August, with the giant's 20 flowers, so the pink's 13 are 65% of a bar.
test "each month's bar shows its colors, its hidden share, and whether it's bare" {
  tab = open_with(pink_behind_giant())
  expect tab.count(css(".month .bare")) == 10
  expect tab.attribute(css("[aria-label=May] [data-color=pink]"), "style")?.contains("height: 65%")
    == true
  expect tab.attribute(css("[aria-label=August] [data-color=yellow]"), "style")
      ?.contains("height: 100%")
    == true
  expect tab.attribute(css("[aria-label=June] .hatched"), "style")?.contains("height: 65%") == true
  expect tab.count(css("[aria-label=June] [data-color]")) == 0
}

// From the bench, the pink is 200 cm straight ahead and 110 cm below the eye.
test "the nearer plant is drawn in front, larger and lower, from whichever spot is chosen" {
  var garden = pink_behind_giant()
  garden.add_spot(Spot { name: "Bench", setting: :seat, at: Point { x: 200, y: -170 }, eye: 110 })
  tab = open_with(garden)
  expect tab.count(css("[data-species=Pink] + [data-species=Giant]")) == 1
  tab.click("Bench")
  expect tab.count(css("[data-species=Giant] + [data-species=Pink]")) == 1
  expect tab.attribute(css("#scene [data-species=Pink]"), "transform")
    == "translate(0 550) scale(5)"
  expect tally(tab) == "13 flowers in view"
}

// The giant is 120 cm wide when it's grown, and its own ground is half of that.
test "a dormant plant is marked by the ground that it keeps" {
  tab = open_with(pink_behind_giant())
  tab.click("May")
  expect tab.attribute(css("#scene [data-species=Giant] .dormant"), "rx") == "30"
  expect tab.count(css("#scene [data-species=Giant] .drawing")) == 0
}

test "a later year shows what the spreading plants will hide" {
  tab = open_with(bed_with([group_of(1, pink, 260, 30), group_of(1, giant, 200, 150)]))
  tab.type("Year", "1")
  expect tally(tab) == "13 flowers in view"
  tab.type("Year", "3")
  expect tally(tab) == "0 flowers in view, 13 hidden"
}

test "on a phone, nothing covers the example, and the view and the plan fit the screen together" {
  tab = open_phone(390, each(Device.touch_screen, :narrow_window, :narrowed_window))
  for spot in ["Path", "Kitchen window"] {
    tab.click(spot)
    drawn = tab.bounding_boxes(css("#scene :is(.plant, .soil)"))
    expect controls(tab).count(control => drawn.any(it => it.overlaps(control))) == 0
    (view, bed) = (tab.bounding_box(css("#outlook")), tab.bounding_box(css("#plan .soil")))
    expect view.y >= 0.0 and view.y + view.height <= bed.y and bed.y + bed.height <= 800.0
  }
}

// Any plan is drawn within the picture's box, so nothing that's clear of that can cover a plant.
test "on any phone, each control is whole, and clear of the picture and of the others" {
  set_time_limit(120s)
  width = each(360, 390, 430)
  tab = open_phone(width, each(Device.touch_screen, :narrow_window, :narrowed_window))
  var garden = example_garden()
  for _ in 0..4 {
    garden.add_spot(Spot { ..garden.spots[1], name: "The bench by the old pear tree" })
  }

  tab.store(:local, storage_key, json.encode(garden))
  tab.click("September")
  tab.type("Year", "10")

  // The divider starts where it is, and is then moved as far up as it goes.
  for key in ["shift", "home"] {
    tab.press_in(css("[role=separator]"), key)
    (picture, months) = (tab.bounding_box(css("#scene")), tab.bounding_box(css(".timeline")))
    boxes = controls(tab) + [picture, months]
    expect boxes.all(box => boxes.count(other => other.overlaps(box)) == 1)
    expect boxes.all(box => box.x >= 0.0 and box.x + box.width <= F64(width))
    expect picture.height >= 150.0 and not tab.overflows_horizontally(css(".caption"))
  }
}

test "on a wide screen, the controls lie over the picture" {
  tab = open_tab("/")
  tab.resize(each(960, 1280), 800)
  expect controls(tab).all(control => control.overlaps(tab.bounding_box(css("#scene"))))
}
