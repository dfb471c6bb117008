import json
import test_tabs { css, open_tab, wait }
import ./helpers { open_with, plants_in_view, saved_plan }
import ./rules/moves { Handle, after_move }
import ./rules/samples { pink_behind_giant }

with test_tabs

test "the view draws a plant only while it's above ground" {
  tab = open_tab("/")
  expect tab.count(css(`#scene [data-species="Tulip"] .dormant`)) == 12
  tab.click("April")
  expect tab.count(css(`#scene [data-species="Tulip"] .dormant`)) == 0
  expect tab.count(css(`#scene [data-species="Tulip"] .ink-petal`)) == 12
}

test "every screen fits a phone" {
  tab = open_tab("/")
  tab.resize(360, 740)
  for place in [
    "Plants", "Bed", "Spots", "Calendar", "Shopping list", "Planting plan", "How it works",
  ] {
    tab.click(place)
    expect not tab.overflows_horizontally(css("html"))
  }
}

test "nothing is removed or played from another screen" {
  tab = open_with(pink_behind_giant())
  tab.click("Group 1, Pink")
  tab.press("p")
  tab.click("Shopping list")
  tab.press("delete")
  tab.press("p")
  wait(5s)
  tab.click("Design")
  expect tab.is_visible("June, year 3") and saved_plan(tab) == pink_behind_giant()
}

// The help says that the arrow keys move the marker that has the focus.
test "two presses of an arrow key move any marker as far as one long drag" {
  set_time_limit(120s)
  (side, label, handle) = each(
    ("Advice", "Group 1, Pink", Handle.group(1)),
    ("Spots", "Move Path", Handle.spot(0)),
    ("Bed", "Corner 3", Handle.corner(2)),
    ("Bed", "New corner after 3", Handle.edge(2)),
  )
  tab = open_with(pink_behind_giant())
  tab.click(side)
  tab.focus(label)
  tab.press("down")
  tab.press("down")
  expect after_move(pink_behind_giant(), handle, 0.0, 20.0) == saved_plan(tab)
}

type Press = mouse | finger | panel

// A field that's removed while it has the focus never says that it has changed.
test "what's typed in a field is kept, whatever is pressed next" {
  set_time_limit(120s)
  (opener, field, typed, saved) = each(
    ("Group 1, Pink", "How many", "5", `"count":5`),
    ("Bed", "Width in cm", "500", `"x":450`),
    ("Spots", "Name of spot 1", "Gate", `"name":"Gate"`),
  )
  tab = open_with(pink_behind_giant())
  tab.click(opener)
  tab.type(field, typed)

  // The giant is pressed to one side of its label.
  giant = css("#plan [data-species=Giant] .reach")
  box = tab.bounding_box(giant)
  match each(Press.mouse, :finger, :panel) {
    :mouse => {
      tab.point_at(giant, box.width * 0.2, box.height * 0.5)
      tab.pointer_down()
      tab.pointer_up()
    }
    :finger => {
      tab.finger_down(giant, box.width * 0.2, box.height * 0.5)
      tab.finger_up()
    }
    :panel => tab.click("Plants")
  }

  expect json.encode(saved_plan(tab)).contains(saved)
}

test "the plan can still be changed when the browser's storage is full" {
  tab = open_with(pink_behind_giant())
  tab.set_storage_full(true)
  tab.click("Plants")
  tab.click("Add Bulb")
  expect plants_in_view(tab, "Bulb") == 12 and tab.has_text(css("#notices"), "save")
}

test "random presses never break the page or its saved plan" {
  set_time_limit(120s)
  tab = open_with(pink_behind_giant())
  tab.run_random_steps(150)
  _ = saved_plan(tab)
}
