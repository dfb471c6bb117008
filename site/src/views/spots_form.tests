import json
import test_tabs { BrowserTab, css, open_tab }
import ../helpers { enter, open_at, open_with, saved_plan, storage_key, tally }
import ../rules/garden { Garden }
import ../rules/samples { pink_behind_giant }

with test_tabs

fn chosen(tab: BrowserTab) -> List<Text> { tab.texts(css(".spots [aria-pressed=true]")) }

type Step = add | remove_first | remove_second | remove_last | rename | move | start_over

fn take_step(tab: BrowserTab, step: Step) {
  match step {
    :add => tab.click("Add a spot")
    :remove_first => tab.click("Remove Bench")
    :remove_second => tab.click("Remove Path")
    :remove_last => tab.click("Remove Gate")
    :rename => enter(tab, "Name of spot 1", "Gate")
    :move => tab.press_in("Move Bench", "left")
    :start_over => for button in ["New", "Empty bed", "Replace"] { tab.click(button) }
  }
}

// No step changes an eye height, and each spot has its own, so that says which one it is.
fn eyes(tab: BrowserTab) -> List<Int> { saved_plan(tab).spots.map(spot => spot.eye) }

fn chosen_eye(tab: BrowserTab) -> Int {
  tab.value(css(".chosen input[type=number]")).to_int() else panic("no spot is chosen")
}

fn three_spots() -> Garden {
  var garden = pink_behind_giant()
  path = copy garden.spots[0]
  garden.set_spot(0, Spot { ..path, name: "Bench", eye: 100 })
  garden.add_spot(path)
  garden.add_spot(Spot { ..path, name: "Gate", eye: 150 })
  garden
}

test "an upstairs window sees over what hides a flower from the path" {
  tab = open_at("Spots", pink_behind_giant())
  expect tab.is_visible("4.0 m from the middle of the bed") and tab.is_disabled("Remove Path")
  tab.type("Kind of Path", "Window")
  expect tab.value("Eye height at Path") == "170"
  enter(tab, "Eye height at Path", "800")
  expect tally(tab) == "13 flowers in view"
}

test "a seat sees less of the example than the path does, and eyes are from 30 to 800 cm up" {
  tab = open_tab("/")
  tab.click("July")
  tab.click("Spots")
  expect tally(tab) == "291 flowers in view, 18 hidden"
  tab.type("Kind of Path", "Seat")
  expect tab.value("Eye height at Path") == "110"
  expect tally(tab) == "276 flowers in view, 33 hidden"
  for refused in ["29", "801"] {
    enter(tab, "Eye height at Path", refused)
    expect saved_plan(tab).spots[0].eye == 110 and tally(tab) == "276 flowers in view, 33 hidden"
  }

  enter(tab, "Eye height at Path", "800")
  expect tally(tab) == "309 flowers in view"
}

test "a new spot is chosen and can be renamed, but not to nothing" {
  tab = open_at("Spots", pink_behind_giant())
  tab.click("Add a spot")
  enter(tab, "Name of spot 2", " Bench ")
  enter(tab, "Name of spot 2", "  ")
  expect chosen(tab) == ["Bench"] and tab.value("Name of spot 2") == "Bench"
  tab.click("Look from Path")
  expect chosen(tab) == ["Path"]
}

test "removing one spot keeps the choice of another, and a double click removes only one" {
  tab = open_at("Spots", pink_behind_giant())
  for _ in 0..3 { tab.click("Add a spot") }
  tab.click("Look from Seat 3")
  tab.double_click("Remove Path")
  expect saved_plan(tab).spots.map(spot => spot.name) == ["Seat 2", "Seat 3", "Seat 4"]
  expect chosen(tab) == ["Seat 3"]
}

test "undoing the chosen spot falls back to one that's left" {
  tab = open_at("Spots", pink_behind_giant())
  tab.click("Add a spot")
  tab.click("Undo")
  expect chosen(tab) == ["Path"]
}

test "dragging a spot round the bed changes what's seen" {
  tab = open_at("Spots", pink_behind_giant())
  tab.hover("Move Path")
  tab.pointer_down()
  tab.point_at(css(".plot"), 700.0, 60.0)
  tab.pointer_up()
  expect tally(tab) == "13 flowers in view" and saved_plan(tab).spots[0].at.y < 100
}

test "tabbing past a spot's marker doesn't choose it, and moving it does" {
  tab = open_at("Spots", pink_behind_giant())
  tab.click("Add a spot")
  tab.focus("Move Path")
  expect chosen(tab) == ["Seat 2"]
  tab.press("left")
  expect chosen(tab) == ["Path"]
}

test "undoing and redoing the removal of another spot leaves the view as it was" {
  tab = open_tab("/")
  tab.click("July")
  tab.click("Kitchen window")
  tab.click("Spots")
  for button in ["Remove Path", "Undo", "Redo"] {
    tab.click(button)
    expect chosen(tab) == ["Kitchen window"] and tally(tab) == "280 flowers in view, 29 hidden"
  }
}

test "through Undo and Redo of any step, any spot stays chosen for as long as it exists" {
  set_time_limit(120s)
  tab = open_at("Spots", three_spots())
  take_step(
    tab,
    each(Step.add, :remove_first, :remove_second, :remove_last, :rename, :move, :start_over),
  )
  for (there, back) in [("Undo", "Redo"), ("Redo", "Undo")] {
    for index in 0..eyes(tab).size {
      tab.click(css(".spots button:nth-child({index + 1})"))
      for button in [there, back] {
        before = chosen_eye(tab)
        tab.click(button)
        expect chosen_eye(tab) == before or not eyes(tab).has(before)
      }
    }

    tab.click(there)
  }
}

test "the spot that the page opens on is followed too, though it was never chosen by hand" {
  tab = open_with(pink_behind_giant())
  tab.store(:local, storage_key, json.encode(three_spots()))
  expect chosen(tab) == ["Path"] and saved_plan(tab).spots[0].name == "Bench"
}

test "the chosen spot stays chosen when another tab removes or restores an earlier one" {
  first = open_at("Spots", three_spots())
  first.click("Look from Path")
  second = open_tab("/")
  second.click("Spots")
  for button in ["Remove Bench", "Undo"] {
    second.click(button)
    expect chosen(first) == ["Path"]
  }
}
