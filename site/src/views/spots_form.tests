import test_tabs { BrowserTab, css, open_tab }
import ../helpers { open_with, pink_behind_giant, saved_plan, tally }

with test_tabs

fn open_spots() -> BrowserTab {
  tab = open_with(pink_behind_giant())
  tab.click("Spots")
  tab
}

fn chosen(tab: BrowserTab) -> List<Text> { tab.texts(css(".spots [aria-pressed=true]")) }

test "an upstairs window sees over what hides a flower from the path" {
  tab = open_spots()
  expect tab.is_visible("4.0 m from the middle of the bed") and tab.is_disabled("Remove Path")
  tab.type("Kind of Path", "Window")
  expect tab.value("Eye height at Path") == "170"
  tab.type("Eye height at Path", "800")
  tab.press("enter")
  expect tally(tab) == "13 flowers in view"
}

test "a new spot is chosen and can be renamed, but not to nothing" {
  tab = open_spots()
  tab.click("Add a spot")
  tab.type("Name of spot 2", " Bench ")
  tab.press("enter")
  tab.type("Name of spot 2", "  ")
  tab.press("enter")
  expect chosen(tab) == ["Bench"] and tab.value("Name of spot 2") == "Bench"
  tab.click("Look from Path")
  expect chosen(tab) == ["Path"]
}

test "removing one spot keeps the choice of another, and a double click removes only one" {
  tab = open_spots()
  for _ in 0..3 { tab.click("Add a spot") }
  tab.click("Look from Seat 3")
  tab.double_click("Remove Path")
  expect saved_plan(tab).spots.map(spot => spot.name) == ["Seat 2", "Seat 3", "Seat 4"]
  expect chosen(tab) == ["Seat 3"]
}

test "undoing the chosen spot falls back to one that's left" {
  tab = open_spots()
  tab.click("Add a spot")
  tab.click("Undo")
  expect chosen(tab) == ["Path"]
}

test "dragging a spot round the bed changes what's seen" {
  tab = open_spots()
  tab.hover("Move Path")
  tab.pointer_down()
  tab.point_at(css(".plot"), 700.0, 60.0)
  tab.pointer_up()
  expect tally(tab) == "13 flowers in view" and saved_plan(tab).spots[0].at.y < 100
}

test "tabbing past a spot's marker doesn't choose it, and moving it does" {
  tab = open_spots()
  tab.click("Add a spot")
  tab.focus("Move Path")
  expect chosen(tab) == ["Seat 2"]
  tab.press("left")
  expect chosen(tab) == ["Path"]
}

test "undoing and redoing the removal of another spot leaves the view as it was" {
  tab = open_tab("/")
  tab.click("July")
  tab.click("Kitchen window")
  tab.click("Spots")
  for button in ["Remove Path", "Undo", "Redo"] {
    tab.click(button)
    expect chosen(tab) == ["Kitchen window"] and tally(tab) == "280 flowers in view, 29 hidden"
  }
}
