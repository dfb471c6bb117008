import test_tabs
import ../helpers { open_with, saved_plan }
import ../rules/catalog { catalog }
import ../rules/example { empty_garden }

with test_tabs

test "the last 200 changes can be undone, and no more" {
  set_time_limit(120s)
  tab = open_with(empty_garden(catalog()))
  expect saved_plan(tab).spots[0].at.x == 360
  tab.focus("Move Path")
  for _ in 0..201 { tab.press("right") }
  expect saved_plan(tab).spots[0].at.x == 2370
  for _ in 0..199 { tab.press("ctrl+z") }
  expect saved_plan(tab).spots[0].at.x == 380
  for _ in 0..2 {
    tab.press("ctrl+z")
    expect saved_plan(tab).spots[0].at.x == 370 and tab.is_disabled("Undo")
  }

  tab.press("ctrl+shift+z")
  expect saved_plan(tab).spots[0].at.x == 380
}
