import test_tabs { css, open_tab, wait }
import ./helpers { open_with, pink_behind_giant, plants_in_view, saved_plan }

with test_tabs

test "the view draws a plant only while it's above ground" {
  tab = open_tab("/")
  expect tab.count(css(`#scene [data-species="Tulip"] .dormant`)) == 12
  tab.click("April")
  expect tab.count(css(`#scene [data-species="Tulip"] .dormant`)) == 0
  expect tab.count(css(`#scene [data-species="Tulip"] .ink-petal`)) == 12
}

test "playing goes on into the next year, and choosing a month stops it" {
  tab = open_tab("/")
  tab.click("November")
  tab.click("Play through the years")
  wait(1700ms)
  expect tab.is_visible("January, year 4")
  tab.click("May")
  wait(3s)
  expect tab.is_visible("May, year 4") and tab.is_visible("Play through the years")
}

test "every screen fits a phone" {
  tab = open_tab("/")
  tab.resize(360, 740)
  for place in ["Plants", "Bed", "Spots", "Calendar", "Shopping list", "How it works"] {
    tab.click(place)
    expect not tab.overflows_horizontally(css("html"))
  }
}

test "nothing is removed or played from another screen" {
  tab = open_with(pink_behind_giant())
  tab.click("Group 1, Pink")
  tab.press("p")
  tab.click("Shopping list")
  tab.press("delete")
  tab.press("p")
  wait(5s)
  tab.click("Design")
  expect tab.is_visible("June, year 3") and saved_plan(tab) == pink_behind_giant()
}

test "the plan can still be changed when the browser's storage is full" {
  tab = open_with(pink_behind_giant())
  tab.set_storage_full(true)
  tab.click("Plants")
  tab.click("Add Bulb")
  expect plants_in_view(tab, "Bulb") == 12 and tab.has_text(css("#notices"), "save")
}

test "random presses never break the page or its saved plan" {
  set_time_limit(120s)
  tab = open_with(pink_behind_giant())
  tab.run_random_steps(150)
  _ = saved_plan(tab)
}
