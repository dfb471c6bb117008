import test_tabs { css }
import ../helpers { open_at }
import ../rules/samples {
  bed_with, empty_bed, giant, group_of, pink, pink_behind_giant, pink_beside_giant,
}

with test_tabs

test "each month has its own picture and count" {
  tab = open_at("Calendar", pink_behind_giant())
  expect tab.texts(css(".postcard small")) == [
    "bare", "bare", "bare", "bare", "13 in view", "bare", "bare", "20 in view", "bare", "bare",
    "bare", "bare",
  ]
  expect tab.count(css("[data-month=may] [data-species=Giant] .dormant")) == 1
  expect tab.count(css("[data-month=august] [data-species=Giant] .ink-petal")) == 1
  expect tab.count(css("[data-month=august] [data-species=Pink] [data-condition=full]")) == 1
  expect tab.count(css("[data-month=january] [data-species=Pink] [data-condition=dry]")) == 1
  tab.click("Open August")
  expect tab.is_visible("August, year 3")
}

test "the chart has a row for each group, in order of flowering, and follows the year" {
  tab = open_at("Calendar", bed_with([group_of(1, giant, 200, 150), group_of(1, pink, 260, 30)]))
  expect tab.texts(css("tbody td")) == [
    "2. Pink", "", "", "", "", "13", "0 of 13", "0 of 13", "", "", "", "", "",
    "1. Giant", "", "", "", "", "", "", "", "20", "", "", "", "",
  ]
  expect tab.count(css("tbody .leafy")) == 9 + 3
  expect tab.count(css(`[aria-label^="2. Pink in May"] [style*="width: 100%"]`)) == 1
  expect tab.count(css(`[aria-label^="2. Pink in June"] [style*="width: 0%"]`)) == 1
  tab.type("Year", "1")
  tab.click("2. Pink in July: 13 of 13 in view")
  expect tab.is_visible("July, year 1") and tab.is_visible("2. Pink")
}

test "a month that's partly hidden counts what's in view, and is flagged from half" {
  tab = open_at("Calendar", pink_beside_giant())
  expect tab.texts(css(".postcard small"))[4..7] == ["13 in view", "4 in view", "4 in view"]
  expect tab.texts(css("tbody .bare")) == ["4 of 13", "4 of 13"]
  tab.type("Year", "2")
  expect tab.texts(css("tbody small")) == ["13", "12 of 13", "12 of 13", "15"]
  expect tab.count(css("tbody .bare")) == 0

  // The pictures follow the year too, in which the giant is 90 cm wide.
  expect tab.attribute(css("[data-month=june] [data-species=Giant] .shadow"), "rx") == "45"
}

test "an empty bed has a calendar too" {
  tab = open_at("Calendar", empty_bed())
  expect tab.count(css(".postcard .bare")) == 12 and tab.is_visible("Nothing is planted yet.")
}
