import test_tabs { BrowserTab, css, open_blank_tab, open_tab }
import ../helpers { enter, lines_to_buy, open_with, plants_in_view, saved_plan, storage_key, tally }
import ../rules/example { example_garden }
import ../rules/samples {
  anemones_in, bed_with, bulb, giant, group_of, pink_behind_giant, with_in_ground,
}

with test_tabs

fn give_years(tab: BrowserTab, years: Str) { enter(tab, "Years there already", years) }

test "a tick and its years are saved, and only whole years from 0 to 30 are taken" {
  tab = open_tab("/")
  tab.click("Group 8, Lupine")
  expect not tab.is_checked("In the ground") and not tab.is_visible("Years there already")
  tab.click("In the ground")
  expect tab.value("Years there already") == "0"
  for (typed, kept) in [("30", 30), ("1", 1), ("31", 1), ("-1", 1), ("1.5", 1), ("", 1)] {
    give_years(tab, typed)
    expect saved_plan(tab).in_ground.map((group, years) => (group, Int(years))) == [(8, kept)]
  }

  tab.reload()
  tab.click("Group 8, Lupine")
  expect tab.is_checked("In the ground") and tab.value("Years there already") == "1"
  expect saved_plan(tab).bed == example_garden().bed
}

test "unticking forgets the years, and each change is one step of Undo" {
  tab = open_with(pink_behind_giant())
  tab.click("Group 2, Giant")
  tab.click("In the ground")
  give_years(tab, "4")
  tab.click("In the ground")
  expect saved_plan(tab) == pink_behind_giant()
  tab.click("In the ground")
  expect tab.value("Years there already") == "0"
  for earlier in [
    pink_behind_giant(),
    with_in_ground(pink_behind_giant(), [2], years: 4),
    with_in_ground(pink_behind_giant(), [2]),
    pink_behind_giant(),
  ] {
    tab.click("Undo")
    expect saved_plan(tab) == earlier
    expect tab.is_checked("In the ground") == earlier.is_in_ground(2)
  }

  expect tab.is_disabled("Undo")
}

test "a short group's number becomes the number that it has, and stays so in a wider bed" {
  tab = open_with(anemones_in(150, 50, spacing: :normal))
  expect tab.is_visible("Japanese anemone (1) doesn't fit")
  tab.click("Group 1, Japanese anemone")
  tab.click("In the ground")
  expect tab.value("How many") == "2" and not tab.is_visible("Japanese anemone (1) doesn't fit")
  tab.click("Bed")
  enter(tab, "Width in cm", "400")
  expect tab.is_visible("The bed covers 2.0 m².") and plants_in_view(tab, "Japanese anemone") == 2
}

test "a group with no plants can't be ticked" {
  tab = open_with(bed_with([group_of(1, giant, 200, 100), group_of(3, bulb, 200, 100)]))
  tab.click("Group 2, Bulb")
  expect tab.is_disabled("In the ground")
}

// The page wrote this before groups could be ticked. It has three pinks, of which one is owned, a
// giant, and three bulbs that found no room.
const older_plan: [u8] = embed "older_plan.json"

test "an older plan opens as it was, from a file or from the browser, with nothing ticked" {
  tab = open_blank_tab()
  is_file = each(true, false)
  if not is_file { tab.store(:local, storage_key, older_plan.utf8()) }
  tab.visit("/")
  if is_file {
    tab.add_file("older.json", "application/json", older_plan)
    tab.type(css("input[type=file]"), "older.json")
  }

  expect saved_plan(tab).in_ground.is_empty()
  expect saved_plan(tab).bed.plants.map(plant => (Int(plant.at.x), Int(plant.at.y)))
    == [(60, 60), (79, 92), (98, 60), (200, 100)]
  expect tally(tab) == "39 flowers in view" and tab.is_visible("Bulb (3) doesn't fit")
  tab.click("Shopping list")
  expect lines_to_buy(tab) == ["1 × Giant", "2 × Pink"]
}

test "an established lupine hides the masterwort in its first June" {
  tab = open_tab("/")
  tab.type("Year", "1")
  tab.click("Group 8, Lupine")
  tab.click("In the ground")
  expect tab.count(css("[data-kind=hidden]")) == 0 and tab.has_text(css("#progress"), "53 cm tall")
  expect tab.count(css(`#plan [data-species=Lupine] .reach[r="13"]`)) == 3
  give_years(tab, "1")
  expect tab.has_text(css("#progress"), "105 cm tall") and tab.is_visible("June, year 1")
  expect tab.count(css(`#plan [data-species=Lupine] .reach[r="27"]`)) == 3
  expect tab.is_visible("Masterwort (7) is hidden in June and July")
  expect tab.has_text(
    css("[data-kind=hidden]"),
    "0 of its 15 flowers can be seen. Lupine (8) is in the way.",
  )
  tab.click("Calendar")
  expect tab.is_visible("7. Masterwort in June: 0 of 15 in view")
}

test "a border that's been there two years has its third July in year 1" {
  tab = open_with(with_in_ground(example_garden(), example_garden().groups.keys(), years: 2))
  tab.type("Year", "1")
  tab.click("July")
  expect tally(tab) == "291 flowers in view, 18 hidden"
  expect tab.is_visible("Japanese anemone (3) is crowded from year 2")
}
