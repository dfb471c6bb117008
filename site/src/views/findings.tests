import test_tabs { BrowserTab, css }
import ../helpers { open_with, pink_behind_giant, tally }
import ../rules/garden { Spot }
import ../rules/group { Group }
import ../rules/outline { Bounds, Point }
import ../rules/samples { bed_with, bulb, giant, group_of, pink }
import ../rules/shapes { Shape }
import ../rules/species { Species }

with test_tabs

fn card(tab: BrowserTab, kind: Str) -> List<Text> {
  tab.texts(css("[data-kind={kind}] :is(h3, p)"))
}

test "a hidden group is named, with what hides it and where it can be seen from" {
  var garden = pink_behind_giant()
  garden.add_spot(Spot { name: "Bench", setting: :seat, at: Point { x: 200, y: -170 }, eye: 110 })
  tab = open_with(garden)
  expect card(tab, "hidden") == [
    "Pink (1) is hidden in June and July",
    "In June, 0 of its 13 flowers can be seen. Giant (2) is in the way. It shows better from Bench.",
  ]
  tab.click("January")
  tab.click(css("[data-kind=hidden] button", text: "Show me"))
  expect tab.is_visible("June, year 3") and tab.is_visible("1. Pink")
  tab.click("Bench")
  expect card(tab, "hidden") == []
}

test "bare months are told apart by whether anything is in bloom" {
  expect card(open_with(pink_behind_giant()), "bare") == [
    "No flowers to see in June and July",
    "What's in bloom then is out of sight.",
    "No flowers to see in September to April",
    "Nothing in the bed is in bloom then.",
  ]
}

test "crowding is announced before the year that it begins" {
  tab = open_with(bed_with([group_of(1, giant, 200, 100), group_of(1, bulb, 215, 100)]))
  tab.type("Year", "1")
  expect card(tab, "crowded")[0] == "Giant (1) and Bulb (2) crowd each other from year 2"
  tab.click(css("[data-kind=crowded] button", text: "Show me"))
  expect tab.is_visible("June, year 2")
}

test "a group with no room is pointed out" {
  tab = open_with(bed_with([group_of(1, giant, 200, 100), group_of(3, bulb, 200, 100)]))
  expect card(tab, "short") == [
    "Bulb (2) doesn't fit",
    "There's room for 0 of its 3. The rest aren't drawn or on the shopping list.",
  ]
  expect tab.texts(css(".sidebar .badge")) == ["2"]
}

test "a bed with no faults is told so" {
  var garden = bed_with([group_of(1, pink, 200, 100)])
  garden.set_species(pink, Species { ..garden.species_for(pink), flowering: Month.all })
  tab = open_with(garden)
  expect tab.count(css(".all-clear")) == 1 and tab.count(css(".findings article")) == 0
}

test "finding a better place clears the warning, says what changed, and can be undone" {
  tab = open_with(pink_behind_giant())
  tab.click("Find a better place")
  expect card(tab, "hidden") == [] and tally(tab) == "13 flowers in view"
  expect tab.is_visible("Moved: 26 fewer flowers hidden over the year, fewer bare months.")
  tab.click("Find a better place")
  expect tab.has_text(css(".toasts"), "No better place turned up.")
  tab.click("Undo")
  expect tally(tab) == "0 flowers in view, 13 hidden"
}

test "in a bed that's too narrow to step aside, the two groups change places" {
  var garden = pink_behind_giant()
  garden.reshape(Shape.straight.filling(Bounds { left: 165, top: 0, right: 235, bottom: 184 }))
  tab = open_with(garden)
  tab.click("Find a better place")
  expect tally(tab) == "13 flowers in view"
    and tab.has_text(css(".toasts"), "Swapped with Giant (2)")
}

test "a group that crowds itself can be spaced out" {
  tab = open_with(bed_with([Group { ..group_of(2, giant, 200, 100), spacing: :close }]))
  expect card(tab, "crowded")[0] == "Giant (1) is crowded from year 3"
  tab.click("Space them out")
  expect card(tab, "crowded") == [] and tab.is_visible("Plant them 108 cm apart.")
}
