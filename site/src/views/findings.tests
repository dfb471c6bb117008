import test_tabs { BrowserTab, css, in_row, open_tab }
import ../helpers { enter, lines_to_buy, open_with, places_in_key, saved_plan, tally }
import ../rules/catalog { Stock }
import ../rules/example { example_garden }
import ../rules/garden { Spot }
import ../rules/group { Group }
import ../rules/outline { Bounds, Coordinate, Outline, Point }
import ../rules/samples {
  anemones_in, bed_with, bulb, giant, group_of, pink, pink_behind_giant, pink_beside_giant, swapped,
  with_in_ground,
}
import ../rules/shapes { Shape }
import ../rules/species { Name, Species }

with test_tabs

fn card(tab: BrowserTab, kind: Str) -> List<Text> {
  tab.texts(css("[data-kind={kind}] :is(h3, p)"))
}

fn buttons(tab: BrowserTab, kind: Str) -> List<Text> { tab.texts(css("[data-kind={kind}] button")) }

test "a hidden group is named, with what hides it and where it can be seen from" {
  var garden = pink_behind_giant()
  garden.add_spot(Spot { name: "Bench", setting: :seat, at: Point { x: 200, y: -170 }, eye: 110 })
  tab = open_with(garden)
  expect card(tab, "hidden") == [
    "Pink (1) is hidden in June and July",
    "In June, 0 of its 13 flowers can be seen. Giant (2) is in the way. It shows better from Bench.",
  ]
  tab.click("January")
  tab.click(css("[data-kind=hidden] button", text: "Show me"))
  expect tab.is_visible("June, year 3") and tab.is_visible("1. Pink")
  tab.click("Bench")
  expect card(tab, "hidden") == []
}

test "Show me on a hidden group goes back to its month, and brings the rings back" {
  tab = open_tab("/")
  tab.click("Ring hidden flowers")
  tab.click("April")
  expect tab.count(css(".hidden-flowers")) == 0
  tab.click(in_row("Masterwort (7) is hidden in June", "Show me"))
  expect tab.is_visible("June, year 3") and tab.is_checked("Ring hidden flowers")
  expect tab.count(css(".hidden-flowers")) == 1
}

test "a group that's partly hidden has its counts, and a spot that's no better isn't offered" {
  var garden = pink_beside_giant()
  garden.add_spot(Spot { ..garden.spots[0], name: "Gate", eye: 150 })
  tab = open_with(garden)
  expect card(tab, "hidden")[1]
    == "In June, 4 of its 13 flowers can be seen. Giant (2) is in the way."
  tab.type("Year", "2")
  expect card(tab, "hidden") == []
}

// At 56 cm, the giant is just low enough for the pink's highest flowers to show over it.
test "the counts are those of the worst month, which needn't be the first" {
  var garden = pink_behind_giant()
  var low_in_june = copy garden.species_for(giant)
  low_in_june.heights[Int(Month.june)] = 56
  garden.set_species(giant, low_in_june)
  expect card(open_with(garden), "hidden") == [
    "Pink (1) is hidden in June and July",
    "In July, 0 of its 13 flowers can be seen. Giant (2) is in the way.",
  ]
}

// In a bed this narrow the three stand in line, and a bush's flowers don't rise clear of its
// leaves, so only the first one's six show.
test "a group that hides its own flowers is told so" {
  var garden = bed_with([Group { ..group_of(3, pink, 200, 100), drift: :deep }])
  garden.reshape(Shape.straight.filling(Bounds { left: 190, top: 0, right: 210, bottom: 200 }))
  garden.set_species(pink, Species { ..garden.species_for(pink), form: :bush, heights: [200; 12] })
  expect card(open_with(garden), "hidden")[1]
    == "In May, 6 of its 18 flowers can be seen. Its own plants are in the way."
}

// The pinks stand in line, and hide some of their own flowers. The giant hides them all.
test "the group that hides the most is named, though another was planted first" {
  var garden =
    bed_with([Group { ..group_of(3, pink, 200, 50), drift: :deep }, group_of(1, giant, 200, 165)])
  garden.set_species(pink, Species {
    ..garden.species_for(pink),
    form: :bush,
    heights: [150; 12],
    flowering: [:june],
  })

  expect card(open_with(garden), "hidden")[1]
    == "In June, 0 of its 18 flowers can be seen. Giant (2) is in the way."
}

test "a bare spell mentions hidden flowers if any of its months has them" {
  var garden = pink_behind_giant()
  garden.set_species(giant, Species { ..garden.species_for(giant), flowering: [] })
  expect card(open_with(garden), "bare")
    == ["No flowers to see in June to April", "What's in bloom then is out of sight."]
}

test "bare months are told apart by whether anything is in bloom" {
  expect card(open_with(pink_behind_giant()), "bare") == [
    "No flowers to see in June and July",
    "What's in bloom then is out of sight.",
    "No flowers to see in September to April",
    "Nothing in the bed is in bloom then.",
  ]
}

test "crowding is announced before the year that it begins" {
  tab = open_with(bed_with([group_of(1, giant, 200, 100), group_of(1, bulb, 215, 100)]))
  tab.type("Year", "1")
  expect card(tab, "crowded")[0] == "Giant (1) and Bulb (2) crowd each other from year 2"

  // The other two are the bare spells, from May to July and from September to March.
  expect tab.texts(css(".sidebar .badge")) == ["3"]
  tab.click(css("[data-kind=crowded] button", text: "Show me"))
  expect tab.is_visible("June, year 2")
}

test "a group with no room is pointed out" {
  tab = open_with(bed_with([group_of(1, giant, 200, 100), group_of(3, bulb, 200, 100)]))
  expect card(tab, "short") == [
    "Bulb (2) doesn't fit",
    "There's room for 0 of its 3. The rest aren't drawn or on the shopping list.",
  ]
  expect tab.texts(css(".sidebar .badge")) == ["2"]
}

test "a group that partly fits has the number that's drawn" {
  var garden = bed_with([group_of(3, giant, 200, 100)])
  garden.reshape(Shape.straight.filling(Bounds { left: 165, top: 65, right: 235, bottom: 135 }))
  tab = open_with(garden)
  expect card(tab, "short")[1].starts_with("There's room for 1 of its 3.")
  expect tab.count(css("#plan .plant")) == 1
}

test "a bed with no faults is told so" {
  var garden = bed_with([group_of(1, pink, 200, 100)])
  garden.set_species(pink, Species { ..garden.species_for(pink), flowering: Month.all })
  tab = open_with(garden)
  expect tab.count(css(".all-clear")) == 1 and tab.count(css(".findings article")) == 0
}

test "finding a better place clears the warning, says what changed, and can be undone" {
  tab = open_with(pink_behind_giant())
  tab.click("Find a better place")
  expect card(tab, "hidden") == [] and tally(tab) == "13 flowers in view"
  expect tab.is_visible("Moved: 26 fewer flowers hidden over the year, fewer bare months.")
  tab.click("Find a better place")
  expect tab.has_text(css(".toasts"), "No better place turned up.")
  tab.click("Undo")
  expect tally(tab) == "0 flowers in view, 13 hidden"
}

test "in a bed that's too narrow to step aside, the two groups change places" {
  var garden = pink_behind_giant()
  garden.reshape(Shape.straight.filling(Bounds { left: 165, top: 0, right: 235, bottom: 184 }))
  tab = open_with(garden)
  tab.click("Find a better place")
  expect tally(tab) == "13 flowers in view"
    and tab.has_text(css(".toasts"), "Swapped with Giant (2)")
}

test "a group that crowds itself can be spaced out" {
  tab = open_with(bed_with([Group { ..group_of(2, giant, 200, 100), spacing: :close }]))
  expect card(tab, "crowded")[0] == "Giant (1) is crowded from year 3"
  tab.click("Space them out")
  expect card(tab, "crowded") == [] and tab.is_visible("Plant them 108 cm apart.")
}

test "spacing out is refused if it would crowd the neighbors, and they're named" {
  tab = open_tab("/")
  before = card(tab, "crowded")
  tab.click("Space them out")
  expect card(tab, "crowded") == before and tab.is_disabled("Undo")
  expect tab.is_visible(
    "Nothing has changed. At normal spacing, Delphinium (2) and Japanese anemone (3) would crowd each other from year 2, and Japanese anemone (3) and Masterwort (7) would crowd each other from year 2. Try moving the group, or planting fewer."
  )
}

test "spacing out keeps all three anemones in a bed that has room" {
  tab = open_with(anemones_in(400, 200))
  expect card(tab, "crowded")[0] == "Japanese anemone (1) is crowded from year 4"
  tab.click("Space them out")
  expect card(tab, "crowded") == [] and tab.value("Spacing") == "normal"
  expect saved_plan(tab).bed.plants.size == 3
}

test "spacing out is refused if it would cost a plant, but the Spacing field does as it's told" {
  tab = open_with(anemones_in(150, 50))
  tab.click("Space them out")
  expect saved_plan(tab).bed.plants.size == 3
  expect saved_plan(tab) == anemones_in(150, 50) and tab.is_disabled("Undo")
  expect tab.is_visible(
    "Nothing has changed. At normal spacing, only 2 of the 3 plants in Japanese anemone (1) would fit. Try moving the group, or planting fewer."
  )
  tab.click("Shopping list")
  expect lines_to_buy(tab) == ["3 × Japanese anemone"]
  tab.click("Design")
  tab.click("Group 1, Japanese anemone")
  tab.type("Spacing", "Normal")
  expect saved_plan(tab).bed.plants.size == 2
}

test "a bed that's made deep enough to swallow the path says so, from either spot" {
  tab = open_tab("/")
  tab.click("Bed")
  enter(tab, "Depth in cm", "900")
  tab.click("Advice")
  for name in ["Kitchen window", "Path"] {
    tab.click(name)
    expect card(tab, "inside") == ["Path is inside the bed", "Drag it out of the bed on the plan."]
  }

  expect tab.texts(css(".sidebar .badge")) == ["4"]
  tab.click("Undo")
  expect tab.texts(css(".sidebar .badge")) == ["3"] and card(tab, "inside") == []
}

// The bed is a square with its front right corner cut off, from (400, 100) to (100, 400).
test "every spot that's inside the outline is named and counted, and none that's on an edge" {
  var garden = bed_with([group_of(1, pink, 200, 100)])
  garden.set_species(pink, Species { ..garden.species_for(pink), flowering: Month.all })
  corners: List<(Coordinate, Coordinate)> = [(0, 0), (400, 0), (400, 100), (100, 400), (0, 400)]
  garden.reshape(Outline { corners: corners.map(((x, y)) => Point { x, y }) })
  places: List<(Name, Coordinate, Coordinate)> = [
    ("Left edge", 0, 50),
    ("Back edge", 50, 0),
    ("Right edge", 400, 50),
    ("Front edge", 50, 400),
    ("Slant", 250, 250),
    ("Corner", 400, 100),
    ("Cut off", 300, 300),
    ("Just in", 250, 249),
    ("Stone", 1, 1),
    ("Stone", 100, 100),
  ]
  for (name, x, y) in places {
    garden.add_spot(Spot { name, setting: :seat, at: Point { x, y }, eye: 110 })
  }

  tab = open_with(garden)
  expect tab.texts(css(".findings h3"))
    == ["Just in is inside the bed", "Stone is inside the bed", "Stone is inside the bed"]
  expect tab.texts(css(".sidebar .badge")) == ["3"] and tab.count(css(".all-clear")) == 0
  tab.click(in_row("Just in is inside the bed", "Show me"))
  expect tab.is_visible("As seen from Just in in year 3.") and tally(tab) == "13 flowers in view"
  tab.press_in("Move Just in", "down")
  expect tab.texts(css(".sidebar .badge")) == ["2"]
}

// README.md goes through this one.
test "the example's masterwort changes places with the lupines, and comes into view" {
  set_time_limit(120s)
  tab = open_tab("/")
  expect tab.is_visible("June, year 3") and tab.is_visible("As seen from Path in year 3.")
  expect tally(tab) == "236 flowers in view, 31 hidden"
  tab.click(in_row("Masterwort (7) is hidden in June", "Find a better place"))
  expect tab.is_visible("Swapped with Lupine (8): 43 fewer flowers hidden over the year.")
  expect tally(tab) == "265 flowers in view, 2 hidden"
  expect places_in_key(tab, 7) == ["(249, 132)", "(290, 132)", "(332, 132)"]
  expect places_in_key(tab, 8) == ["(240, 84)", "(290, 84)", "(341, 84)"]
}

test "the masterwort changes places with the lupines, unless they're in the ground" {
  set_time_limit(120s)
  is_ticked = each(false, true)
  tab = open_with(with_in_ground(example_garden(), if is_ticked { [8][..] } else { [] }))
  tab.click(css("[data-kind=hidden] button", text: "Find a better place"))
  lupines = saved_plan(tab).bed.plants_of(8).map(plant => (Int(plant.at.x), Int(plant.at.y)))
  expect (lupines.sorted() == [(240, 132), (290, 132), (341, 132)]) == is_ticked
  expect tab.has_text(css(".toasts"), "Swapped with Lupine (8)") == not is_ticked
}

test "a hidden group that's in the ground has a better place found for what hides it" {
  tab = open_with(with_in_ground(example_garden(), [7]))
  expect card(tab, "hidden")[2] == "Masterwort (7) is in the ground, so it stays put."
  tab.click("Find a better place for Lupine (8)")
  expect saved_plan(tab).bed.plants_of(7) == example_garden().bed.plants_of(7)
  expect saved_plan(tab).bed.plants_of(8) != example_garden().bed.plants_of(8)
  expect tab.is_visible("8. Lupine")
}

test "of two groups that crowd each other, it's the one that isn't in the ground that's moved" {
  (ticked, fixed, moved) = each((1, "Giant (1)", "Bulb (2)"), (2, "Bulb (2)", "Giant (1)"))
  garden = bed_with([group_of(1, giant, 200, 100), group_of(1, bulb, 215, 100)])
  tab = open_with(with_in_ground(garden, [ticked]))
  expect card(tab, "crowded")[1..] == ["{fixed} is in the ground, so it stays put."]
  tab.click("Find a better place for {moved}")
  expect card(tab, "crowded") == []
  expect saved_plan(tab).bed.plants_of(ticked) == garden.bed.plants_of(ticked)
}

test "if neither of two crowded groups can move, that's said and no remedy is offered" {
  garden = bed_with([group_of(1, giant, 200, 100), group_of(1, bulb, 215, 100)])
  tab = open_with(with_in_ground(garden, [1, 2]))
  expect card(tab, "crowded")[1..] == ["Both are in the ground, so neither can move."]
  expect buttons(tab, "crowded") == ["Show me"]
}

test "a border that's all in the ground is offered no remedy" {
  tab = open_with(with_in_ground(example_garden(), example_garden().groups.keys(), years: 2))
  tab.type("Year", "1")
  expect card(tab, "hidden")[2..] == ["Both are in the ground, so neither can move."]
  expect card(tab, "crowded")
    == ["Japanese anemone (3) is crowded from year 2", "It's in the ground, so it can't move."]
  expect buttons(tab, "hidden") == ["Show me"] and buttons(tab, "crowded") == ["Show me"]
}

test "a better place for the mahonia leaves nothing crowded in the year that's shown" {
  set_time_limit(120s)
  garden = swapped(example_garden(), Stock.catmint.number(), Stock.mahonia.number())
  tab = open_with(garden)
  heading = "Tulip (14) and Mahonia (21) crowd each other from year 5"
  tab.click(in_row(heading, "Find a better place"))
  expect tab.count(css("#plan .crowded")) == 0
  expect tab.is_visible("Moved: 22 fewer flowers hidden over the year, less crowding.")
}
