import test_tabs { BrowserTab, css, open_tab }
import ../helpers { open_at, places_in_key, saved_plan }
import ../rules/catalog { Stock }
import ../rules/example { example_garden }
import ../rules/samples {
  anemones_in, bed_with, bulb, empty_bed, giant, group_of, pink, with_in_ground,
}
import ../rules/species { Species }

with test_tabs

fn heading(tab: BrowserTab) -> Text { tab.texts(css(".planting h2")).join("") }

test "the key gives each group's names, number and places, from back to front and left to right" {
  tab = open_at("Planting plan", example_garden())
  expect heading(tab) == "Planting plan 91 plants still to plant"
    and tab.count(css(".key li")) == 23
  expect tab.texts(css(`.key [data-group="17"] :is(b, i, .count)`))
    == ["17. Hellebore", "Helleborus × hybridus", "3 plants"]
  expect places_in_key(tab, 17) == ["(60, 142)", "(107, 142)", "(83, 182)"]
  crocuses = places_in_key(tab, 23)
  expect crocuses.size == 12 and (crocuses[0], crocuses[11]) == ("(288, 214)", "(273, 241)")
}

test "the planting plan is the same in any month and year, and from any spot" {
  tab = open_tab("/")
  tab.click("January")
  tab.type("Year", "1")
  tab.click("Planting plan")
  first = tab.screen()
  tab.click("Design")
  tab.click("June")
  tab.type("Year", "10")
  tab.click("Kitchen window")
  tab.click("Planting plan")
  expect tab.screen() == first and first.contains("91 plants still to plant")
}

test "a group is ticked in the key with no row moving, and one Undo takes that back" {
  tab = open_at("Planting plan", example_garden())
  tab.resize(each(1280, 360), 800)
  tab.focus("In the ground: Crocus (23)")
  rows = tab.bounding_boxes(css(".key li"))
  tab.click("In the ground: Crocus (23)")
  expect heading(tab) == "Planting plan 79 plants still to plant"
  expect tab.bounding_boxes(css(".key li")) == rows and tab.is_focused("In the ground: Crocus (23)")
  expect saved_plan(tab) == with_in_ground(example_garden(), [23])
  tab.press("ctrl+z")
  expect heading(tab) == "Planting plan 91 plants still to plant"
  expect not tab.is_checked("In the ground: Crocus (23)") and tab.is_disabled("Undo")
}

test "a border that's all in the ground keeps its key, with nothing still to plant" {
  tab = open_at(
    "Planting plan",
    with_in_ground(example_garden(), example_garden().groups.keys(), years: 2),
  )
  expect heading(tab) == "Planting plan 0 plants still to plant"
  expect tab.count(css(".key input:checked")) == 23
}

test "places are measured from the outline's corner, wherever a new width has put that" {
  var garden = with_in_ground(example_garden(), [1])
  rose = Stock.rose.number()
  garden.set_species(rose, Species { ..garden.species_for(rose), spread: 120 })
  tab = open_at("Planting plan", garden)
  expect places_in_key(tab, 1) == ["(58, 52)"]
  tab.click("Design")
  tab.click("Bed")
  tab.type("Width in cm", "800")
  expect places_in_key(tab, 1) == ["(98, 52)"]
}

test "a short group has just the plants that fit" {
  tab = open_at("Planting plan", anemones_in(150, 50, spacing: :normal))
  expect places_in_key(tab, 1) == ["(24, 25)", "(92, 25)"]
    and tab.texts(css(".count")) == ["2 plants"]
}

// The bulbs find no room under the giant, and group 1 is the last to be added.
test "the key goes by number, and leaves out a group with no plants" {
  var garden =
    bed_with([group_of(1, pink, 50, 50), group_of(1, giant, 200, 100), group_of(3, bulb, 200, 100)])
  garden.remove_group(1)
  garden.set_group(1, group_of(1, pink, 350, 50))
  expect open_at("Planting plan", garden).texts(css(".key b")) == ["1. Pink", "2. Giant"]
}

test "an empty bed has nothing to plant" {
  tab = open_at("Planting plan", empty_bed())
  expect tab.has_text(css(".planting"), "There's nothing to plant.") and tab.count(css(".key")) == 0
}

// Between its margins, A4 is about 700 pixels wide, and Letter about 950 high.
test "a printout has just the heading, the whole drawing and the key, even when zoomed in" {
  set_time_limit(120s)
  var garden = example_garden()
  garden.reshape(garden.bed.outline.resized(720, each(260, 3000)))
  tab = open_at("Planting plan", garden)
  tab.click("Zoom in")
  tab.resize(700, 950)
  expect tab.is_visible("Print") and tab.is_visible(css("h1"))
  tab.set_printing(true)
  expect tab.texts(css("button, h1")) == []
    and tab.texts(css(".key b")).size
      == garden.groups.count((number, _) => garden.bed.count_of(number) > 0)
  expect heading(tab).ends_with("still to plant") and not tab.overflows_horizontally(css("html"))
  drawing = tab.bounding_box(css("figure"))
  expect drawing.y + drawing.height <= 950.0
  expect tab.bounding_boxes(css("#sheet, .places span"))
    .all(box => 0.0 <= box.x and box.x + box.width <= 700.0)
}

test "the longest names, and a group of fifty, fit a phone" {
  var garden = bed_with([group_of(50, bulb, 200, 100)])
  garden.set_species(bulb, Species {
    ..garden.species_for(bulb),
    name: "W".repeat(120),
    latin: "w".repeat(300),
  })

  tab = open_at("Planting plan", garden)
  tab.resize(360, 740)
  expect places_in_key(tab, 1).size == 50
  expect not tab.overflows_horizontally(css("html, .key li, [role=tablist]"))
}
