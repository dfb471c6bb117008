import test_tabs { BrowserTab, css, open_tab }
import ../helpers { open_at, open_with, places_in_key, plants_in_view, point_to, saved_plan, tally }
import ../rules/catalog { Stock }
import ../rules/outline { Point }
import ../rules/samples { ell_border, empty_bed, group_of, pink_behind_giant }

with test_tabs

fn names(tab: BrowserTab) -> List<Text> { tab.texts(css(".nursery b")) }

fn carry_giant_over_the_bed() -> BrowserTab {
  tab = open_at("Plants", empty_bed())
  tab.point_at(css("[data-offer=Giant]"), 20.0, 20.0)
  tab.pointer_down()
  point_to(tab, 300, 60)
  tab
}

test "the list can be narrowed by name, color and month" {
  tab = open_with(empty_bed())
  tab.click("Choose some plants")
  expect names(tab) == ["Bulb", "Giant", "Pink"]
  expect tab.texts(css(".nursery small"))[1] == "180 cm tall, 120 wide"
  tab.type("Search plants", " YELLOW")
  expect names(tab) == ["Giant"]
  tab.type("In flower", "April")
  expect tab.is_visible("No plant matches that.")
  tab.type("Search plants", "")
  expect names(tab) == ["Bulb"]
}

test "a bare month leads to the plants that flower then, whatever was searched for" {
  tab = open_at("Plants", pink_behind_giant())
  tab.type("Search plants", "giant")
  tab.click("Advice")
  tab.click("April")
  tab.click("Plants for April")
  expect names(tab) == ["Bulb"]
  tab.click("Add Bulb")
  expect tally(tab) == "12 flowers in view" and tab.is_visible("3. Bulb")
}

test "adding twice makes two groups" {
  tab = open_at("Plants", empty_bed())
  tab.click("Add Pink")
  tab.click("Add Pink")
  expect saved_plan(tab).groups.size == 2 and plants_in_view(tab, "Pink") == 6
}

test "+ finds room for three phlox at the left of the example" {
  set_time_limit(120s)
  tab = open_tab("/")
  tab.click("Plants")
  tab.click("Add Phlox")
  expect tab.is_visible("24. Phlox")
  expect places_in_key(tab, 24) == ["(83, 113)", "(20, 125)", "(41, 185)"]
}

test "a plant that's dragged from the list is planted where it's dropped" {
  tab = carry_giant_over_the_bed()
  expect plants_in_view(tab, "Giant") == 1
  tab.pointer_up()
  expect saved_plan(tab).bed.plants[0].at.distance(Point { x: 300, y: 60 }) <= 2.0
  expect tab.is_visible("1. Giant")
}

test "a plant that's carried away again isn't planted" {
  tab = carry_giant_over_the_bed()
  tab.point_at(css("h1"), 20.0, 10.0)
  expect plants_in_view(tab, "Giant") == 0 and tab.count(css(".carried")) == 1
  tab.pointer_up()
  expect saved_plan(tab) == empty_bed() and tab.count(css(".carried")) == 0
}

test "in an L-shaped border, + plants a whole group, and one on the lawn is found a better place" {
  var garden = ell_border(1500, 1200, 80)
  garden.set_group(1, group_of(3, Stock.lavender.number(), 750, 600))
  tab = open_with(garden)
  tab.click("Find a better place")
  tab.click("Plants")
  tab.click("Add Lupine")
  expect (plants_in_view(tab, "Lavender"), plants_in_view(tab, "Lupine")) == (3, 3)
  tab.click("Advice")
  expect tab.count(css("[data-kind=short]")) == 0 and tab.count(css("[data-kind=bare]")) > 0
}
