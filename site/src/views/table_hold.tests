import random
import test_tabs { BrowserTab, css, open_tab }
import ../helpers { click_arrow, lines_to_buy, open_at, own }
import ../rules/catalog { Stock, catalog }
import ../rules/example { empty_garden }
import ../rules/garden { Garden }
import ../rules/samples { group_of }

with test_tabs

// Each is three plants.
const five_kinds = [Stock.aster, :catmint, :lupine, :salvia, :yarrow]

fn bed_of_five_kinds() -> Garden {
  var garden = empty_garden(catalog())
  for i, stock in five_kinds {
    garden.set_group(i + 1, group_of(3, stock.number(), 80 + 140 * i, 90))
  }

  garden
}

fn sort_by(tab: BrowserTab, heading: Str) { tab.click(css(".stock th button", text: heading)) }

fn names(tab: BrowserTab) -> List<Text> { tab.texts(css(".stock .plant")) }

fn have_and_buy(tab: BrowserTab, name: Str) -> (Text, Text) {
  row = tab.texts(css(".stock tbody tr", showing: name))[0]
  (tab.value("{name} already owned"), row.cut_last(' ').1 else "")
}

test "three clicks on Lupine's arrow are all Lupine's, however the table is sorted" {
  set_time_limit(120s)
  tab = open_tab("/")
  tab.resize(1366, 850)
  tab.click("Shopping list")
  sort_by(tab, each("Buy", "Have"))
  click_arrow(tab, "Lupine already owned")
  for _ in 0..2 {
    tab.pointer_down()
    tab.pointer_up()
  }

  expect have_and_buy(tab, "Lupine") == ("3", "0") and tab.is_visible("To buy: 85 plants")
  expect have_and_buy(tab, "Japanese anemone") == ("0", "3")
  expect have_and_buy(tab, "Foxglove") == ("0", "3")
}

// In the narrower window, the list to buy is above the table.
test "no Have moves any row on the screen, in any order or window, and the figures follow at once" {
  set_time_limit(120s)
  tab = open_at("Shopping list", bed_of_five_kinds())
  tab.resize(each(1366, 700), 1000)
  var dice = random.new(3), owned = List.filled(five_kinds.size, 0)
  for heading in ["Buy", "Buy", "Buy", "Have", "Have", "Needed"] {
    sort_by(tab, heading)
    before = (names(tab), tab.bounding_boxes(css(".stock tbody tr")))
    for _ in 0..4 {
      which = dice.below(five_kinds.size)
      name = five_kinds[which].label
      if dice.below(3) == 0 {
        click_arrow(tab, "{name} already owned")
        owned[which] += 1
      } else {
        owned[which] = dice.below(5)
        own(tab, name, "{owned[which]}")
      }

      expect (names(tab), tab.bounding_boxes(css(".stock tbody tr"))) == before
      expect have_and_buy(tab, name) == ("{owned[which]}", "{max(0, 3 - owned[which])}")
      expect lines_to_buy(tab).size == owned.count(it => it < 3)
    }
  }
}

test "a heading sorts by the figures as they are when it's pressed" {
  tab = open_at("Shopping list", bed_of_five_kinds())
  sort_by(tab, "Buy")
  own(tab, "Aster", "2")
  own(tab, "Lupine", "1")
  sort_by(tab, "Buy")
  expect names(tab)[3..] == ["Lupine", "Aster"]
  own(tab, "Catmint", "3")
  sort_by(tab, "Have")
  expect names(tab) == ["Salvia", "Yarrow", "Lupine", "Aster", "Catmint"]
}

test "the table is sorted again, and the list takes its own height, once the table is left" {
  tab = open_at("Shopping list", bed_of_five_kinds())
  tab.resize(700, 1000)
  sort_by(tab, "Buy")
  height = tab.bounding_box(css(".slip")).height
  own(tab, "Yarrow", "3")
  tab.click(css(".stock .plant", text: "Aster"))
  expect names(tab)[4] == "Yarrow" and tab.bounding_box(css(".slip")).height == height
  tab.click("Copy")
  expect names(tab)[0] == "Yarrow" and tab.bounding_box(css(".slip")).height < height
}
