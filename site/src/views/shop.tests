import test_tabs { BrowserTab, css, open_tab }
import ../helpers { lines_to_buy, open_at, own, plants_in_view, saved_plan }
import ../rules/catalog { Stock }
import ../rules/example { example_garden }
import ../rules/garden { Garden }
import ../rules/samples { bed_with, bulb, empty_bed, giant, group_of, pink, with_in_ground }

with test_tabs

// There are five pinks in two groups, and a giant. The bulbs find no room under the giant.
fn pinks_and_a_giant() -> Garden {
  bed_with([
    group_of(3, pink, 60, 60),
    group_of(1, giant, 200, 100),
    group_of(2, pink, 340, 60),
    group_of(3, bulb, 200, 100),
  ])
}

fn tick(tab: BrowserTab, label: Str) {
  tab.click("Design")
  tab.click(label)
  tab.click("In the ground")
  tab.click("Shopping list")
}

test "the list adds up a species' groups, and leaves out plants that didn't fit" {
  tab = open_at("Shopping list", pinks_and_a_giant())
  expect lines_to_buy(tab) == ["1 × Giant", "5 × Pink"] and tab.is_visible("To buy: 6 plants")
}

test "plants that are owned come off the list, and spares count for nothing else" {
  tab = open_at("Shopping list", pinks_and_a_giant())
  own(tab, "Pink", "2")
  own(tab, "Giant", "4")
  expect lines_to_buy(tab) == ["3 × Pink"] and tab.is_visible("To buy: 3 plants")
  expect tab.texts(css(".stock tbody td"))
    == ["Giant", "1", "0", "", "0", "Pink", "5", "0", "", "3"]
  expect (tab.value("Giant already owned"), tab.value("Pink already owned")) == ("4", "2")
  own(tab, "Pink", "-1")
  expect lines_to_buy(tab) == ["3 × Pink"]
  own(tab, "Pink", "5")
  expect tab.is_visible("You already have every plant in the plan.")
  own(tab, "Giant", "")
  tab.reload()
  tab.click("Shopping list")
  expect lines_to_buy(tab) == ["1 × Giant"] and tab.value("Pink already owned") == "5"
}

test "the list that's copied or downloaded is the one that's shown" {
  tab = open_at("Shopping list", pinks_and_a_giant())
  own(tab, "Pink", "2")
  tab.click("Copy")
  tab.click("Download")
  expect tab.copied() == "1 × Giant\n3 × Pink\n"
  expect tab.downloads()[0].text() == "1 × Giant\n3 × Pink\n"
}

test "the example's list is just the plants on its plan and in its view, less the three that are owned" {
  tab = open_tab("/")
  drawn = tab.count(css("#plan .plant"))
  expect tab.count(css("#scene .plant")) == drawn
  tab.click("Shopping list")
  expect tab.is_visible("To buy: {drawn - 3} plants")
}

test "each of the example's lines is its plants on the plan, less those owned" {
  tab = open_tab("/")
  var expected = List<Text>()
  for stock in Stock.all.sorted_by(stock => stock.label) {
    drawn = tab.count(css("#plan [data-species=\"{stock.label}\"]"))
    expect plants_in_view(tab, stock.label) == drawn
    owned = match stock {
      :rose => 1
      :hellebore => 2
      else => 0
    }

    if drawn > owned {
      expected.push("{drawn - owned} × {stock.label} ({stock.latin})")
    }
  }

  tab.click("Shopping list")
  tab.click("Copy")
  expect expected.size == 22 and tab.copied() == expected.join("\n") + "\n"
  expect lines_to_buy(tab) == expected.map(line => copy line.cut_text(" (").0)
}

test "an empty bed has an empty list" {
  tab = open_at("Shopping list", empty_bed())
  expect tab.is_visible("To buy: 0 plants") and tab.is_visible("Nothing is planted yet.")
}

test "plants in the ground come off the list, and those that are owned too come off only once" {
  set_time_limit(120s)
  tab = open_tab("/")
  tick(tab, "Group 1, Shrub rose")
  expect tab.is_visible("To buy: 88 plants")
  tick(tab, "Group 17, Hellebore")
  expect tab.is_visible("To buy: 87 plants")
  expect tab.texts(css(".stock th")) == ["Plant", "Needed", "In the ground", "Have", "Buy"]
  expect tab.texts(css(".stock tbody tr", showing: "Hellebore")) == ["Hellebore 3 3 0"]
  expect tab.value("Hellebore already owned") == "2"
  tick(tab, "Group 8, Lupine")
  expect tab.is_visible("To buy: 84 plants") and saved_plan(tab).owned == example_garden().owned
  expect tab.has_text(css(".stock"), "all that you own, planted or not")
}

test "a second rose has to be bought, though the first is both owned and in the ground" {
  var garden = with_in_ground(example_garden(), [1, 17, 8])
  garden.reshape(garden.bed.outline.resized(1000, 260))
  garden.set_group(24, group_of(1, Stock.rose.number(), -70, 60))
  tab = open_at("Shopping list", garden)
  expect lines_to_buy(tab).has("1 × Shrub rose") and tab.is_visible("To buy: 85 plants")
}

test "owning more than are in the ground takes the rest off too" {
  tab = open_at("Shopping list", pinks_and_a_giant())
  tick(tab, "Group 3, Pink")
  for (owned, pinks) in [("0", "3 × Pink"), ("2", "3 × Pink"), ("4", "1 × Pink")] {
    own(tab, "Pink", owned)
    expect lines_to_buy(tab) == ["1 × Giant", "{pinks}"]
  }
}

test "a border that's all in the ground has nothing to buy" {
  tab = open_at("Shopping list", with_in_ground(example_garden(), example_garden().groups.keys()))
  expect tab.is_visible("To buy: 0 plants")
  expect tab.is_visible("You already have every plant in the plan.")
}

test "a phone shows all of the table's columns at once" {
  tab = open_tab("/")
  tab.resize(360, 740)
  tab.click("Shopping list")
  expect tab.bounding_boxes(css(".stock th")).all(box => box.x + box.width <= 360.0)
  expect not tab.overflows_horizontally(css(".stock :is(th span, .plant)"))
}
