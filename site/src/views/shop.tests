import test_tabs { BrowserTab, css, open_tab }
import ../helpers { open_with, plants_in_view }
import ../rules/catalog { Stock }
import ../rules/samples { bed_with, bulb, empty_bed, giant, group_of, pink }

with test_tabs

// There are five pinks in two groups, and a giant. The bulbs find no room under the giant.
fn open_list() -> BrowserTab {
  tab = open_with(bed_with([
    group_of(3, pink, 60, 60),
    group_of(1, giant, 200, 100),
    group_of(2, pink, 340, 60),
    group_of(3, bulb, 200, 100),
  ]))
  tab.click("Shopping list")
  tab
}

fn lines(tab: BrowserTab) -> List<Text> { tab.texts(css(".slip li span")) }

fn own(tab: BrowserTab, name: Str, count: Str) {
  tab.type("{name} already owned", count)
  tab.press("enter")
}

test "the list adds up a species' groups, and leaves out plants that didn't fit" {
  tab = open_list()
  expect lines(tab) == ["1 × Giant", "5 × Pink"] and tab.is_visible("To buy: 6 plants")
}

test "plants that are owned come off the list, and spares count for nothing else" {
  tab = open_list()
  own(tab, "Pink", "2")
  own(tab, "Giant", "4")
  expect lines(tab) == ["3 × Pink"] and tab.is_visible("To buy: 3 plants")
  expect tab.texts(css(".stock tbody td")) == ["Giant", "1", "", "0", "Pink", "5", "", "3"]
  expect (tab.value("Giant already owned"), tab.value("Pink already owned")) == ("4", "2")
  own(tab, "Pink", "-1")
  expect lines(tab) == ["3 × Pink"]
  own(tab, "Pink", "5")
  expect tab.is_visible("You already have every plant in the plan.")
  own(tab, "Giant", "")
  tab.reload()
  tab.click("Shopping list")
  expect lines(tab) == ["1 × Giant"] and tab.value("Pink already owned") == "5"
}

test "the list that's copied or downloaded is the one that's shown" {
  tab = open_list()
  own(tab, "Pink", "2")
  tab.click("Copy")
  tab.click("Download")
  expect tab.copied() == "1 × Giant\n3 × Pink\n"
  expect tab.downloads()[0].text() == "1 × Giant\n3 × Pink\n"
}

test "the example's list is just the plants on its plan and in its view, less the three that are owned" {
  tab = open_tab("/")
  drawn = tab.count(css("#plan .plant"))
  expect tab.count(css("#scene .plant")) == drawn
  tab.click("Shopping list")
  expect tab.is_visible("To buy: {drawn - 3} plants")
}

test "each of the example's lines is its plants on the plan, less those owned" {
  tab = open_tab("/")
  var expected = List<Text>()
  for stock in Stock.all.sorted_by(stock => stock.label) {
    drawn = tab.count(css("#plan [data-species=\"{stock.label}\"]"))
    expect plants_in_view(tab, stock.label) == drawn
    owned = match stock {
      :rose => 1
      :hellebore => 2
      else => 0
    }

    if drawn > owned {
      expected.push("{drawn - owned} × {stock.label} ({stock.latin})")
    }
  }

  tab.click("Shopping list")
  tab.click("Copy")
  expect expected.size == 22 and tab.copied() == expected.join("\n") + "\n"
  expect tab.texts(css(".slip li span")) == expected.map(line => copy line.cut_text(" (").0)
}

test "an empty bed has an empty list" {
  tab = open_with(empty_bed())
  tab.click("Shopping list")
  expect tab.is_visible("To buy: 0 plants") and tab.is_visible("Nothing is planted yet.")
}
