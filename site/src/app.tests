import test_tabs { css, open_tab, wait }

with test_tabs

test "the view draws a plant only while it's above ground" {
  tab = open_tab("/")
  expect tab.count(css(`#scene [data-species="Tulip"] .dormant`)) == 12
  tab.click("April")
  expect tab.count(css(`#scene [data-species="Tulip"] .dormant`)) == 0
  expect tab.count(css(`#scene [data-species="Tulip"] .ink-petal`)) == 12
}

test "playing goes on into the next year, and choosing a month stops it" {
  tab = open_tab("/")
  tab.click("November")
  tab.click("Play through the years")
  wait(1700ms)
  expect tab.is_visible("January, year 4")
  tab.click("May")
  wait(3s)
  expect tab.is_visible("May, year 4") and tab.is_visible("Play through the years")
}

test "every screen fits a phone" {
  tab = open_tab("/")
  tab.resize(360, 740)
  for place in ["Plants", "Bed", "Spots", "Calendar", "Shopping list", "How it works"] {
    tab.click(place)
    expect not tab.overflows_horizontally(css("html"))
  }
}
