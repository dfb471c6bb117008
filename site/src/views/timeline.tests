import test_tabs { open_tab, wait }

with test_tabs

test "playing goes on into the next year, and choosing a month stops it" {
  tab = open_tab("/")
  tab.click("November")
  tab.click("Play through the years")
  wait(1700ms)
  expect tab.is_visible("January, year 4")
  tab.click("May")
  wait(3s)
  expect tab.is_visible("May, year 4") and tab.is_visible("Play through the years")
}

test "playing goes from the end of year 10 back to year 1" {
  tab = open_tab("/")
  tab.type("Year", "10")
  tab.click("December")
  tab.click("Play through the years")
  wait(900ms)
  expect tab.is_visible("January, year 1")
}

test "the bracket keys go round the months, and leave the year alone" {
  tab = open_tab("/")
  tab.click("December")
  tab.press("]")
  expect tab.is_visible("January, year 3")
  tab.press("[")
  tab.press("[")
  expect tab.is_visible("November, year 3")
}
