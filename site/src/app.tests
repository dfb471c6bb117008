import test_tabs { css, open_tab }

test "the view draws a plant only while it's above ground" with test_tabs {
  tab = open_tab("/")
  expect tab.count(css(`#scene [data-species="Tulip"] .dormant`)) == 12
  tab.click("April")
  expect tab.count(css(`#scene [data-species="Tulip"] .dormant`)) == 0
  expect tab.count(css(`#scene [data-species="Tulip"] .ink-petal`)) == 12
}
