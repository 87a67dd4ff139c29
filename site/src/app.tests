import test_tabs { css, open_tab }

with test_tabs

test "the page opens on the example's clock change" {
  tab = open_tab("/")
  expect tab.is_visible("Sunday 25 October 2026") and tab.is_visible("100 quarter hours")
  expect tab.is_visible("1 h repeats")
  expect tab.texts(css(".name strong")) == ["School gym", "Bakery", "Weber barn", "Fire station"]
  tab.click("Next day")
  expect tab.is_visible("Monday 26 October 2026") and tab.is_visible("96 quarter hours")
  expect not tab.is_visible("1 h repeats")
  tab.click("Show 20 Oct 2026")
  expect tab.is_disabled("Previous day")
}
