import test_tabs { css }
import ./steps { add_plain_roof, open_page, open_two_roofs }

with test_tabs

test "a gap is filled up to the limit, and no further" {
  set_time_limit(120s)
  tab = open_two_roofs()
  tab.type("Longest gap to fill", "2")
  expect tab.is_visible("Fill gaps of up to 30 min")
  expect tab.texts(css(".gaps tbody td"))
    == ["Ash", "25 Oct 2026, 12:15", "30 min", "Filled from Birch", "1,600.0"]
  expect tab.texts(css(".name small")) == ["3.60 kWh, with estimates", "1.80 kWh"]
  tab.type("Longest gap to fill", "1")
  expect tab.texts(css(".gaps tbody td"))[3..] == ["Empty: over the limit", ""]
  expect tab.is_visible("0 gaps filled, and 1 left empty in daylight.")
  expect tab.texts(css(".name small")) == ["2.00 kWh, incomplete", "1.80 kWh"]
}

test "a chosen neighbor is used until it's removed" {
  set_time_limit(120s)
  tab = open_two_roofs()
  add_plain_roof(tab, "Cedar", "11:45=100 12:00=200 12:15=50 12:30=25 12:45=200")
  tab.type("Fill Ash from", "Cedar")
  expect tab.texts(css(".gaps tbody td"))[3..] == ["Filled from Cedar", "300.0"]
  tab.click("Remove Cedar")
  tab.click("Remove")
  expect tab.texts(css(".gaps tbody td"))[3] == "Filled from Birch"
  tab.click("Remove Birch")
  tab.click("Remove")
  expect tab.texts(css(".gaps tbody td"))[3] == "Empty: no neighbor to go by"
}

test "the example's outages are listed, apart from its nights, and lead to their days" {
  set_time_limit(120s)
  tab = open_page()
  expect tab.is_visible(
    "4 gaps filled, and 1 left empty in daylight. Not listed: 9 left empty at night."
  )
  tab.click("27 Oct 2026, 08:00")
  expect tab.is_visible("Tuesday 27 October 2026") and tab.count(css(".hole")) == 1
}

test "a chosen neighbor's zeros at midday are passed over" {
  set_time_limit(120s)
  tab = open_two_roofs()
  add_plain_roof(tab, "Cedar", "11:45=100 12:00=200 12:15=0 12:30=0 12:45=200")
  tab.type("Fill Ash from", "Cedar")
  expect tab.texts(css(".gaps tbody td"))[3..] == ["Filled from Birch", "1,600.0"]
  tab.click("Remove Birch")
  tab.click("Remove")
  expect tab.texts(css(".gaps tbody td"))[3..] == ["Empty: no neighbor to go by", ""]
}
