import test_tabs { css }
import ./steps { open_page, open_two_roofs }

with test_tabs

test "the page opens on the example's clock change" {
  set_time_limit(120s)
  tab = open_page()
  expect tab.is_visible("Sunday 25 October 2026") and tab.is_visible("100 quarter hours")
  expect tab.is_visible("1 h repeats")
  expect tab.texts(css(".name strong")) == ["School gym", "Bakery", "Weber barn", "Fire station"]
  tab.click("Next day")
  expect tab.is_visible("Monday 26 October 2026") and tab.is_visible("96 quarter hours")
  expect not tab.is_visible("1 h repeats")
  tab.click("Show 20 Oct 2026")
  expect tab.is_disabled("Previous day")
}

test "each of the example's roofs shows its convention, and why" {
  set_time_limit(120s)
  tab = open_page()
  expect tab.texts(css(".part option:checked")) == [
    "Energy in Wh", "Local time", "Start of interval",
    "Power in W", "Universal time (UTC)", "End of interval",
    "Energy in kWh", "Local time", "End of interval",
    "Power in kW", "Winter time all year", "End of interval",
  ]
  expect tab.texts(css(".why"))[1]
    .starts_with("It repeats an hour on 25 Oct, when the clocks went back.")
  expect tab.count(css(".badge", text: "Suggested")) == 12
}

test "a clock that would lose the repeated hour holds its roof back, until that's undone" {
  set_time_limit(120s)
  tab = open_page()
  tab.type("Clock of School gym", "Universal time (UTC)")
  expect tab.has_text(css("article .alert"), "Line 494 repeats 25 Oct 2026, 02:00")
  expect tab.texts(css(".name strong")) == ["Bakery", "Weber barn", "Fire station"]
  tab.click("Use the suggested clock of School gym")
  expect tab.count(css("article .alert")) == 0 and tab.count(css(".lane")) == 4
}

test "pointing at the chart reads out each roof's quarter hour" {
  set_time_limit(120s)
  tab = open_two_roofs()
  width = tab.bounding_box(css(".plots")).width

  // 12:15 is the 54th of the day's 100 quarter hours.
  tab.point_at(css(".plots"), width * 0.535, 20.0)
  expect tab.is_visible("12:15 UTC+01:00")
  expect tab.texts(css(".name small")) == ["900.0 Wh estimated from Birch", "450.0 Wh measured"]
}

test "estimates are drawn only at the last stage" {
  set_time_limit(120s)
  tab = open_two_roofs()
  expect tab.count(css("path.estimated")) == 2 and tab.count(css(".hole")) == 0
  tab.click("Resampled")
  expect tab.count(css("path.estimated")) == 0 and tab.attribute(css(".hole"), "x") == "795"
}

test "the page fits a phone" {
  set_time_limit(120s)
  tab = open_page()
  tab.resize(360, 740)
  expect not tab.overflows_horizontally(css("html"))
}

test "nothing that's clicked or typed breaks the page" {
  set_time_limit(120s)
  open_two_roofs().run_random_steps(60)
}

test "the date that Samoa skipped can be pointed at" {
  set_time_limit(120s)
  tab = open_page()
  steps.add_roof(tab, "Ash", "t,Wh\n2011-12-29 12:00,5\n2011-12-29 12:15,5\n2011-12-31 12:00,5")
  tab.type("Time zone", "apia")
  tab.press("enter")
  tab.hover(css(".plots"))
  expect tab.is_visible("0 quarter hours") and tab.texts(css(".name small")) == ["No readings"]
}

test "README.md's example gives the rows that it shows" {
  set_time_limit(120s)
  school = """
    Start (local),Energy (Wh)
    2026-07-01 12:00,400
    2026-07-01 12:15,500
    2026-07-01 12:45,600
    """
  barn = """
    End (UTC),Power (W)
    2026-07-01 10:15,800
    2026-07-01 10:30,1000
    2026-07-01 10:45,1100
    2026-07-01 11:00,1200
    """
  tab = open_page()
  steps.add_roof(tab, "School", school)
  steps.add_roof(tab, "Barn", barn)
  tab.click("Download table")
  lines = tab.downloads()[0].text().lines()
  expect lines.size == 98
  expect (lines[49..53] + lines[97..]).join("\n") == """
    quarter hour,2026-07-01,12:00,UTC+02:00,2026-07-01T10:00Z,1,400.000,,measured,200.000,,measured,600.000,,measured
    quarter hour,2026-07-01,12:15,UTC+02:00,2026-07-01T10:15Z,1,500.000,,measured,250.000,,measured,750.000,,measured
    quarter hour,2026-07-01,12:30,UTC+02:00,2026-07-01T10:30Z,1,550.000,550.000,estimated from Barn,275.000,,measured,825.000,550.000,1 estimated
    quarter hour,2026-07-01,12:45,UTC+02:00,2026-07-01T10:45Z,1,600.000,,measured,300.000,,measured,900.000,,measured
    "day total","2026-07-01","","","","96","2050.000","550.000","1 estimated + 92 empty","1025.000","","92 empty","3075.000","550.000","1 estimated + 184 empty"
    """
}
