import test_tabs { css }
import ../steps { add_plain_roof, open_page, open_two_roofs }

with test_tabs

test "the daily totals add up the roofs, and say what's estimated and what's missing" {
  set_time_limit(120s)
  tab = open_two_roofs()
  expect tab.texts(css(".results .figure")) == ["3.60", "1.80", "5.40", "3.60", "1.80", "5.40"]
  expect tab.texts(css(".results small")) == List.filled(4, Text("1.60 estimated"))
  tab.type("Longest gap to fill", "0")
  expect tab.texts(css(".results .figure"))[3..] == ["2.00", "1.80", "3.80"]
  expect tab.texts(css(".results small")) == List.filled(4, Text("30 min missing"))
}

test "the quarter hours show both passes through the repeated hour, and mark what wasn't measured" {
  set_time_limit(120s)
  tab = open_page()
  add_plain_roof(tab, "Ash", "00:00=4 00:15=8 00:45=16")
  add_plain_roof(tab, "Birch", "00:00=2 00:15=4 00:30=5 00:45=8")
  tab.click("Quarter hours on 25 Oct")
  expect tab.texts(css(".results .figure"))[..9]
    == ["4.0", "2.0", "6.0", "8.0", "4.0", "12.0", "10.0", "5.0", "15.0"]
  expect tab.texts(css(".results .mark"))[..3] == ["estimated from Birch", "1 estimated", "empty"]
  expect tab.texts(css(".results tbody td:nth-child(2)"))[11..13] == ["UTC+02:00", "UTC+01:00"]
}

test "the download is the table, in the chosen format" {
  set_time_limit(120s)
  tab = open_two_roofs()
  tab.type("Number format", "Decimal comma (1,5)")
  tab.click("Download table")
  [file] = tab.downloads() else panic("there's one download")
  lines = file.text().lines()
  expect file.name == "solar-2026-10-25-to-2026-10-25.csv" and lines.size == 102
  expect lines[54].replace("\"", "")
    == "quarter hour;2026-10-25;12:15;UTC+01:00;2026-10-25T11:15Z;1;900,000;900,000;estimated from Birch;450,000;;measured;1350,000;900,000;1 estimated"
}

test "there's no download while a roof is held back" {
  set_time_limit(120s)
  tab = open_page()
  expect not tab.is_disabled("Download table")
  tab.type("Clock of Weber barn", "Winter time all year")
  expect tab.is_disabled("Download table")
}
