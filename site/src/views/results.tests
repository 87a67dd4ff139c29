import test_tabs { css }
import ../helpers { export_of, from_noon }
import ../steps { add_meter, add_plain_roof, open_page, open_two_roofs }

with test_tabs

test "the daily totals add up the roofs, and say what's estimated and what's missing" {
  set_time_limit(120s)
  tab = open_two_roofs()
  expect tab.texts(css(".results .figure")) == ["3.60", "1.80", "5.40", "3.60", "1.80", "5.40"]
  expect tab.texts(css(".results small")) == List.filled(4, Text("1.60 estimated"))
  tab.type("Longest gap to fill", "0")
  expect tab.texts(css(".results .figure"))[3..] == ["2.00", "1.80", "3.80"]
  expect tab.texts(css(".results small")) == List.filled(4, Text("30 min missing"))
}

test "the quarter hours show both passes through the repeated hour, and mark what wasn't measured" {
  set_time_limit(120s)
  tab = open_page()
  add_plain_roof(tab, "Ash", "00:00=4 00:15=8 00:45=16")
  add_plain_roof(tab, "Birch", "00:00=2 00:15=4 00:30=5 00:45=8")
  tab.click("Quarter hours on 25 Oct")
  expect tab.texts(css(".results .figure"))[..9]
    == ["4.0", "2.0", "6.0", "8.0", "4.0", "12.0", "10.0", "5.0", "15.0"]
  expect tab.texts(css(".results .mark"))[..3] == ["estimated from Birch", "1 estimated", "empty"]
  expect tab.texts(css(".results tbody td:nth-child(2)"))[11..13] == ["UTC+02:00", "UTC+01:00"]
}

test "the download is the table, in the chosen format" {
  set_time_limit(120s)
  tab = open_two_roofs()
  tab.type("Number format", "Decimal comma (1,5)")
  tab.click("Download table")
  [file] = tab.downloads() else panic("there's one download")
  lines = file.text().lines()
  expect file.name == "solar-2026-10-25-to-2026-10-25.csv" and lines.size == 102
  expect lines[54].replace("\"", "")
    == "quarter hour;2026-10-25;12:15;UTC+01:00;2026-10-25T11:15Z;1;900,000;900,000;estimated from Birch;450,000;;measured;1350,000;900,000;1 estimated"
}

test "there's no download while a roof is held back" {
  set_time_limit(120s)
  tab = open_page()
  expect not tab.is_disabled("Download table")
  tab.type("Clock of Weber barn", "Winter time all year")
  expect tab.is_disabled("Download table")
}

test "the quarter hours show an even share, and nothing that's unplaced" {
  set_time_limit(120s)
  tab = open_page()
  add_meter(tab, export_of("2026-07-01", "00:00=0 00:15=1 00:45=9 01:00=11"))
  tab.click("Quarter hours on 1 Jul")
  expect tab.texts(css(".results td:nth-child(3) .figure")) == ["1.0", "4.0", "4.0", "2.0"]
  expect tab.texts(css(".results .mark"))[..2] == ["estimated evenly", "1 estimated"]
  tab.type("Longest gap to fill", "0")
  expect tab.texts(css(".results .figure")) == ["1.0", "1.0", "2.0", "2.0"]
}

test "a day may have nothing but unplaced energy" {
  set_time_limit(120s)
  tab = open_page()
  add_meter(
    tab,
    "2026-07-01 17:45,100\n2026-07-01 18:00,400\n2026-07-01 18:15,400\n2026-07-03 09:00,9400",
  )
  expect tab.texts(css(".results td:nth-child(3) .figure")) == ["9.30", "0.30", "–", "9.00"]
  expect tab.texts(css(".results td:nth-child(3) small.muted"))
    == List.filled(2, Text("9.00 unplaced"))
}

test "a little unplaced energy doesn't read as zero" {
  set_time_limit(120s)
  tab = open_page()
  evening = export_of("2026-07-01", "20:00=1000 20:15=1100 20:30=1200")
  add_meter(tab, "{evening}\n{export_of("2026-07-02", "06:00=1203 06:15=1300 06:30=1400")}")
  expect tab.texts(css(".results small.muted")) == List.filled(4, Text("0.003 unplaced"))
  tab.click("Show 2 Jul 2026")
  expect tab.texts(css(".name small")) == ["0.20 kWh, 0.003 unplaced"]
}

test "no amount that's unplaced or estimated reads as zero, wherever it's shown" {
  set_time_limit(120s)
  (rise, in_kilowatt_hours, in_watt_hours) =
    each(("1100.001", "0.000001", "0.001"), ("1100.04", "0.00004", "0.04"), ("1105", "0.01", "5.0"))
  tab = open_page()
  add_meter(tab, from_noon("1000|1100|-|{rise}|1200"))
  expect tab.texts(css(".results small.estimate"))[0] == "{in_kilowatt_hours} estimated"
  expect tab.texts(css(".gaps tbody td")).last() == in_watt_hours
  tab.type("Longest gap to fill", "0")
  expect tab.texts(css(".results small.muted"))[0] == "{in_kilowatt_hours} unplaced"
  expect tab.texts(css(".name small")) == ["0.20 kWh, {in_kilowatt_hours} unplaced"]
  expect tab.texts(css(".gaps tbody td")).last() == in_watt_hours
}
