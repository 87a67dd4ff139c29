const noon = 20_751 * day_minutes + 12 * hour  // 25 October 2026

fn readings(sheet: Sheet) -> List<(Int, Int)> {
  sheet.rows.map(row => (row.stamp - noon, Int(row.figure) / 1000))
}

test "exports are read in the shapes that they come in" {
  text = each(
    "Time,Power (W)\n2026-10-25 12:00,1.5\n2026-10-25 12:15,2\n",
    "2026-10-25 12:00\t1,5\r\n2026-10-25 12:15\t2",
    "sep=;\nPlant 7\n\nDatum;Uhrzeit;kW\n25.10.2026;12:00;1,5\n25.10.2026;12:15;2,0\n",
    "Serial,When,Volts,Produced (Wh)\n2130012345,\"10/25/2026 12:00 PM\",230,\"1.5\"\n2130012345,\"10/25/2026 12:15 PM\",231,2\n",
    "Exported;01.11.2026 09:30;\nt;W;\n25.10.2026 12:00;1,5;\n25.10.2026 12:15;2;",
    "newest first,W\n2026-10-25 12:15,2\n2026-10-25 12:00,1.5\n",
  )
  sheet = Sheet.parse(text)
  expect readings(sheet) == [(0, 1500), (15, 2000)]
  expect sheet.step == 15 and sheet.skipped_lines.is_empty()
}

test "lines without a reading are listed, and aren't taken for zero" {
  sheet = Sheet.parse(
    "t,W\n2026-10-25 12:00,1\n2026-10-25 12:05,n/a\n\n2026-10-25 12:10,3\n2026-10-25 12:15,4\nTotal,8"
  )
  expect readings(sheet) == [(0, 1000), (10, 3000), (15, 4000)]
  expect sheet.skipped_lines == [3, 7] and sheet.step == 5
}

test "months that were pasted out of order still have their true ends" {
  sheet =
    Sheet.parse("2026-10-25 12:00,1\n2026-10-25 12:15,1\n2026-09-25 12:00,1\n2026-09-25 12:15,1")
  expect (sheet.first_stamp, sheet.last_stamp) == (noon - 30 * day_minutes, noon + 15)
}

test "another column can be chosen" {
  text = "t,Total yield (kWh),Power (W)\n2026-10-25 12:00,7,1\n2026-10-25 12:15,8,2"
  expect Sheet.parse(text).heading == "Power (W)"
  expect readings(Sheet.parse(text, column: 1)) == [(0, 7000), (15, 8000)]
}

test "the order of day and month is the one that keeps the readings together" {
  expect Layout.find("03/04/2026 23:45,1\n03/05/2026 00:00,1")?.date_order() == :month_first
  expect Layout.find("03/04/2026 23:45,1\n04/04/2026 00:00,1")?.date_order() == :day_first
  expect Layout.find("03/04/2026 10:00,1\n03/04/2026 10:15,1")?.date_order() is none
}

test "what can't be put on a quarter-hour timeline is refused" {
  expect Sheet.parse("Dear treasurer, hello") fails :no_stamps
  expect Sheet.parse("2026-10-25 12:00,off\n2026-10-25 12:15,off") fails :no_numbers
  expect Sheet.parse("2026-10-25 12:00,1") fails :one_reading
  expect Sheet.parse("2026-10-25 00:00,1\n2026-10-26 00:00,1") fails :too_coarse(1440)
  expect Sheet.parse("2026-10-25 12:00Z,1\n2026-10-25 12:15,1") fails :mixed_stamps
  expect Sheet.parse("2026-10-25 12:00,1\n2026-10-25 12:15,1\n2062-10-25 12:30,1") fails :too_long
}

test "no text makes it panic" (before: Text, after: Text) {
  _ = Sheet.parse("{before}2026-10-25 12:00,1\n2026-10-25 12:15,{after}") catch _ { return }
}

test "a word with a full stop in it doesn't decide the decimal mark" {
  sheet = Sheet.parse(
    "Zeit;kW\n25.10.2026 11:30;k.A.\n25.10.2026 11:45;k.A.\n25.10.2026 12:00;0,950\n25.10.2026 12:15;1,234"
  )
  expect readings(sheet) == [(0, 950), (15, 1234)]
}

test "a decimal comma among decimal points isn't taken for thousands" {
  text = "t;kW\n25.10.2026 12:00;0.5\n25.10.2026 12:15;0.75\n25.10.2026 12:30;0,950"
  expect readings(Sheet.parse(text)) == [(0, 500), (15, 750)]
  expect Sheet.parse("{text}\n25.10.2026 12:45;1,234") fails :mixed_marks
}

test "a number isn't cut in two at its own comma" {
  expect Sheet.parse("Time,kWh\n2026-10-25 12:00,0,75\n2026-10-25 12:15,1,25") fails :split_number(
    2
  )
  expect Sheet.parse("Time,W\n2026-10-25 12:00,950\n2026-10-25 12:15,1,250") fails :split_number(3)
  expect Sheet.parse("Time,W\n2026-10-25 12:00,950\n2026-10-25 12:15,1 250,5") fails :split_number(
    3
  )
  expect Sheet.parse("Time,W,Note\n2026-10-25 12:00,950,\n2026-10-25 12:15,990,wet, cold") succeeds
}

test "the end of a range of times isn't taken for an offset from UTC" {
  expect Sheet.parse(
    "Datum;Zeit;kWh\n25.10.2026;12:00-12:15;1\n25.10.2026;12:15-12:30;2"
  ) fails :time_ranges
}

test "a second export isn't read by the first one's headings" {
  first = "Time,Power (W)\n2026-10-25 12:00,1500\n2026-10-25 12:15,1600"
  expect Sheet.parse("{first}\nTime,Power (kW)\n2026-10-26 12:00,1.5") fails :other_headings(4)
  expect Sheet.parse("{first}\nTime,Power (W)\n2026-10-26 12:00,1500").rows.size == 3
}

test "lines above the first readable stamp are listed, and aren't taken for the headings" {
  sheet = Sheet.parse(
    "t,Wh\n2026-10-24 12:00 BST,500\n2026-10-24 13:00 BST,500\n2026-10-25 12:00 GMT,1\n2026-10-25 13:00 GMT,2"
  )
  expect sheet.skipped_lines == [2, 3] and sheet.heading == "Wh"
}

test "ditto marks don't swallow the lines between them" {
  sheet = Sheet.parse(
    "t,W,Note\n2026-10-25 12:00,1,wet\n2026-10-25 12:15,2,\"\n2026-10-25 12:30,3,\"\n2026-10-25 12:45,4,"
  )
  expect readings(sheet) == [(0, 1000), (15, 2000), (30, 3000), (45, 4000)]
}

test "the order of day and month can rest on the very last line" {
  day = List.filled_by(287, at => "05/05/2026 {(at + 1) / 12}:{((at + 1) % 12 * 5).zero_pad(2)},1")
  expect Layout.find(day.join("\n") + "\n05/06/2026 00:00,1")?.date_order() == :month_first
}

test "a heading may begin with a digit, or have one on a second line" {
  headings = each("15-min interval,Wh", "Time,\"Wh\nInverter 1\"")
  sheet = Sheet.parse("{headings}\n2026-10-25 12:00,1\n2026-10-25 12:15,2")
  expect sheet.heading.starts_with("Wh") and sheet.skipped_lines.is_empty()
}

test "a midnight without its time doesn't hide the order of day and month" {
  text = "03/04/2026,0\n03/04/2026 00:15,1\n03/05/2026,0\n03/05/2026 00:15,1"
  expect Layout.find(text)?.date_order() == :month_first
}

test "a panel's voltage isn't taken for its output" {
  text = "Time,Vpv1(V),Ipv1(A),Pac(W)\n2026-10-25 12:00,310,4,1200\n2026-10-25 12:15,312,4,1300"
  expect Sheet.parse(text).heading == "Pac(W)"
}

test "a title's date, in the stamps' own column, isn't taken for a reading's" {
  text = "01.08.2026 09:30;Plant 7\nTime;Energy (Wh)\n01.07.2026 12:00;950\n01.07.2026 12:15;990"
  expect Layout.find(text)?.date_order() is none and Sheet.parse(text).heading == "Energy (Wh)"
}

test "with no headings, a number that may be cut at its comma is refused" {
  expect Sheet.parse("2026-07-01 12:00,0,75\n2026-07-01 12:15,0,80") fails :needs_headings(1)
  expect Sheet.parse("2026-07-01 12:00,0.75\n2026-07-01 12:15,0.80").rows
      .map(row => Int(row.figure))
    == [750_000, 800_000]
}

const two_readings = "Time,Wh\n2026-10-25 12:00,1\n2026-10-25 12:15,2"

test "a title with a date is no second export, but it's listed if it has a number too" {
  for (title, listed) in [
    ("Exported;2026-10-26 09:00;", List<Int>()),
    ("2026-10-26 09:00;Plant 7", []),
    ("2026-10-26 09:00;7", [1]),
    ("From;2026-10-25 12:00;0\nTo;2026-10-25 12:15;3", [1, 2]),
  ] {
    sheet = Sheet.parse("{title}\n{two_readings}\n2026-10-25 12:30,3")
    expect sheet.rows.size == 3 and sheet.skipped_lines == listed
  }
}

test "nor is a footer, or a line that has just one of its two stamps" {
  footer = "Most,2026-10-25 12:15,2\nLeast,2026-10-25 12:00,1"
  expect Sheet.parse("{two_readings}\n{footer}").skipped_lines == [4, 5]
  ranges = ["23:30,2026-10-25 23:45", "23:45,2026-10-26"].map(it => "2026-10-25 {it},1").join("\n")
  expect Sheet.parse("From,To,Wh\n{ranges}\n2026-10-26,2026-10-26 00:15,1").skipped_lines == [4]
}

test "one reading in another form is enough, and its blanks belong to it" {
  expect Sheet.parse("{two_readings}\n2026-10-25 12:30;3") fails :second_form(4)
  expect Sheet.parse("Time;Wh\n2026-10-25 11:45;3\n{two_readings}") fails :second_form(4)
  expect Sheet.parse("{two_readings}\n2026-10-25 12:30;\n2026-10-25 12:45;3") fails :second_form(4)
}

test "readings above the headings that have only spaces between their cells are listed" {
  expect Sheet.parse("Time Wh\n2026-10-25 11:45 3\n{two_readings}").skipped_lines == [2]
}

test "a blank first reading doesn't hide a second export's separate time" {
  text = "Time,Wh\n2026-10-25 11:30,\n2026-10-25 11:45,1\n2026-10-25 12:00,1\n2026-10-25,12:15,2"
  expect Sheet.parse(text) fails :second_form(5)
}
