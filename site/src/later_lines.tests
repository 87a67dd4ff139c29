// These follow a roof whose later lines correct its earlier ones, from its text to the download.
import ./chain { download_of, lone_roof, stop }
import ./helpers { berlin, evenly, export_of }
import ./roof { Choices, Roof }
import ./rules/convention { Edge }
import ./rules/roof_size { RoofSize }

const unchecked = Choices { unit: :watt_hours, timebase: :local, edge: :start }
const checked = Choices { ..unchecked, later_lines_correct: true }
const meter = Choices { ..checked, unit: :total_watt_hours }

const spring = "2026-03-29"
const autumn = "2026-10-25"

fn roof_of(
  readings: Str,
  choices: Choices = checked,
  date: Str = "2026-07-01",
  size: RoofSize? = none,
) -> Roof {
  lone_roof("Time,Value\n{export_of(date, readings)}", choices, size: size)
}

fn newest_first(readings: Str) -> Text { readings.words().list().reversed().join(" ") }

// The figures and statuses in each row of one kind, without the decimals of a whole number.
fn download(roofs: [Roof], kind: Str, limit: Int = 8) -> List<List<Text>> {
  download_of(roofs, berlin(), limit)
    .filter(row => row[0] == kind)
    .map(row => row[6..].map(cell => cell.replace(".000", "")))
}

// The watt-hours in the roof's quarter hours, apart from those that are empty.
fn measured(it: Roof) -> Text {
  rows = download([it], "quarter hour").filter(row => row[2] != "empty")
  expect rows.all(row => row[2] == "measured")
  rows.map(row => row[0]).join(" ")
}

// The numbers of the lines that are copies, and of those that are corrected.
fn left_out(it: Roof) -> (List<Int>, List<Int>) {
  found = it.corrections else panic("its checkbox is on")
  (found.copies.map(row => row.line).sorted(), found.corrected.map(row => row.line).sorted())
}

test "a later line corrects an earlier one, but only with the checkbox on" {
  readings = "12:00=100 12:15=200 12:30=50 12:15=200 12:30=300 12:45=400"
  expect stop(roof_of(readings, choices: unchecked)) == (:two_values, 6)
  expect measured(roof_of(readings)) == "100 200 300 400"
  expect left_out(roof_of(readings)) == ([3], [4])
}

test "the last line with a value counts, and a copy is one that has that value" {
  twice = roof_of("12:00=100 12:15=200 12:30=300 12:15=250 12:15=220 12:15={each("", "n/a")}")
  expect measured(twice) == "100 220 300" and left_out(twice) == ([], [3, 5])
  undone = roof_of("12:00=100 12:15=200 12:30=300 12:15=250 12:15=200 12:15=")
  expect measured(undone) == "100 200 300" and left_out(undone) == ([3], [5])
}

test "with the newest first, it's still the line furthest down that counts" {
  a = roof_of("12:45=400 12:30=300 12:30=50 12:15=200 12:00=100")
  expect measured(a) == "100 200 50 400" and left_out(a) == ([], [3])
  expect download([a], "day total")[0][0] == "750"
}

test "the size and the 100 MWh limit go by the lines that count" {
  power = Choices { ..checked, unit: :watts }
  mended = "12:00=2000 12:15=65535 12:30=2000 12:45=2000 12:15=2400"
  spoiled = "12:00=2000 12:15=2400 12:30=2000 12:45=2000 12:15=65535"
  expect measured(roof_of(mended, choices: power, size: 5)) == "500 600 500 500"
  expect stop(roof_of(spoiled, choices: power, size: 5)) == (:over_size(65_535), 6)
  expect measured(roof_of("12:00=1 12:15=999999999 12:15=2")) == "1 2"
  expect stop(roof_of("12:00=1 12:15=2 12:15=999999999")) == (:too_large, 4)
}

test "a running total's rises and falls go by the lines that count" {
  readings = "12:00=1000 12:15=1500 12:30=0 12:45=2500 12:30=2100 12:45=2500 13:00=3000"
  expect measured(roof_of(readings, choices: meter)) == "500 600 400 500"
  expect measured(roof_of("{readings} 13:00=3200", choices: meter)) == "500 600 400 700"
  expect stop(roof_of("{readings} 12:30=2600", choices: meter)) == (:falls, 7)
}

test "a correction fills a neighbor's gap, and the neighbor has its own checkbox" {
  a = roof_of("12:00=400 12:15=400 12:30=100 12:45=400 13:00=400 12:30=200")
  b = "12:00=800 12:15=800 12:45=800 13:00=800"
  expect download([a, roof_of(b, choices: unchecked)], "quarter hour")[50][..6].join("|")
    == "200||measured|400|400|estimated from A"
  expect stop(roof_of("{b} 13:00=900", choices: unchecked)) == (:two_values, 6)
}

test "a running total's unplaced energy goes by the lines that count" {
  b = roof_of("12:00=250 12:15=250 12:30=250 12:45=250 13:00=250", choices: unchecked)
  a = roof_of("12:00=1000 12:15=1600 13:00=2700 13:15=3400 13:00=2800", choices: meter)
  expect download([b, a], "quarter hour", limit: 2)[48..53].map(row => row[3])
    == ["600", "", "", "", "600"]
  expect download([b, a], "unplaced", limit: 2).map(row => row.join("|"))
    == ["|||1200||unplaced|1200||unplaced"]
  total = download([b, a], "day total", limit: 2)[0]
  expect total[3] == "2400" and total[6] == "3650"
}

test "exports that overlap with different stamps are still held back" {
  readings = "12:00=100 12:15=100 12:30=100 12:45=100 12:05=100 12:20=100"
  more = each("", "12:00=1 12:15=1 12:30=1 12:45=1")
  expect stop(roof_of("{readings} {more}", choices: each(checked, unchecked))) == (:overlap, 6)
}

test "corrections of every other line are no overlap, and don't set the interval" {
  first = "12:00=1 12:15=1 12:30=1 12:45=1 13:00=1 13:30=1"
  below = List.filled(each(1, 4), "12:15=2 12:45=3").join(" ")
  above = each(first, newest_first(first))
  expect measured(roof_of("{above} {below}")) == "1 2 1 3 1 1"
}

fn day_total(it: Roof) -> Text { download([it], "day total")[0][0] }

test "uneven corrections count, and so does an export that follows at another interval" {
  a = roof_of("{evenly(720, 15, 12, 100)} 12:15=110 12:45=120 14:00=130")
  expect day_total(a) == "1260" and left_out(a).1.size == 3
  expect day_total(roof_of("{evenly(720, 10, 6, 100)} {evenly(780, 15, 4, 150)}")) == "1200"
}

test "an overlap at another interval is named by its first line, even if it's one reading long" {
  ends = Choices { ..checked, edge: :end }
  for (readings, choices, line) in [
    ("{evenly(720, 15, 12, 100)} {evenly(720, 60, 3, 400)}", checked, 14),
    ("{evenly(720, 60, 3, 400)} {evenly(720, 30, 6, 200)}", checked, 6),
    ("{evenly(720, 15, 12, 100)} {evenly(840, 60, 3, 400)}", checked, 14),
    ("{evenly(735, 15, 8, 100)} {evenly(840, 60, 3, 400)}", ends, 10),
    ("{evenly(745, 5, 6, 50)} {evenly(765, 10, 3, 100)}", checked, 8),
  ] {
    expect stop(roof_of(readings, choices: choices)) == (:other_interval, line)
  }
}

test "three evenly spaced corrections are held back, unless they keep the export's interval" {
  quarters = evenly(720, 15, 12, 100)
  expect stop(roof_of("{quarters} 12:15=110 13:00=120 13:45=130")) == (:other_interval, 14)
  expect day_total(roof_of("{quarters} 12:15=110 12:30=120 12:45=130")) == "1260"
  expect day_total(roof_of("{quarters} 12:15=110 12:30= 12:45=120 13:00= 13:15=130")) == "1260"
  expect day_total(roof_of("{quarters} 13:45=110 12:45=120")) == "1230"
}

test "evenly spaced lines may fill gaps" {
  above = "12:00=1 12:15=1 12:45=1 13:00=1 13:30=1 13:45=1 14:15=1 14:30=1"
  expect day_total(roof_of("{above} {evenly(750, 45, 3, 1)}", choices: unchecked)) == "11"
}

test "a running total may be read again at another interval" {
  by_tens = "12:00=1000 12:10=1100 12:20=1200 12:30=1300 12:40=1400 12:50=1500 13:00=1600"
  by_quarters = "12:00=1000 12:15=1150 12:30=1300 12:45=1450 13:00=1600"
  expect day_total(roof_of("{by_tens} {by_quarters}", choices: meter)) == "600"
}

test "corrections can't make a roof's output negative" {
  expect stop(roof_of("12:00=100 12:15=100 12:00=-101"))?.0 == :corrected_below_zero
  expect measured(roof_of("12:00=100 12:15=100 12:00=-100")) == "-100 100"
}

test "the skipped hour goes by the lines that count" {
  mended = roof_of("01:30=1 01:45=2 02:00=7 03:00=3 03:15=4 02:00=0", date: spring)
  expect measured(mended) == "1 2 3 4" and left_out(mended) == ([], [4])
  expect stop(roof_of("01:30=1 01:45=2 02:00=0 03:00=3 03:15=4 02:00=7", date: spring))
    == (:skipped_time, 7)
}

test "the two end stamps for the moment that the clocks go forward don't correct each other" {
  ends = Choices { ..checked, edge: :end }
  expect stop(roof_of("01:45=1 02:00=5 03:00=0 03:15=4", choices: ends, date: spring))
    == (:unclear_correction, 4)
}

const both_passes = "02:00=1 02:15=2 02:30=3 02:45=4 02:00=5 02:15=6 02:30=7 02:45=8"
const night = "01:30=0 01:45=0 {both_passes} 03:00=0 03:15=0"

test "the repeated hour's second pass doesn't correct its first" {
  expect measured(roof_of(night, date: autumn)) == "0 0 1 2 3 4 5 6 7 8 0 0"
  a = roof_of("{night} 03:15=9", date: autumn)
  expect measured(a) == "0 0 1 2 3 4 5 6 7 8 0 9" and left_out(a) == ([], [13])
}

test "nor does it under a clock that has no room for it, or on the wrong night" {
  for choices in [
    Choices { ..checked, timebase: :winter },
    Choices { ..checked, timebase: :universal },
  ] {
    expect stop(roof_of(night, choices: choices, date: autumn)) == (:repeated_hour, 8)
    expect stop(roof_of("{night} {night}", choices: choices, date: autumn))?.0 == :repeated_hour
  }

  expect stop(roof_of(night, date: each("2026-11-01", "2026-10-18"))) == (:repeated_hour, 8)
}

test "nor in an export that runs the other way, beside an overlap" {
  evening = List.filled_by(18, at => "2026-10-24 {12 + at / 4}:{(at % 4 * 15).zero_pad(2)},0\n")
  text = evening.join("") + export_of(autumn, "01:30=0 01:45=0 {newest_first(night)}")
  expect stop(lone_roof(text, Choices { ..checked, timebase: :winter }))?.0 == :repeated_hour
  expect measured(lone_roof(text, checked)).ends_with("0 1 2 3 4 5 6 7 8 0 0")
}

test "an export that runs the other way isn't taken for another zone's repeated hour" {
  rising = "00:00=0 00:30=0 01:00=0 01:30=2 02:00=0 02:30=0 02:00=0 02:30=0 03:00=0"
  a = roof_of("{rising} {newest_first(rising.replace("=2", "=4"))}", date: autumn)
  expect stop(a) is none and left_out(a).1 == [5]
  expect stop(roof_of("{rising} 01:30=4 02:00=0 00:00=0 00:30=0 01:00=0", date: autumn)) is none
  hours = "00:00=0 01:00=0 02:00=0 02:00=0 03:00=0 04:00=0 05:00=0"
  expect stop(roof_of("{hours} 02:00=4 03:00=4", date: autumn)) is none
}

test "each pass of a later export corrects its own, whichever way each export runs" {
  revised = night.replace("02:15=2", "02:15=20").replace("02:30=7", "02:30=3")
  (above, below) = (each(Text(night), newest_first(night)), each(revised, newest_first(revised)))
  a = roof_of("{above} {below}", date: autumn)
  expect measured(a) == "0 0 1 20 3 4 5 6 3 8 0 0"
  expect a.corrections?.corrected.map(row => row.figure / 1_000_000).sorted() == [2, 7].list()
}

test "hourly readings keep their passes too, with start stamps or either kind of end stamp" {
  (once, edge) = each(
    ("01:00=4 02:00=8 02:00=12 03:00=16", Edge.start),
    ("02:00=4 02:00=8 03:00=12 04:00=16", Edge.end),
    ("01:00=0 02:00=4 03:00=8 03:00=12 04:00=16", Edge.end),
  )
  revised = once.replace("=8", "=80").replace("=12", "=120")
  a = roof_of("{once} {revised}", choices: Choices { ..checked, edge }, date: autumn)
  expect download([a], "quarter hour")[4..20].chunks(4).map(rows => rows[0][0])
    == ["1", "20", "30", "4"]
}

test "an export may end or begin in the repeated hour, or have a blank there" {
  for (readings, expected) in [
    ("01:30=0 01:45=0 02:00=9 02:15=9 02:30=9 {night}", "1 2 3 4 5 6 7 8"),
    ("{night} 02:30=70 02:45=80 03:00=0 03:15=0", "1 2 3 4 5 6 70 80"),
    ("{night} 01:30=0 01:45=0 02:00=10 02:15=20 02:30=3", "10 20 3 4 5 6 7 8"),
    ("{night} {night.replace("=2", "=").replace("=6", "=60")}", "1 2 3 4 5 60 7 8"),
    ("{night.replace("=2", "=")} {night.replace("=6", "=")}", "1 2 3 4 5 6 7 8"),
  ] {
    expect measured(roof_of(readings, date: autumn)) == "0 0 {expected} 0 0"
  }
}

test "lines whose order shows no pass take the two in turn, if they come in pairs" {
  revised = night.replace("=2", "=20").replace("=7", "=70")
  sorted = "{night} {revised}".words().list().sorted_by(word => word[..5]).join(" ")
  expect measured(roof_of(sorted, date: autumn)) == "0 0 1 20 3 4 5 6 70 8 0 0"
}

test "a pair by itself goes the way that most of the lines do" {
  (above, expected) = each((Text(night), "20 3 4 5 60"), (newest_first(night), "60 3 4 5 20"))
  a = roof_of("{above} 02:15=20 02:15=60", date: autumn)
  expect measured(a) == "0 0 1 {expected} 7 8 0 0"
}

test "a line that could correct either pass holds the roof back" {
  expect stop(roof_of("{night} 02:30={each(3, 7, 9)}", date: autumn)) == (:unclear_correction, 14)
  expect stop(roof_of("{night} 02:30=9 02:45= 02:30=9", date: autumn)) == (:unclear_correction, 16)
  rest = "02:30=7 02:45=8 03:00=0 03:15=0"
  cut_off = "02:00=9 02:15= {rest} 02:00=5 02:15=6 {rest}"
  expect stop(roof_of("{night} {cut_off}", date: autumn)) == (:unclear_correction, 20)
  hours = "01:00=0 02:00=1 02:00=2 03:00=0 04:00=0 02:00=9 02:00= 03:00=0 04:00=0"
  expect stop(roof_of(hours, date: autumn)) == (:unclear_correction, 7)
}

test "so does a correction that would be taken for a second pass that's missing" {
  readings = "01:30=1 01:45=2 02:00=3 01:30=1 01:45=2 02:00=4"
  expect stop(roof_of(readings, date: autumn)) == (:unclear_correction, 7)
}

test "an hour in the small hours can be corrected, unless it looks like a logger's repeating it" {
  hours = "01:00=4 02:00=8 03:00=12"
  expect left_out(roof_of("{hours} 02:00=80")) == ([], [3])
  expect stop(roof_of("{hours} 03:00=80")) == (:repeated_hour, 5)
  quarters = "01:30=0 01:45=0 02:00=1 02:15=2 02:30=3 02:45=4 03:00=0 03:15=0"
  above = each(quarters, newest_first(quarters))
  expect measured(roof_of("{above} 02:00=5 02:15=6 02:30=7 02:45=8")) == "0 0 5 6 7 8 0 0"
}

test "a written offset tells the passes apart" {
  stated = Choices { ..checked, timebase: :universal }
  once = "01:00+02:00=4 02:00+02:00=8 02:00+01:00=12 03:00+01:00=16"
  a = roof_of("{once} 01:00+02:00=4 02:00+02:00=80", choices: stated, date: autumn)
  expect download([a], "day total")[0][0] == "112" and left_out(a) == ([2], [3])
}
