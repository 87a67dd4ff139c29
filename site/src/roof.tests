// These follow exports through every stage, from their text to the table.
import ./chain { afternoon, first_day_total, roofs_of, table_of }
import ./example { Plant, Sky }
import ./gap_list { GapList }
import ./helpers { IntervalUnit, berlin, from_noon, midnight, plain_stamp }
import ./plot { Stage }
import ./report
import ./rules/ledger
import ./wording

test "a year of the example comes out at what its texts add up to" {
  set_time_limit(120s)
  sky = Sky(berlin(), midnight("2026-01-01") / 1440, 365, 7)
  texts = example.plants.map(plant => plant.export(sky, berlin()))
  aligned = align(roofs_of(texts, berlin()), berlin(), 8)
  odd_days = aligned.timeline.days.filter(day => day.size() != 96)
  expect aligned.timeline.days.size == 365
  expect odd_days.map(day => "{day.date()} {day.size()}") == ["2026-03-29 92", "2026-10-25 100"]

  // In turn, a last digit is a watt-hour, a watt for 5 minutes, a watt-hour, and a watt for 15.
  for at, per_watt_hour in [1, 12, 1, 4] {
    digits = texts[at].lines()[1..].sum(line => last_number(line, example.plants[at]))
    expect aligned.roofs[at].totals.sum(total => total.measured) == digits * 1000 / per_watt_hour
  }
}

fn last_number(line: Str, plant: Plant) -> Int {
  cell =
    line.cut_last(plant.pattern[plant.pattern.size - 1]).1 else panic("each line has two cells")
  cell.replace(".", "").replace(",", "").to_int() else panic("that's a number")
}

type Night = autumn | spring | midnight_change | half_hour_change

table night_in(night: Night) -> (Str, Str) {
  :autumn           => ("Europe/Berlin", "2025-10-26")
  :spring           => ("America/New_York", "2025-03-09")
  :midnight_change  => ("America/Santiago", "2025-04-06")
  :half_hour_change => ("Australia/Lord_Howe", "2025-04-06")
}

// Each reading is some minutes after the last, which may be back in time.
data Jumble { step: u8, readings: List<(i8, i32)> }

fn Jumble.text(self, start: Int) -> Text {
  // An export that adds up to less than zero wouldn't get as far as the stages.
  sign = if @readings.sum(reading => Int(reading.1) / 1000) < 0 { -1 } else { 1 }
  var text = "", stamp = start
  for (drift, figure) in @readings {
    stamp += Int(@step % 60) + 1 + (if drift % 4 == 0 { Int(drift) } else { 0 })
    text.add("{plain_stamp(stamp)},{sign * (figure / 1000)}\n")
  }

  text
}

test "any jumble around a clock change is either held back or kept whole" (
  jumbles: List<Jumble>,
  night: Night,
  unit: IntervalUnit?,
  timebase: Timebase?,
  edge: Edge?,
) {
  set_time_limit(120s)
  (name, date) = night_in(night)
  zone = WallClock.named(name) else panic("that's a zone")
  texts = jumbles[..min(jumbles.size, 3)].map(jumble => jumble.text(midnight(date) - 90))
  roofs = roofs_of(texts, zone, choices: Choices { unit, timebase, edge })
    .filter(roof => not roof.is_held_back())
  if roofs.is_empty() { return }
  aligned = align(roofs, zone, 8)
  names = roofs.map(roof => roof.export.name)
  expect report.write(aligned, names, :commas).lines().size
    == 1 + aligned.timeline.size + aligned.timeline.days.size
  _ = GapList(aligned, names)
  for at, roof in aligned.roofs {
    distinct = Set.of(
      roofs[at].export.sheet.rows.filter(row => row.figure != 0).map(row => (row.stamp, row.figure))
    )
    expect roof.spans.size >= distinct.size
    expect roof.totals.sum(total => total.measured) == roof.spans.sum(span => span.energy)
    for day in aligned.timeline.days {
      for stage in Stage.all {
        _ = plot.outline(plot.measured_bars(roof, aligned.timeline, day, stage), 1.0)
      }

      _ = plot.line(plot.others_bars(aligned, at, day), 1.0)
    }
  }
}

test "any jumble of meter readings is either held back or adds up to its whole rise" (
  jumbles: List<Jumble>,
  night: Night,
  timebase: Timebase?,
  limit: u8,
) {
  set_time_limit(120s)
  (name, date) = night_in(night)
  zone = WallClock.named(name) else panic("that's a zone")

  // Its figures rise down the lines, by amounts that aren't whole milliwatt-hours.
  texts = jumbles[..min(jumbles.size, 3)].map(jumble => {
    var text = "", total = 0
    for at, line in jumble.text(midnight(date) - 90).lines() {
      total += Int(jumble.readings[at].1).abs()
      text.add("{line.cut(',').0};{(F64(total) / 1e6).to_fixed(6)}\n")
    }

    text
  })

  roofs = roofs_of(texts, zone, choices: Choices { unit: :total_watt_hours, timebase })
    .filter(roof => not roof.is_held_back())
  if roofs.is_empty() { return }
  aligned = align(roofs, zone, limit % 33)
  _ = GapList(aligned, roofs.map(roof => roof.export.name))
  for at, roof in aligned.roofs {
    rise = ledger.rise_in_export(roofs[at].export.sheet, :total_watt_hours)
    expect roof.totals.sum(total => total.energy()) == rise
    expect aligned.days_total([at], 0, aligned.timeline.size).energy() == rise
    expect roof.entries.all(entry => entry.energy() >= 0)
  }
}

test "a jumble that's pasted again with other values is held back, or adds up to its card" (
  jumble: Jumble,
  night: Night,
  unit: IntervalUnit,
  timebase: Timebase,
  edge: Edge,
  is_newest_first: Bool,
) {
  set_time_limit(120s)
  (name, date) = night_in(night)
  zone = WallClock.named(name) else panic("that's a zone")
  lines = jumble.text(midnight(date) - 90).lines().map(line => Text(line))
  stale = lines.map(line => "{line.cut(',').0},99999999")
  text = ((if is_newest_first { stale.reversed() } else { stale }) + lines).join("\n")
  choices = Choices { unit, timebase, edge, later_lines_correct: true }
  [roof] = roofs_of([text], zone, choices: choices) else return
  :shifted(shifted) = roof.standing else return
  found = roof.corrections else panic("its checkbox is on")
  expect shifted.spans.size + shifted.left_out.size + found.copies.size + found.corrected.size
    == 2 * lines.size
  expect align([roof], zone, 8).roofs[0].totals.sum(total => total.measured)
    == ledger.energy_in_export(roof.counted(), shifted, unit)
}

fn powers(values: Str) -> Text { "Time;Power (W)\n" + from_noon(values, separator: ";") }

test "a space or an apostrophe may separate thousands" {
  space = each(" ", "\u{a0}", "\u{202f}", "'", "’")
  aligned = table_of([powers("800|1{space}200|1{space}600|800")])
  expect afternoon(aligned, 4) == ["200 measured", "300 measured", "400 measured", "200 measured"]
  expect first_day_total(aligned) == "1,100.000"
  expect afternoon(table_of([powers("800|1{space}200,5|1{space}600|800")]), 2)[1]
    == "300.125 measured"
  expect Sheet.parse(powers("800|12{space}00|1{space}600|800")).skipped_lines == [3]
}

test "a temperature isn't offered in place of a total power" {
  text = "Time,Temp (C),Total Power (W)\n" + from_noon("31,2000|32,2400|32,2200|31,1800")
  expect Sheet.parse(text).heading == "Total Power (W)"
  expect first_day_total(table_of([text])) == "2,100.000"
}

test "output that's written as negative is refused, but a standby's draw is kept" {
  expect Sheet.parse(powers("-2000|-2000|-2000|-2000")) fails :negative_output
  expect first_day_total(table_of([powers("-2|-2|2000|-2")])) == "498.500"
}

test "an outage isn't counted as measured because steady runs further off were coarser" {
  minutes = List.filled_by(12, at => at * 30)
    + List.filled_by(40, at => 360 + at * 15).filter(minute => minute != 660)
    + List.filled_by(12, at => 960 + at * 30)
  readings = minutes.map(minute => "{wording.time(minute)}=1000").join(" ")
  aligned = table_of(["Time,Power (W)\n" + helpers.export_of("2026-07-01", readings)])
  expect aligned.roofs[0].entries[44].mark == :empty and first_day_total(aligned) == "21,750.000"
}
