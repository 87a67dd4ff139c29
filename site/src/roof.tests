// These follow exports through every stage, from their text to the table.
import ./chain { local_starts, lone_roof, roofs_of }
import ./example { Plant, Sky }
import ./explain
import ./gap_list { GapList }
import ./helpers { IntervalUnit, berlin, from_noon, midnight, plain_stamp }
import ./plot { Stage }
import ./reading/figure
import ./report
import ./rules/clash { Clash }
import ./rules/ledger
import ./wording

test "a year of the example comes out at what its texts add up to" {
  set_time_limit(120s)
  sky = Sky(berlin(), midnight("2026-01-01") / 1440, 365, 7)
  texts = example.plants.map(plant => plant.export(sky, berlin()))
  aligned = align(roofs_of(texts, berlin()), berlin(), 8)
  odd_days = aligned.timeline.days.filter(day => day.size() != 96)
  expect aligned.timeline.days.size == 365
  expect odd_days.map(day => "{day.date()} {day.size()}") == ["2026-03-29 92", "2026-10-25 100"]

  // In turn, a last digit is a watt-hour, a watt for 5 minutes, a watt-hour, and a watt for 15.
  for at, per_watt_hour in [1, 12, 1, 4] {
    digits = texts[at].lines()[1..].sum(line => last_number(line, example.plants[at]))
    expect aligned.roofs[at].totals.sum(total => total.measured) == digits * 1000 / per_watt_hour
  }
}

fn last_number(line: Str, plant: Plant) -> Int {
  cell =
    line.cut_last(plant.pattern[plant.pattern.size - 1]).1 else panic("each line has two cells")
  cell.replace(".", "").replace(",", "").to_int() else panic("that's a number")
}

test "an estimate is near what the roof would have measured" {
  sky = Sky(berlin(), example.first_day, example.day_count, 1)
  totals = [example.plants, example.plants.map(plant => Plant { ..plant, outages: [] })].map(
    plants => {
      roofs = roofs_of(plants.map(plant => plant.export(sky, berlin())), berlin())
      align(roofs, berlin(), 8).total([0, 1], 0, 964)
    }
  )
  truth = totals[1].measured - totals[0].measured
  expect truth > 0 and (totals[0].estimated - truth).abs() * 10 < truth
}

type Night = autumn | spring | midnight_change | half_hour_change

table night_in(night: Night) -> (Str, Str) {
  :autumn           => ("Europe/Berlin", "2025-10-26")
  :spring           => ("America/New_York", "2025-03-09")
  :midnight_change  => ("America/Santiago", "2025-04-06")
  :half_hour_change => ("Australia/Lord_Howe", "2025-04-06")
}

// Each reading is some minutes after the last, which may be back in time.
data Jumble { step: u8, readings: List<(i8, i32)> }

fn Jumble.text(self, start: Int) -> Text {
  // An export that adds up to less than zero wouldn't get as far as the stages.
  sign = if @readings.sum(reading => Int(reading.1) / 1000) < 0 { -1 } else { 1 }
  var text = "", stamp = start
  for (drift, figure) in @readings {
    stamp += Int(@step % 60) + 1 + (if drift % 4 == 0 { Int(drift) } else { 0 })
    text.add("{plain_stamp(stamp)},{sign * (figure / 1000)}\n")
  }

  text
}

test "any jumble around a clock change is either held back or kept whole" (
  jumbles: List<Jumble>,
  night: Night,
  unit: IntervalUnit?,
  timebase: Timebase?,
  edge: Edge?,
) {
  set_time_limit(120s)
  (name, date) = night_in(night)
  zone = WallClock.named(name) else panic("that's a zone")
  texts = jumbles[..min(jumbles.size, 3)].map(jumble => jumble.text(midnight(date) - 90))
  roofs = roofs_of(texts, zone, choices: Choices { unit, timebase, edge })
    .filter(roof => not roof.is_held_back())
  if roofs.is_empty() { return }
  aligned = align(roofs, zone, 8)
  names = roofs.map(roof => roof.export.name)
  expect report.write(aligned, names, :commas).lines().size
    == 1 + aligned.timeline.size + aligned.timeline.days.size
  _ = GapList(aligned, names)
  for at, roof in aligned.roofs {
    distinct = Set.of(
      roofs[at].export.sheet.rows.filter(row => row.figure != 0).map(row => (row.stamp, row.figure))
    )
    expect roof.spans.size >= distinct.size
    expect roof.totals.sum(total => total.measured) == roof.spans.sum(span => span.energy)
    for day in aligned.timeline.days {
      for stage in Stage.all {
        _ = plot.outline(plot.measured_bars(roof, aligned.timeline, day, stage), 1.0)
      }

      _ = plot.line(plot.others_bars(aligned, at, day), 1.0)
    }
  }
}

test "any jumble of meter readings is either held back or adds up to its whole rise" (
  jumbles: List<Jumble>,
  night: Night,
  timebase: Timebase?,
  limit: u8,
) {
  set_time_limit(120s)
  (name, date) = night_in(night)
  zone = WallClock.named(name) else panic("that's a zone")

  // Its figures rise down the lines, by amounts that aren't whole milliwatt-hours.
  texts = jumbles[..min(jumbles.size, 3)].map(jumble => {
    var text = "", total = 0
    for at, line in jumble.text(midnight(date) - 90).lines() {
      total += Int(jumble.readings[at].1).abs()
      text.add("{line.cut(',').0};{(F64(total) / 1e6).to_fixed(6)}\n")
    }

    text
  })

  roofs = roofs_of(texts, zone, choices: Choices { unit: :total_watt_hours, timebase })
    .filter(roof => not roof.is_held_back())
  if roofs.is_empty() { return }
  aligned = align(roofs, zone, limit % 33)
  _ = GapList(aligned, roofs.map(roof => roof.export.name))
  for at, roof in aligned.roofs {
    rise = ledger.rise_in_export(roofs[at].export.sheet, :total_watt_hours)
    expect roof.totals.sum(total => total.energy()) == rise
    expect aligned.days_total([at], 0, aligned.timeline.size).energy() == rise
    expect roof.entries.all(entry => entry.energy() >= 0)
  }
}

test "a jumble that's pasted again with other values is held back, or adds up to its card" (
  jumble: Jumble,
  night: Night,
  unit: IntervalUnit,
  timebase: Timebase,
  edge: Edge,
  is_newest_first: Bool,
) {
  set_time_limit(120s)
  (name, date) = night_in(night)
  zone = WallClock.named(name) else panic("that's a zone")
  lines = jumble.text(midnight(date) - 90).lines().map(line => Text(line))
  stale = lines.map(line => "{line.cut(',').0},99999999")
  text = ((if is_newest_first { stale.reversed() } else { stale }) + lines).join("\n")
  choices = Choices { unit, timebase, edge, later_lines_correct: true }
  [roof] = roofs_of([text], zone, choices: choices) else return
  :shifted(shifted) = roof.standing else return
  found = roof.corrections else panic("its checkbox is on")
  expect shifted.spans.size + shifted.left_out.size + found.copies.size + found.corrected.size
    == 2 * lines.size
  expect align([roof], zone, 8).roofs[0].totals.sum(total => total.measured)
    == ledger.energy_in_export(roof.counted(), shifted, unit)
}

// The table for roofs in Berlin, with gaps of up to two hours filled.
fn table_of(texts: [Text]) -> Alignment {
  align(roofs_of(texts, berlin(), choices: local_starts), berlin(), 8)
}

// The first roof's quarter hours from noon on one of the table's days, in watt-hours.
fn afternoon(aligned: Alignment, count: Int, day: Int = 0) -> List<Text> {
  noon = aligned.timeline.days[day].from + 48
  aligned.roofs[0].entries[noon..noon + count].map(
    entry => "{wording.exact_watt_hours(entry.energy()).replace(".000", "")} {entry.mark.name}"
  )
}

fn first_day_total(aligned: Alignment) -> Text {
  wording.full_watt_hours(aligned.roofs[0].totals[0].energy())
}

fn powers(values: Str) -> Text { "Time;Power (W)\n" + from_noon(values, separator: ";") }

test "a space or an apostrophe may separate thousands" {
  space = each(" ", "\u{a0}", "\u{202f}", "'", "’")
  aligned = table_of([powers("800|1{space}200|1{space}600|800")])
  expect afternoon(aligned, 4) == ["200 measured", "300 measured", "400 measured", "200 measured"]
  expect first_day_total(aligned) == "1,100.000"
  expect afternoon(table_of([powers("800|1{space}200,5|1{space}600|800")]), 2)[1]
    == "300.125 measured"
  expect Sheet.parse(powers("800|12{space}00|1{space}600|800")).skipped_lines == [3]
}

test "a temperature isn't offered in place of a total power" {
  text = "Time,Temp (C),Total Power (W)\n" + from_noon("31,2000|32,2400|32,2200|31,1800")
  expect Sheet.parse(text).heading == "Total Power (W)"
  expect first_day_total(table_of([text])) == "2,100.000"
}

fn energies(values: Str) -> Text { "Time,Energy (Wh)\n" + from_noon(values) }

fn five_kilowatts(text: Text) -> Roof { lone_roof(text, local_starts, size: 5) }

test "twice a roof's size is kept, and any more is held back, whatever its sign" {
  expect not five_kilowatts(energies("2500|2500|2500|2500|2500")).is_held_back()
  expect five_kilowatts(energies("2500|2500|{each("2501", "-2501", "2500.000001")}|2500|2500"))
    .is_held_back()
}

test "the first line that's over the size is named, though a later one is over 100 MWh" {
  expect five_kilowatts(energies("2500|3000|999999999|2500")).standing
    is :held_back(Clash { kind: :over_size(12_000), row: sheet.Row { line: 3, .. } })
}

test "a size changes no suggestion" {
  texts = example.sources().values().map(source => source.text)
  expect roofs_of(texts, berlin(), size: 0.5).map(roof => roof.suggestion)
    == roofs_of(texts, berlin()).map(roof => roof.suggestion)
}

// A reading's average power, as a percentage of the roof's size.
type Percent = Int where -250 <= it <= 250

test "a roof is held back just if a reading is over twice its size, in any unit and at any interval" (
  percents: List<Percent>,
  tenths: u8,
  unit: IntervalUnit,
  edge: Edge,
  interval: u8,
  is_newest_first: Bool,
) {
  (size_watts, minutes) = (100 * (Int(tenths) + 1), [3, 6, 15, 30, 60][interval % 5])

  // After each drawn reading comes one at the very limit, so the sum is never negative.
  drawn = percents[..min(percents.size, 8)].flat_map(it => [Int(it), 200, 200].list())
  watts = ([200, 0].list() + drawn).map(percent => size_watts * percent / 100)
  var lines = List.filled_by(watts.size, at => {
    amount = F64(watts[at]) * (if unit.is_power { 1.0 } else { F64(minutes) / 60.0 })
      / (if unit is :kilowatts | :kilowatt_hours { 1000.0 } else { 1.0 })
    "{wording.universal(midnight("2026-07-01") + at * minutes)};{amount.to_fixed(6)}"
  })

  if is_newest_first { lines.reverse() }
  size = roof_size.parse((F64(size_watts) / 1000.0).to_fixed(1))
  roofs = roofs_of([lines.join("\n")], berlin(), choices: Choices { unit, edge }, size: size)
  expect roofs[0].is_held_back() == watts.any(it => it.abs() > 2 * size_watts)
  if roofs[0].standing is :held_back(clash) {
    in_lines = if is_newest_first { watts.reversed() } else { watts }
    first = in_lines.find_where(it => it.abs() > 2 * size_watts) else panic("one is over")
    expect clash.row.line == first + 1 and clash.kind == :over_size(in_lines[first])
    return
  }

  for entry in align(roofs, berlin(), 8).roofs[0].entries {
    expect entry.energy().abs() * 4 <= 2 * size_watts * 1000
  }
}

test "the figure that a roof is held back for reads as more than twice its size, and is near the truth" (
  milliwatts: u32,
  excess: u16,
  scale: u8,
  is_total: Bool,
) {
  size = roof_size.RoofSize.of(roof_size.Kilowatts.units(Int(milliwatts) + 1))
  microwatts = 2000 * (Int(milliwatts) + 1) + (Int(excess) + 1) * Int(10).pow(Int(scale % 7))
  text = "Time;Wh\n2026-07-01 12:00;0\n2026-07-01 13:00;{(F64(microwatts) / 1e6).to_fixed(6)}"
  choices = Choices { ..local_starts, unit: if is_total { :total_watt_hours } else { :watt_hours } }
  message = complaint_about(lone_roof(text, choices, size: size))
  written = message?.words().list()[4].replace(",", "") else panic("it's held back")
  shown = 1000 * Int(figure.parse(written, :point) else panic("that's a number"))
  expect shown > 2000 * (Int(milliwatts) + 1) and (shown - microwatts).abs() <= 51_000_000
}

fn in_watt_hours(readings: Str, date: Str = "2026-07-01") -> Text {
  "Time,Energy (Wh)\n" + helpers.export_of(date, readings)
}

// What the roof's card says, if it's held back.
fn complaint(text: Text) -> Text? { complaint_about(lone_roof(text, local_starts)) }

fn complaint_about(roof: Roof) -> Text? {
  if roof.standing is :held_back(clash) { explain.clash(clash, roof) } else { none }
}

test "two exports that overlap with different stamps are held back" {
  text =
    in_watt_hours("12:00=500 12:15=500 12:30=500 12:45=500 12:05=500 12:20=500 12:35=500 12:50=500")
  expect complaint(text)
    == "Line 6 has 1 Jul 2026, 12:05, a time that the lines above already cover, and so does the next. If two exports overlap, delete one's part of the overlap. If they're from two inverters, add them as two roofs. If the clocks went back then, check the clock and the time zone."
}

test "lines below may fill a real gap" {
  aligned = table_of([in_watt_hours("12:00=500 12:15=500 13:00=500 13:15=500 12:30=500 12:45=500")])
  expect afternoon(aligned, 6) == List.filled(6, "500 measured")
  expect first_day_total(aligned) == "3,000.000"
}

test "the repeated hour's second pass may have other stamps than its first" {
  first = List.filled_by(8, at => "{wording.time(60 + at * 15)}=1")
  second = List.filled_by(8, at => "{wording.time(121 + at * 15)}=2")
  aligned = table_of([in_watt_hours((first + second).join(" "), date: "2026-10-25")])
  expect first_day_total(aligned) == "24.000" and aligned.timeline.days[0].size() == 100
}

test "an overlap is found below a coarser export, or one with the newest first" {
  for (readings, line) in [
    ("12:00=4 13:00=4 14:00=4 12:05=1 12:20=1 12:35=1 12:50=1 13:05=1", 5),
    ("12:45=1 12:30=1 12:15=1 12:00=1 12:20=1 12:05=1", 6),
    ("12:00=1 12:15=1 12:30=1 12:04=1 12:02=1 12:00=1", 5),
    ("12:00=1 12:15=1 13:00=1 13:15=1 12:30=1 12:45=1 12:20=1 12:35=1", 8),
  ] {
    expect complaint(in_watt_hours(readings))?.starts_with("Line {line} has") == true
  }
}

test "one line between two others isn't an overlap" {
  expect complaint(in_watt_hours("12:00=1 12:15=1 12:30=1 12:45=1 12:05=1 12:15=1 12:20=1")) is none
}

test "a neighbor's zeros don't fill a gap that has sun on both sides" {
  neighbor = energies("250|250|0|0|250|250")
  aligned = table_of([energies("500|500|-|-|500|500"), neighbor])
  expect afternoon(aligned, 4)[2..] == ["0 empty", "0 empty"]
  expect GapList(aligned, ["A", "B"]).rows.map(row => row.outcome)
    == ["Empty: no neighbor to go by"]

  // 25 is just 5% of the best quarter hour.
  dim = table_of([energies(each("500|25|-|-|500|500", "500|500|-|-|25|500")), neighbor])
  expect afternoon(dim, 4)[2..] == ["0 estimated", "0 estimated"]
  expect GapList(dim, ["A", "B"]).rows.map(row => row.outcome) == ["Filled from B"]
}

test "output that's written as negative is refused, but a standby's draw is kept" {
  expect Sheet.parse(powers("-2000|-2000|-2000|-2000")) fails :negative_output
  expect first_day_total(table_of([powers("-2|-2|2000|-2")])) == "498.500"
}

test "an estimate is scaled by the hour on either side, before the day" {
  aligned = table_of([
    energies("900|900|200|200|200|200|-|200|200|200|200"),
    energies(List.filled(11, "100").join("|")),
  ])
  expect afternoon(aligned, 7)[6] == "200 estimated"
}

test "an estimate is scaled by the week, if the day was too dark" {
  aligned = table_of([
    energies("600|600|600") + from_noon("0|-|0", date: "2026-07-04"),
    energies("200|200|200") + from_noon("0|100|0", date: "2026-07-04"),
  ])
  expect afternoon(aligned, 2, day: 3)[1] == "300 estimated"
}

test "an outage isn't counted as measured because steady runs further off were coarser" {
  minutes = List.filled_by(12, at => at * 30)
    + List.filled_by(40, at => 360 + at * 15).filter(minute => minute != 660)
    + List.filled_by(12, at => 960 + at * 30)
  readings = minutes.map(minute => "{wording.time(minute)}=1000").join(" ")
  aligned = table_of(["Time,Power (W)\n" + helpers.export_of("2026-07-01", readings)])
  expect aligned.roofs[0].entries[44].mark == :empty and first_day_total(aligned) == "21,750.000"
}
