// Pastes exports below one another, and expects that no time is counted twice and no gap is
// refused.
import ../../chain {
  afternoon, complaint_about, first_day_total, local_starts, lone_roof, table_of,
}
import ../../helpers { IntervalUnit, berlin, export_of, midnight, plain_stamp, shifted_by, staged }
import ../../reading/sheet { Sheet }
import ../../wording
import ../clash { Clash }
import ../convention { Convention, Edge }
import ../shift { Shifted }
import ../wall_clock { hour }

table Interval | minutes: Int {
  two          | 2
  five         | 5
  ten          | 10
  quarter      | 15
  hourly       | 60
}

// Each instant gets a line of 1 Wh, in Berlin's local time.
fn shifted(instants: [Int], edge: Edge) -> Shifted {
  zone = berlin()
  lines = instants.map(it => "{plain_stamp(zone.stamp_at(it))},1")
  shifted_by(
    Sheet.parse(lines.join("\n")),
    Convention { unit: :watt_hours, timebase: :local, edge },
    zone,
  )
}

// A logger that has no outage writes three readings or more.
data Logger { start: u8, interval: Interval, more: u8, is_newest_first: Bool }

fn Logger.instants(self) -> List<Int> {
  rising = List.filled_by(
    3 + Int(@more % 40),
    at => midnight("2026-07-01") + @start + at * @interval.minutes,
  )
  if @is_newest_first { rising.reversed() } else { rising }
}

test "a second export is stopped at the first two lines in a row that the first one covers" (
  first: Logger,
  second: Logger,
  edge: Edge,
) {
  (above, below) = (first.instants(), second.instants())
  covered = first_two_within(above, below, 0)

  // A line just outside the first export may lie between its end and the line before, with no gap.
  nearly_covered = first_two_within(above, below, 3 * first.interval.minutes / 2)
  _ = shifted(above + below, edge) catch problem {
    Clash(clash) = problem else panic("the text can be read")
    if clash.kind == :overlap {
      named = clash.row.line - above.size - 1
      expect nearly_covered is some(earliest) and earliest <= named <= (covered else named)
    } else if clash.kind == :other_interval {
      // The next test says when that's right.
      expect first.interval != second.interval and covered is none
    } else {
      // An hour of exact copies in the small hours is taken for a repeated hour.
      expect clash.kind == :repeated_hour and covered is none and below.any(it => above.has(it))
    }

    return
  }

  expect covered is none
}

fn first_two_within(above: [Int], below: [Int], margin: Int) -> Int? {
  is_within = below.map(
    it => above.any(other => other - margin < it)
      and above.any(other => other + margin > it)
      and not above.has(it)
  )
  List.filled_by(below.size - 1, at => is_within[at] and is_within[at + 1]).find(true)
}

// Its stamps are on a grid of five minutes from noon, so that two exports often share some.
data Export { start: u8, interval: u8, more: u8, is_newest_first: Bool }

fn Export.minutes(self) -> Int { [5, 10, 15, 20, 30, 60][@interval % 6] }

fn Export.stamps(self) -> List<Int> {
  first = midnight("2026-07-01") + 12 * hour + Int(@start % 36) * 5
  rising = List.filled_by(3 + Int(@more % 8), at => first + at * @minutes())
  if @is_newest_first { rising.reversed() } else { rising }
}

// Each minute that the reading with this stamp really measured.
fn Export.time_of(self, stamp: Int, edge: Edge) -> List<Int> {
  List.filled_by(@minutes(), at => if edge == :start { stamp + at } else { stamp - 1 - at })
}

fn has_repeats(minutes: [Int]) -> Bool { Set.of(minutes).size < minutes.size }

// The lines that reach the table, from stamps and their values.
fn lines_that_count(readings: [(Int, Int)], convention: Convention, corrects: Bool) -> List<Int> {
  lines = readings.map(((stamp, value)) => "{plain_stamp(stamp)},{value}")
  sheet = Sheet.parse(lines.join("\n"))
  staged(sheet, convention, berlin(), corrects: corrects).1.spans.map(span => span.row.line)
}

test "exports at different intervals never count a minute twice, and pass if they share none" (
  first: Export,
  second: Export,
  unit: IntervalUnit,
  edge: Edge,
  corrects: Bool,
) {
  (above, below) = (first.stamps(), second.stamps())
  if first.minutes() == second.minutes() { return }

  // If one turns back from a line that carries on the other, that line could be either's.
  turns_back = first.is_newest_first != second.is_newest_first
  if turns_back and below[0] - above[above.size - 1] == above[1] - above[0] { return }

  times = above.map(it => first.time_of(it, edge)) + below.map(it => second.time_of(it, edge))
  readings = above.map(it => (it, if unit.is_power { 60 } else { first.minutes() }))
    + below.map(it => (it, if unit.is_power { 60 } else { second.minutes() }))
  counted = lines_that_count(
    readings,
    Convention { unit, timebase: :local, edge },
    corrects,
  ) catch Clash(clash) {
    // The first test has an export that turns back just beyond the end of the one above.
    expect (turns_back and clash.kind == :overlap) or has_repeats(times.flat_map(it => it))
    return
  }

  // One whose stamps all come after the other's could be a logger whose setting was changed.
  (upper, lower) = (above.sorted(), below.sorted())
  shared = min(upper[upper.size - 1], lower[lower.size - 1]) - max(upper[0], lower[0])
  expect shared <= 0
  expect shared < 0 or not has_repeats(counted.flat_map(line => times[line - 1]))
}

test "an export that lacks some lines is no overlap with itself, above or below" (
  export: Export,
  is_missing: List<Bool>,
  is_below: Bool,
  edge: Edge,
  corrects: Bool,
) {
  // It keeps out of the small hours, where a copy is taken for a repeated hour.
  whole = List.filled_by(20, at => (midnight("2026-07-01") + 5 * hour + at * export.minutes(), 1))
  var holed = List
    .filled_by(20, at => at)
    .filter(at => at < 10 or is_missing.get(at - 10) != true)
    .map(at => whole[at])
  if export.is_newest_first { holed.reverse() }
  readings = if is_below { whole + holed } else { holed + whole }
  convention = Convention { unit: :watt_hours, timebase: :local, edge }
  expect lines_that_count(readings, convention, corrects).size == 20
}

// It runs for 12 readings or more, and then is off for some.
data Stretch { more: u8, missed: u8 }

test "lines that fill the outages of an export above are all kept" (
  stretches: List<Stretch>,
  interval: Interval,
  is_autumn_night: Bool,
  is_newest_first: Bool,
  edge: Edge,
) {
  var now = midnight(if is_autumn_night { "2026-10-25" } else { "2026-07-01" }) - 180
  var above = List<Int>(), below = List<Int>()
  for stretch in stretches[..min(stretches.size, 4)].list() + [Stretch { more: 0, missed: 0 }] {
    running = 12 + Int(stretch.more % 20)
    for at in 0..running + Int(stretch.missed % 10) {
      if at < running { above.push(now) } else { below.push(now) }
      now += interval.minutes
    }
  }

  pasted = if is_newest_first { above.reversed() + below.reversed() } else { above + below }

  // Out of order, an end stamp at the change itself could be either pass's, and may be held back.
  expect shifted(pasted, if is_autumn_night { :start } else { edge }).spans.size == pasted.size
}

test "days may be pasted in any order, each with its own interval" (days: List<(u8, Interval)>) {
  var pasted = List<Int>(), seen = Set<Int>()
  for (number, interval) in [(u8(3), Interval.hourly)].list() + days {
    if seen.has(number % 6) { continue }
    seen.add(number % 6)
    start = midnight("2026-07-01") + Int(number % 6) * 1440
    pasted.append(List.filled_by(1440 / interval.minutes, at => start + at * interval.minutes))
  }

  expect shifted(pasted, :start).spans.size == pasted.size
}

fn in_watt_hours(readings: Str, date: Str = "2026-07-01") -> Text {
  "Time,Energy (Wh)\n" + export_of(date, readings)
}

fn complaint(text: Text) -> Text? { complaint_about(lone_roof(text, local_starts)) }

test "two exports that overlap with different stamps are held back" {
  text =
    in_watt_hours("12:00=500 12:15=500 12:30=500 12:45=500 12:05=500 12:20=500 12:35=500 12:50=500")
  expect complaint(text)
    == "Line 6 has 1 Jul 2026, 12:05, a time that the lines above already cover, and so does the next. If two exports overlap, delete one's part of the overlap. If they're from two inverters, add them as two roofs. If the clocks went back then, check the clock and the time zone."
}

test "lines below may fill a real gap" {
  aligned = table_of([in_watt_hours("12:00=500 12:15=500 13:00=500 13:15=500 12:30=500 12:45=500")])
  expect afternoon(aligned, 6) == List.filled(6, "500 measured")
  expect first_day_total(aligned) == "3,000.000"
}

test "the repeated hour's second pass may have other stamps than its first" {
  first = List.filled_by(8, at => "{wording.time(60 + at * 15)}=1")
  second = List.filled_by(8, at => "{wording.time(121 + at * 15)}=2")
  aligned = table_of([in_watt_hours((first + second).join(" "), date: "2026-10-25")])
  expect first_day_total(aligned) == "24.000" and aligned.timeline.days[0].size() == 100
}

test "an overlap is found below a coarser export, or one with the newest first" {
  for (readings, line) in [
    ("12:00=4 13:00=4 14:00=4 12:05=1 12:20=1 12:35=1 12:50=1 13:05=1", 5),
    ("12:45=1 12:30=1 12:15=1 12:00=1 12:20=1 12:05=1", 6),
    ("12:00=1 12:15=1 12:30=1 12:04=1 12:02=1 12:00=1", 5),
    ("12:00=1 12:15=1 13:00=1 13:15=1 12:30=1 12:45=1 12:20=1 12:35=1", 8),
  ] {
    expect complaint(in_watt_hours(readings))?.starts_with("Line {line} has") == true
  }
}

test "one line between two others isn't an overlap" {
  expect complaint(in_watt_hours("12:00=1 12:15=1 12:30=1 12:45=1 12:05=1 12:15=1 12:20=1")) is none
}
