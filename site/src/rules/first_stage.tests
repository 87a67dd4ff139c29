import ../helpers { berlin, export_of, midnight, plain_stamp, shifted_by }
import ./convention { Edge, Timebase }
import ./energy { watt_hour }
import ./wall_clock { hour }

const autumn = "2026-10-25"

// Each span's start in minutes from midnight UTC, its length and its watt-hours.
fn spans(
  date: Str,
  readings: Str,
  timebase: Timebase,
  edge: Edge = :start,
) -> List<(Int, Int, Int)> {
  sheet = Sheet.parse(export_of(date, readings))
  shifted = shifted_by(sheet, Convention { unit: :watt_hours, timebase, edge }, berlin())
  shifted.spans.map(
    span => (span.start - midnight(date), Int(span.minutes), span.energy / watt_hour)
  )
}

test "each clock and edge puts a reading at its own time" {
  readings = "12:00=1 12:30=2"
  expect spans("2026-07-01", readings, :local) == [(600, 30, 1), (630, 30, 2)]
  expect spans("2026-07-01", readings, :winter) == [(660, 30, 1), (690, 30, 2)]
  expect spans("2026-07-01", readings, :universal) == [(720, 30, 1), (750, 30, 2)]
  expect spans("2026-07-01", readings, :local, edge: :end) == [(570, 30, 1), (600, 30, 2)]
}

test "a written offset is used, unless the stamps are said to be local in spite of it" {
  expect spans(autumn, "02:00+02:00=1 02:00+01:00=2", :universal) == [(0, 60, 1), (60, 60, 2)]
  expect spans(autumn, "02:00Z=1 02:00Z=2 03:00Z=3", :local)
    == [(0, 60, 1), (60, 60, 2), (120, 60, 3)]
}

test "an export that's all in the skipped hour is refused" {
  expect spans("2026-03-29", "02:15=0 02:30=0", :local) fails Clash { kind: :skipped_time, .. }
}

test "the repeated hour is kept, though its readings are the same" {
  expect spans(autumn, "01:00=0 02:00=5 02:00=5 03:00=0", :local)
    == [(-60, 60, 0), (0, 60, 5), (60, 60, 5), (120, 60, 0)]
}

test "a clock with no room for the repeated hour is refused" {
  timebase = each(Timebase.universal, Timebase.winter)
  readings = each(
    "01:30=0 02:00=0 02:30=0 02:00=0 02:30=0 03:00=0",
    "01:30=0 02:00=0 02:00=0 02:30=0",
    "02:00=1 02:30=2 02:00=3 02:30=4",
  )
  expect spans(autumn, readings, timebase) fails Clash { kind: :repeated_hour, .. }
}

test "so is an hour that's repeated on another zone's night" {
  readings = "00:30=0 01:00=0 01:30=0 01:00=0 01:30=0 02:00=0"
  expect spans("2026-11-01", readings, :local) fails Clash { kind: :repeated_hour, .. }
}

test "an export that's pasted twice counts once, with its repeated hour" {
  once = "01:00=1 02:00=2 02:00=3 03:00=4"
  expect spans(autumn, "{once} {once}", :local) == spans(autumn, once, :local)
  expect spans(autumn, "{once} {once}", :local).size == 4
}

test "nor does pasting it again hide its repeated hour from a clock that has no room for it" {
  (timebase, edge) = (each(Timebase.universal, Timebase.winter), each(Edge.start, Edge.end))
  once = each(
    "00:00=0 01:00=0 02:00=0 02:00=0 03:00=0 04:00=0",
    "01:00=0 01:30=0 02:00=0 02:30=0 02:00=0 02:30=0 03:00=0 03:30=0 04:00=0",
  )
  pasted = List.filled(each(2, 3), once).join(" ")
  expect spans(autumn, pasted, timebase, edge: edge) fails Clash { kind: :repeated_hour, .. }
  expect spans(autumn, pasted, :local, edge: edge) == spans(autumn, once, :local, edge: edge)
}

test "each line becomes a span or is listed as left out" {
  sheet = Sheet.parse(export_of("2026-03-29", "01:00=1 02:00=0 03:00=2 12:00=3 13:00=4 12:00=3"))
  shifted = shifted_by(sheet, Convention { unit: :watts, timebase: :local, edge: :start }, berlin())
  expect shifted.spans.map(span => span.row.line) == [1, 3, 4, 5]
  expect shifted.left_out.map(row => row.line) == [2, 6]
}

test "no reading that has energy is dropped" {
  expect spans(autumn, "12:00=1 12:15=2 12:15=3", :local) fails Clash {
    kind: :two_values,
    row: Row { line: 3, .. },
  }

  expect spans("2026-03-29", "01:00=0 02:00=7 03:00=0", :local) fails Clash {
    kind: :skipped_time,
    ..,
  }

  expect spans("2026-03-29", "01:00=1 02:00=0 03:00=2", :local) == [(0, 60, 1), (60, 60, 2)]
  expect spans(autumn, "12:00=1 12:15=999999999", :local) fails Clash { kind: :too_large, .. }
}

test "a missing reading leaves a gap, and a late one doesn't" {
  found = spans(autumn, "12:00=1 12:05=1 12:10=1 12:20=1 12:26=1 12:30=1", :universal)
  expect found.map(span => span.1) == [5, 5, 5, 6, 4, 4]
}

test "a logger whose interval was changed has no gaps" {
  times = List.filled_by(13, at => at * 5) + List.filled_by(8, at => 75 + at * 15)
  readings = times.map(minute => "{minute / 60}:{(minute % 60).zero_pad(2)}=1").join(" ")
  expect spans(autumn, readings, :universal).map(span => span.1)
    == List.filled(12, 5) + List.filled(9, 15)
}

test "spans never overlap, and hold all of the energy" (
  times: List<u8>,
  edge: Edge,
  timebase: Timebase,
) {
  for pasted in [times, times.sorted()] {
    var readings = "12:00=1 12:01=1", total = 2
    for minute in Set.of(pasted) {
      readings.add(" {minute / 60}:{(minute % 60).zero_pad(2)}={minute}")
      total += minute
    }

    found = spans(autumn, readings, timebase, edge: edge) catch problem {
      // Scattered times may be too far apart to read at all, or go back over those above them.
      if problem is Clash(clash) {
        expect clash.kind is :overlap | :other_interval and pasted != times.sorted()
      } else {
        expect Sheet.parse(export_of(autumn, readings)) fails :too_coarse(_)
      }

      continue
    }

    expect found.sum(span => span.2) == total
    for at in 1..found.size { expect found[at - 1].0 + found[at - 1].1 <= found[at].0 }
  }
}

test "an hour that's repeated before midnight, as in Chile, isn't dropped under another zone" {
  expect spans(
    "2026-04-04",
    "22:00=0 22:30=0 23:00=0 23:30=0 23:00=0 23:30=0 24:00=0",
    :local,
  ) fails Clash { kind: :repeated_hour, .. }
}

test "an overlap of two exports doesn't hide the repeated hour beside it" {
  readings = "01:00=0 02:00=0 02:00=0 03:00=0 04:00=0 03:00=0 04:00=0 05:00=0"
  expect spans(autumn, readings, :winter) fails Clash { kind: :repeated_hour, .. }
}

// Between them, these go back at every hour from 21:00 to 03:00, and by half an hour.
const zones_going_back: List<Text> = [
  "Pacific/Easter", "America/Santiago", "Africa/Cairo", "America/Havana", "Atlantic/Azores",
  "Europe/London", "Europe/Berlin", "Europe/Athens", "Australia/Lord_Howe", "Pacific/Chatham",
]

// Where a second export begins and the first ends, in hours from six before the change.
data Overlap { from: u8, to: u8 }

fn zone_at(position: u8) -> WallClock {
  WallClock.named(zones_going_back[position % zones_going_back.size]) else panic("that's a zone")
}

fn zeros_at(stamps: [Int]) -> Sheet {
  Sheet.parse(stamps.map(stamp => "{plain_stamp(stamp)},0").join("\n"))
}

test "under any zone and clock, a night that the clocks went back is kept whole or held back" (
  true_zone: u8,
  chosen_zone: u8,
  timebase: Timebase,
  edge: Edge,
  is_hourly: Bool,
  overlap: Overlap?,
) {
  logger = zone_at(true_zone)
  change = logger.changes.first_where(
    it => it.at > midnight("2025-01-01") and it.offset < logger.offset_at(it.at - 1)
  ) else panic("its clocks go back")
  step = if is_hourly and logger.offset_at(change.at - 1) - change.offset == hour { 60 } else { 15 }
  night = List.filled_by(12 * hour / step, at => logger.stamp_at(change.at - 6 * hour + at * step))
  from = Int((overlap?.from else 0) % 12) * hour / step
  to = min(from + Int((overlap?.to else 0) % 12) * hour / step, night.size)
  sheet = zeros_at(night[..to].list() + night[from..])
  convention = Convention { unit: :watt_hours, timebase, edge }
  shifted = shifted_by(sheet, convention, zone_at(chosen_zone)) catch _ { return }
  expect shifted.spans.size >= night.size
}

test "exports that overlap on a night of a clock change, in universal time, count once" {
  step = each(15, 60)
  night = List.filled_by(24 * hour / step, at => midnight(autumn) - 12 * hour + at * step)
  pasted = night + night[each(0, 6) * hour / step..]
  sheet = zeros_at(if each(false, true) { pasted.sorted() } else { pasted })
  convention = Convention { unit: :watt_hours, timebase: :universal, edge: :start }
  expect shifted_by(sheet, convention, berlin()).spans.size == night.size
}

test "an outage is a gap while the logger's interval is shorter than usual" {
  times = List.filled_by(12, at => at * 5) + List.filled_by(12, at => 135 + at * 5)
  hourly = List.filled_by(30, at => 4 * hour + at * hour)
  sheet = zeros_at((times + hourly).map(minute => midnight("2026-07-01") + minute))
  convention = Convention { unit: :watts, timebase: :universal, edge: :start }
  expect shifted_by(sheet, convention, berlin()).spans[11].minutes == 5
}

// A logger writes 12 readings or more at one interval, is off for some, and then writes 12 more.
data Setting { interval: u8, more: u8, missed: u8 }

test "every reading lasts as long as its logger was set to, on either side of an outage" (
  first: Setting,
  others: List<Setting>,
  edge: Edge,
) {
  var truth = List<(Int, Int)>(), now = midnight("2026-07-01")
  for setting in [first].list() + others[..min(others.size, 3)] {
    (minutes, before, missed) =
      ([5, 10, 15, 30, 60][setting.interval % 5], 12 + Int(setting.more), Int(setting.missed % 20))
    for at in 0..before + missed + 12 {
      if not (before <= at < before + missed) { truth.push((now, minutes)) }
      now += minutes
    }
  }

  sheet =
    zeros_at(truth.map(((start, minutes)) => if edge == :start { start } else { start + minutes }))
  shifted = shifted_by(sheet, Convention { unit: :watts, timebase: :universal, edge }, berlin())
  expect shifted.spans.map(span => (span.start, Int(span.minutes))) == truth
}

test "room for the first stamp of a repeated hour isn't room for all of it" {
  athens = "02:30=0 03:00=0 03:30=0 03:00=0 03:30=0 04:00=0"
  expect spans(autumn, athens, :local, edge: :end) fails Clash { kind: :repeated_hour, .. }
}
