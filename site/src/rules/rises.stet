// The first stage for a meter's running total: turns its readings into the rises between them.
import ../reading/sheet { Sheet, Step }
import ./clash { Clash }
import ./convention { Convention, Unit }
import ./energy { milliwatt_hour }
import ./intervals { intervals, is_near }
import ./rise_promises { are_possible, has_rise, has_rises, keeps_size, never_falls }
import ./roof_size { RoofSize }
import ./row_promises
import ./shift { Placed, Shifted, Span, is_rising, most_energy }
import ./wall_clock { WallClock }

// Missing time between two readings, from the instant `start` up to `end`, and the rise over it.
pub data Outage { start: Int, end: Int, energy: Int } where start < end and energy >= 0

// Both are in order of time. Any other rise is a span, which has its earlier reading's row.
pub data Meter { readings: List<Placed>, outages: List<Outage> }

pub fn take_rises(
  sheet: Sheet,
  convention: Convention,
  zone: WallClock,
  size: RoofSize?,
) -> Shifted {
  require convention.unit.is_total and convention.edge == :start
  claim if succeeds {
    rise_promises.are_kept(result, sheet, convention, zone, size)
  }

  // A meter that was read by this clock is held back only for what it shows.
  claim if row_promises.is_true_export(sheet, convention, zone) and sheet.rows.size > 1 {
    succeeds or fails Clash { kind: :falls | :over_size(_) | :too_large, .. }
  }

  (readings, left_out) = shift.place_rows(sheet, convention, zone)
  if readings.size < 2 { fail Clash { kind: :one_reading, row: sheet.rows[0] } }
  check_rises(readings, convention.unit, size)
  (spans, outages) = divide(readings, sheet.step, convention.unit)
  Shifted { spans, left_out, meter: Meter { readings, outages } }
}

// A fall comes first, since the rise after a stray zero would look too large.
fn check_rises(readings: [Placed], unit: Unit, size: RoofSize?) {
  proved require unit.is_total
  spec is_sound = never_falls(readings) and keeps_size(readings, unit, size)
  claim if succeeds { is_sound }
  claim if is_sound and are_possible(readings, unit) { succeeds }
  claim succeeds or fails Clash { kind: :falls | :over_size(_) | :too_large, .. }

  if first_line(readings, at => readings[at].row.figure < readings[at - 1].row.figure) is some(at) {
    fail Clash { kind: :falls, row: readings[at].row }
  }

  if size is some(known)
      and first_line(readings, at => is_over(readings, at, unit, known)) is some(at) {
    watts = roof_size.average_watts(exact_rise(readings, at, unit), minutes_to(readings, at))
    fail Clash { kind: :over_size(watts), row: readings[at].row }
  }

  if first_line(readings, at => energy_to(readings, at, unit) > most_energy) is some(at) {
    fail Clash { kind: :too_large, row: readings[at].row }
  }
}

// Of the readings whose rise from the one before `is_wrong`, the one that was pasted first.
fn first_line(readings: [Placed], is_wrong: fn(Int) -> Bool) -> Int? {
  var first: Int? = none
  for at in 1..readings.size {
    if is_wrong(at) and readings[at].row.line <= readings[first else at].row.line { first = at }
  }

  first
}

fn is_over(readings: [Placed], at: Int, unit: Unit, size: RoofSize) -> Bool {
  exact_rise(readings, at, unit) > i128(size.units) * 2000 * minutes_to(readings, at)
}

fn minutes_to(readings: [Placed], at: Int) -> Int {
  readings[at].instant - readings[at - 1].instant
}

// In microwatt-minutes.
fn exact_rise(readings: [Placed], at: Int, unit: Unit) -> i128 {
  (i128(readings[at].row.figure) - readings[at - 1].row.figure) * (milliwatt_hour / unit.divisor)
}

// It's the difference of two rises from the first reading, so the rounding can't add up.
fn energy_to(readings: [Placed], at: Int, unit: Unit) -> Int {
  since_first(readings, at, unit) - since_first(readings, at - 1, unit)
}

fn since_first(readings: [Placed], at: Int, unit: Unit) -> Int {
  (Int(readings[at].row.figure) - readings[0].row.figure).floor_div(unit.divisor)
}

fn divide(readings: [Placed], step: Step, unit: Unit) -> (List<Span>, List<Outage>) {
  proved require unit.is_total
    and readings.size > 1
    and is_rising(readings)
    and never_falls(readings)
  claim has_rises(result.0, result.1, readings, step, unit)

  var spans = List<Span>(), outages = List<Outage>()
  for at, interval in intervals(readings.map(it => it.instant), step) {
    invariant spans.sum(span => span.energy) + outages.sum(it => it.energy)
      == since_first(readings, at, unit)
    invariant spans.size + outages.size == at
    invariant every done in 0..at { has_rise(spans, outages, readings, done, step, unit) }

    (start, end) = (readings[at].instant, readings[at + 1].instant)
    energy = energy_to(readings, at + 1, unit)
    if is_near(end - start, interval) {
      spans.push(Span { start, minutes: end - start, energy, row: readings[at].row })
    } else {
      outages.push(Outage { start, end, energy })
    }
  }

  (spans, outages)
}
