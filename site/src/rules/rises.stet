// Turns a running total's readings into the rises between them, and finds any that can't be right.
import ../reading/row { Row, Step }
import ./convention { Unit }
import ./energy { milliwatt_hour, most_energy }
import ./intervals { intervals, is_near }
import ./placed_rows { Placed, PlacedRows, is_rising }
import ./rise_promises { are_possible, has_rise, has_rises, keeps_size, never_falls }
import ./roof_size { RoofSize }
import ./shift { Shifted, Span }

// Missing time between two readings, from the instant `start` up to `end`, and the rise over it.
pub data Outage { start: Int, end: Int, energy: Int } where start < end and energy >= 0

// Both are in order of time. Any other rise is a span, which has its earlier reading's row.
pub data Meter { readings: List<Placed>, outages: List<Outage> }

pub fn take_rises(placed: PlacedRows) -> Shifted {
  proved require placed.convention.unit.is_total and placed.loses_nothing() and placed.kept.size > 1
  proved require never_falls(placed.kept)
  claim rise_promises.are_kept(result, placed.sheet, placed.convention, placed.zone, none)

  (spans, outages) = spans_and_outages(placed.kept, placed.sheet.step, placed.convention.unit)
  Shifted { spans, left_out: placed.left_over, meter: Meter { readings: placed.kept, outages } }
}

pub fn first_fall(readings: [Placed]) -> Row? {
  claim (result is none) == never_falls(readings)

  at = try first_pasted(readings, it => readings[it].row.figure < readings[it - 1].row.figure)
  readings[at].row
}

// The first line with a rise of over twice the size, and its watts.
pub fn first_over_size(readings: [Placed], unit: Unit, size: RoofSize) -> (Row, Int)? {
  proved require unit.is_total
  claim (result is none) == keeps_size(readings, unit, size)

  at = try first_pasted(readings, it => is_over(readings, it, unit, size))
  watts = roof_size.average_watts(exact_rise(readings, at, unit), minutes_to(readings, at))
  (readings[at].row, watts)
}

pub fn first_too_large(readings: [Placed], unit: Unit) -> Row? {
  proved require unit.is_total
  claim if are_possible(readings, unit) { result is none }

  readings[try first_pasted(readings, it => energy_to(readings, it, unit) > most_energy)].row
}

// Of the readings whose rise from the one before `is_wrong`, the one that was pasted first.
fn first_pasted(readings: [Placed], is_wrong: fn(Int) -> Bool) -> Int? {
  var first: Int? = none
  for at in 1..readings.size {
    if is_wrong(at) and readings[at].row.line <= readings[first else at].row.line { first = at }
  }

  first
}

fn is_over(readings: [Placed], at: Int, unit: Unit, size: RoofSize) -> Bool {
  roof_size.exceeds(exact_rise(readings, at, unit), minutes_to(readings, at), size)
}

fn minutes_to(readings: [Placed], at: Int) -> Int {
  readings[at].instant - readings[at - 1].instant
}

// In microwatt-minutes.
fn exact_rise(readings: [Placed], at: Int, unit: Unit) -> i128 {
  (i128(readings[at].row.figure) - readings[at - 1].row.figure) * (milliwatt_hour / unit.divisor)
}

// It's the difference of two rises from the first reading, so the rounding can't add up.
fn energy_to(readings: [Placed], at: Int, unit: Unit) -> Int {
  since_first(readings, at, unit) - since_first(readings, at - 1, unit)
}

fn since_first(readings: [Placed], at: Int, unit: Unit) -> Int {
  (Int(readings[at].row.figure) - readings[0].row.figure).floor_div(unit.divisor)
}

fn spans_and_outages(readings: [Placed], step: Step, unit: Unit) -> (List<Span>, List<Outage>) {
  proved require unit.is_total
    and readings.size > 1
    and is_rising(readings)
    and never_falls(readings)
  claim has_rises(result.0, result.1, readings, step, unit)

  var spans = List<Span>(), outages = List<Outage>()
  for at, interval in intervals(readings.map(it => it.instant), step) {
    invariant spans.sum(span => span.energy) + outages.sum(it => it.energy)
      == since_first(readings, at, unit)
    invariant spans.size + outages.size == at
    invariant every done in 0..at { has_rise(spans, outages, readings, done, step, unit) }

    (start, end) = (readings[at].instant, readings[at + 1].instant)
    energy = energy_to(readings, at + 1, unit)
    if is_near(end - start, interval) {
      spans.push(Span { start, minutes: end - start, energy, row: readings[at].row })
    } else {
      outages.push(Outage { start, end, energy })
    }
  }

  (spans, outages)
}
