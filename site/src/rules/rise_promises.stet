// What the first stage promises about a running total. `first_stage.run` claims all of it.
import ../reading/row { Step }
import ../reading/sheet { Sheet }
import ./convention { Convention, Unit }
import ./energy { milliwatt_hour, worth }
import ./placed_rows { Placed, is_rising }
import ./rises { Outage }
import ./roof_size { RoofSize }
import ./row_promises
import ./shift { Shifted, Span }
import ./wall_clock { WallClock }

pub spec fn are_kept(
  shifted: Shifted,
  sheet: Sheet,
  convention: Convention,
  zone: WallClock,
  size: RoofSize?,
) -> Bool {
  shifted.meter is some(meter)
    and row_promises.accounts_for_rows(meter.readings, shifted.left_out, sheet, convention, zone)
    and meter.readings.size > 1
    and is_rising(meter.readings)
    and never_falls(meter.readings)
    and keeps_size(meter.readings, convention.unit, size)
    and has_rises(shifted.spans, meter.outages, meter.readings, sheet.step, convention.unit)
}

// The last reading less the first, in whole milliwatt-hours.
pub spec fn whole_rise(readings: [Placed], unit: Unit) -> Int {
  rise(readings[0], readings[readings.size - 1], unit).floor_div(milliwatt_hour)
}

// In microwatt-minutes.
spec fn rise(from: Placed, to: Placed, unit: Unit) -> Int {
  worth(to.row.figure - from.row.figure, 1, unit)
}

pub spec fn never_falls(readings: [Placed]) -> Bool {
  every at in 1..readings.size { readings[at - 1].row.figure <= readings[at].row.figure }
}

// No rise averages more than twice the size over all its time.
pub spec fn keeps_size(readings: [Placed], unit: Unit, size: RoofSize?) -> Bool {
  if size is some(known) {
    every at in 1..readings.size {
      rise(readings[at - 1], readings[at], unit)
        <= 2 * worth(known.units, readings[at].instant - readings[at - 1].instant, :kilowatts)
    }
  } else {
    true
  }
}

// No rise is over 100 MWh.
pub spec fn are_possible(readings: [Placed], unit: Unit) -> Bool {
  every at in 1..readings.size {
    rise(readings[at - 1], readings[at], unit) <= 100_000_000_000 * milliwatt_hour
  }
}

// There's a span or an outage from each reading to the next, and no other. They add up exactly.
pub spec fn has_rises(
  spans: [Span],
  outages: [Outage],
  readings: [Placed],
  step: Step,
  unit: Unit,
) -> Bool {
  spans.sum(span => span.energy) + outages.sum(it => it.energy) == whole_rise(readings, unit)
    and spans.size + outages.size == readings.size - 1
    and (every at in 0..readings.size - 1 { has_rise(spans, outages, readings, at, step, unit) })
    and (every span in spans { span.energy >= 0 })
    and row_promises.are_in_order(spans)
    and are_in_order(outages)
}

// The rise after the reading at `at` is an outage just if it lasts one and a half intervals or
// more.
pub spec fn has_rise(
  spans: [Span],
  outages: [Outage],
  readings: [Placed],
  at: Int,
  step: Step,
  unit: Unit,
) -> Bool {
  (from, to) = (readings[at], readings[at + 1])
  any interval: Step {
    row_promises.is_interval(interval, readings.map(it => it.instant), at, step)
      and if 2 * (to.instant - from.instant) < 3 * interval {
        any span in spans {
          is_rise(span.start, span.start + span.minutes, span.energy, from, to, unit)
        }
      } else {
        any outage in outages {
          is_rise(outage.start, outage.end, outage.energy, from, to, unit)
        }
      }
  }
}

pub spec fn is_rise(
  start: Int,
  end: Int,
  energy: Int,
  from: Placed,
  to: Placed,
  unit: Unit,
) -> Bool {
  start == from.instant
    and end == to.instant
    and (energy * milliwatt_hour - rise(from, to, unit)).abs() < milliwatt_hour
}

pub spec fn are_in_order(outages: [Outage]) -> Bool {
  every at in 1..outages.size { outages[at - 1].end <= outages[at].start }
}
