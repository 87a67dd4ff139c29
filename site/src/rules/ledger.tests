import ../helpers { berlin, export_of, shifted_by }
import ../reading/row { Row }
import ./convention { Convention }

// The reading at 12:15 lasts 20 minutes, the two after it 10, and the last line is a copy.
const readings = "11:30=40 11:45=80 12:00=120 12:15=300 12:35=600 12:45=60 12:55=6 11:45=80"

fn shifted_as(sheet: Sheet, unit: Unit) -> Shifted {
  shifted_by(sheet, Convention { unit, timebase: :local, edge: :start }, berlin())
}

test "an export's rows count once each, for as long as they last" {
  sheet = Sheet.parse(export_of("2026-07-01", readings))
  units = Unit.all.filter(unit => not unit.is_total)
  expect units.map(unit => energy_in_export(sheet, shifted_as(sheet, unit), unit))
    == [271_000, 271_000_000, 1_206_000, 1_206_000_000]
}

test "a row that never became a span would show as a difference" {
  (sheet, unit) =
    (Sheet.parse(export_of("2026-07-01", readings)), each(Unit.watts, Unit.watt_hours))
  var shifted = shifted_as(sheet, unit)
  lost = shifted.spans.remove(0)
  expect lost.energy > 0
  expect energy_in_export(sheet, shifted, unit)
    == shifted.spans.sum(span => span.energy) + lost.energy
}

test "the largest figures that are accepted don't overflow the sum" {
  rows = List.filled_by(10_000, at => Row {
    line: at,
    stamp: 29_000_000 + at,
    figure: 1_000_000_000_000_000,
  })

  sheet = Sheet { rows, step: 1, first_stamp: 29_000_000, last_stamp: 29_009_999 }
  expect energy_in_export(sheet, shifted_as(sheet, :watts), :watts) == 166_666_666_666_666
}
