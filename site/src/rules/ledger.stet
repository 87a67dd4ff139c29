// What an export comes to by its own rows, for the treasurer to set beside what's on the timeline.
import ../reading/row { sum_of }
import ../reading/sheet { Sheet }
import ./convention { Unit }
import ./energy { milliwatt_hour, worth }
import ./shift { Shifted, Span }

// This starts from every row of the sheet, so one that got lost on its way to a span still counts.
// All that it takes from `shifted` is which rows were left out, and which weren't of the usual
// length.
pub fn energy_in_export(sheet: Sheet, shifted: Shifted, unit: Unit) -> Int {
  claim if is_permutation(shifted.spans.map(span => span.row) + shifted.left_out, sheet.rows) {
    result == shifted.spans
      .sum(span => worth(span.row.figure, span.minutes, unit))
      .floor_div(milliwatt_hour)
  }

  var parts = sum_of(sheet.rows) - sum_of(shifted.left_out)
  if unit.is_power {
    parts *= sheet.step
    for at, span in shifted.spans {
      invariant parts - sheet.step * (
        sheet.rows.sum(row => row.figure) - shifted.left_out.sum(row => row.figure)
      )
        == shifted.spans[..at].sum(it => it.row.figure * it.minutes)
          - sheet.step * shifted.spans[..at].sum(it => it.row.figure)

      if span.minutes != sheet.step { parts += i128(span.row.figure) * (span.minutes - sheet.step) }
    }
  }

  proof permutation_sum(
    shifted.spans.map(span => span.row) + shifted.left_out,
    sheet.rows,
    row => row.figure,
  )
  proof worth_adds_up(shifted.spans, unit)
  Int(parts.floor_div(unit.divisor))
}

// A running total's last reading less its first. It never falls, so those are its extremes, and
// nothing is taken from the stages.
pub fn rise_in_export(sheet: Sheet, unit: Unit) -> Int {
  figures = sheet.rows.map(row => Int(row.figure))
  ((figures.max() else 0) - (figures.min() else 0)).floor_div(unit.divisor)
}

proof fn worth_adds_up(spans: [Span], unit: Unit) {
  spec parts = if unit.is_power {
    spans.sum(it => it.row.figure * it.minutes)
  } else {
    spans.sum(it => it.row.figure)
  }

  claim spans.sum(span => worth(span.row.figure, span.minutes, unit))
    == parts * (milliwatt_hour / unit.divisor)
}
