// Turns rows of power or energy into spans of real time, each with its energy.
import ../reading/row { Row }
import ./energy { Length, Reading, worth }
import ./intervals { lengths }
import ./placed_rows { Placed, PlacedRows }
import ./rises { Meter }
import ./row_promises

// `start` is an instant, and `row` is the export's row that it was made from.
pub data Span {
  start: Int,
  minutes: Length,
  energy: Int,
  row: Row = Row { line: 0, stamp: 0, figure: 0 },
}

pub fn Span.end(self) -> Int { @start + @minutes }

// `left_out` has the rows that had nothing to add. Only a running total has a `meter`.
pub data Shifted { spans: List<Span>, left_out: List<Row>, meter: Meter? = none }

pub fn shift(rows: PlacedRows) -> Shifted {
  proved require rows.loses_nothing()
  claim result.meter is none
  claim row_promises.are_kept(result, rows.sheet, rows.convention, rows.zone)

  placed = rows.kept
  convention = rows.convention
  minutes = lengths(placed.map(it => it.instant), rows.sheet.step, convention.edge)
  readings = List.filled_by(placed.size, at => Reading {
    figure: placed[at].row.figure,
    minutes: minutes[at],
  })

  var spans = List<Span>()
  converted = energy.energies(readings, convention.unit)
  for at, energy in converted {
    invariant spans.size == at
    invariant every i in 0..at {
      spans[i].row == placed[i].row
        and row_promises.stamped(spans[i], convention.edge) == placed[i].instant
        and spans[i].minutes == minutes[i]
        and spans[i].energy == converted[i]
    }

    invariant spans.sum(span => span.energy) == converted[..at].sum()
    invariant spans.sum(span => worth(span.row.figure, span.minutes, convention.unit))
      == readings[..at].sum(it => worth(it.figure, it.minutes, convention.unit))

    Placed { instant, row } = placed[at]
    start = if convention.edge == :start { instant } else { instant - minutes[at] }
    spans.push(Span { start, minutes: minutes[at], energy, row })
  }

  prove row_promises.placed_of(spans, convention.edge) == placed
  prove spans.map(span => row_promises.stamped(span, convention.edge))
    == placed.map(it => it.instant)
  prove spans.is_empty() or spans.map(span => span.minutes) == minutes
  Shifted { spans, left_out: rows.left_over }
}
