// Comes before the first stage, for a roof whose later lines correct its earlier ones.
import ../reading/sheet { Row, Sheet, Step, usual_spacing }
import ./convention { Convention }
import ./passes
import ./placing
import ./shift
import ./wall_clock { WallClock }

// `sheet` has just the rows that count. Each of the others is a copy, or else is corrected.
pub data Corrections { sheet: Sheet, copies: List<Row> = [], corrected: List<Row> = [] }

pub fn apply(sheet: Sheet, convention: Convention, zone: WallClock) -> Corrections {
  clock = convention.timebase.clock(zone, sheet.first_stamp)
  stamps = sheet.rows.map(row => row.stamp_by(convention.timebase))
  instants = placing.place(stamps, clock, convention.edge)
  if instants.all(instant => instant is not none) { return Corrections { sheet } }

  shift.check_as_pasted(sheet, stamps, instants, convention, clock, zone)
  found = passes.find(sheet, stamps, instants, clock, convention.edge)
  times = List.filled_by(stamps.size, at => Time { stamp: stamps[at], pass: found[at] })
  (rows, copies, corrected) = divide(sheet.rows, times)

  // Readings that are mostly over an hour apart have gaps between them, and not a new interval.
  spacing = usual_spacing(rows.sorted_by(row => row.plain_stamp()))
  step = Step.of(spacing else sheet.step) else sheet.step
  Corrections { sheet: Sheet { ..sheet, rows, step, is_corrected: true }, copies, corrected }
}

// What a line is a reading for. Only the repeated hour has a `pass` other than 0.
data Time { stamp: Int, pass: Int }

// Returns the row that's furthest down the text for each time, its copies, and those it corrects.
fn divide(rows: [Row], times: [Time]) -> (List<Row>, List<Row>, List<Row>) {
  var last = Map<Time, Int>()
  for at, time in times {
    if rows[at].line >= rows[last.get(time) else at].line { last[time] = at }
  }

  var counting = List<Int>(), copies = List<Row>(), corrected = List<Row>()
  for at, row in rows {
    latest = last.get(times[at]) else panic("each time has a last line")
    if latest == at {
      counting.push(at)
    } else if rows[latest].figure == row.figure {
      copies.push(row)
    } else {
      corrected.push(row)
    }
  }

  places = first_places(times)
  counting.sort_by(at => places.get(times[at]) else panic("a stamp has a line for each pass"))
  (counting.map(at => rows[at]), copies, corrected)
}

// The next stage tells the passes apart by their order. So the row for a first pass takes the place
// of its stamp's first line, and that for a second pass the place of its second.
fn first_places(times: [Time]) -> Map<Time, Int> {
  var places = Map<Time, Int>(), seen = Map<Int, Int>()
  for at, time in times {
    pass = seen.get(time.stamp) else 0
    places[Time { ..time, pass }] = at
    seen[time.stamp] = pass + 1
  }

  places
}
