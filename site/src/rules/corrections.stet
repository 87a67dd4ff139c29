// Picks the lines that count, for a roof whose later lines correct its earlier ones.
import ../reading/row { Row, Step, usual_spacing }
import ../reading/sheet { Sheet }
import ./correction_promises
import ./passes
import ./placed_rows { PlacedRows }
import ./placing { Passes }
import ./row_promises

// `sheet` has just the rows that count. Each of the others is a copy, or else is corrected.
pub data Corrections { sheet: Sheet, copies: List<Row> = [], corrected: List<Row> = [] }

pub fn apply(pasted: PlacedRows) -> Corrections {
  proved require not pasted.left_over.is_empty()
  claim if succeeds {
    correction_promises.are_kept(result, pasted.sheet, pasted.convention, pasted.zone)
  }

  PlacedRows { sheet, convention, clock, stamps, instants, .. } = pasted
  found = passes.find(sheet, stamps, instants, clock, convention.edge)
  times = List.filled_by(stamps.size, at => Time { stamp: stamps[at], pass: found[at] })
  (counting, copies, corrected) = pick_last_lines(sheet.rows, times)
  rows = counting.map(at => sheet.rows[at])
  prove every both: Passes {
    if placing.are_both_passes(stamps, both, clock, convention.edge) {
      passes.has_two(stamps[both.first], stamps, instants)
        and correction_promises.is_repeated(stamps[both.first], clock, convention.edge)
    }
  } by {
    // Both lines got an instant, so each has a pass of its own.
    placing.keeps_both_passes(instants, stamps, both, clock, convention.edge)
  }

  prove every one in 0..stamps.size {
    any i in 0..rows.size {
      row_promises.stamp_of(rows[i], convention) == stamps[one] and found[counting[i]] == found[one]
    }
  }

  prove correction_promises.has_both_passes(rows, sheet, convention, clock)
  prove is_permutation(rows + copies + corrected, sheet.rows)

  // Readings that are mostly over an hour apart have gaps between them, and not a new interval.
  spacing = usual_spacing(rows.sorted_by(row => row.plain_stamp()))
  step = Step.of(spacing else sheet.step) else sheet.step
  Corrections { sheet: Sheet { ..sheet, rows, step }, copies, corrected }
}

// What a line is a reading for. Only the repeated hour has a `pass` other than 0.
data Time { stamp: Int, pass: Int }

// Returns the position of each time's row that's furthest down, its copies, and those it corrects.
fn pick_last_lines(rows: [Row], times: [Time]) -> (List<Int>, List<Row>, List<Row>) {
  proved require times.size == rows.size
  claim is_permutation(result.0.map(at => rows[at]) + result.1 + result.2, rows)
  claim every at in result.0 { is_last(at, rows, times) }
  claim every time in times {
    any at in result.0 { times[at] == time }
  }

  claim every row in result.1 { is_replaced(row, true, result.0, rows, times) }
  claim every row in result.2 { is_replaced(row, false, result.0, rows, times) }

  var last = Map<Time, Int>()
  for at, time in times {
    invariant every key, latest in last { 0 <= latest < at and times[latest] == key }
    invariant every done in 0..at {
      last.get(times[done]) is some(latest) and rows[done].line <= rows[latest].line
    }

    if rows[at].line >= rows[last.get(time) else at].line { last[time] = at }
  }

  var counting = List<Int>(), copies = List<Row>(), corrected = List<Row>()
  for at, row in rows {
    invariant is_permutation(counting.map(it => rows[it]) + copies + corrected, rows[..at])
    invariant every it in counting { 0 <= it < at and last.get(times[it]) == some(it) }
    invariant every done in 0..at { last.get(times[done]) != some(done) or counting.has(done) }
    invariant every it in copies {
      any own in 0..at {
        rows[own] == it and last.get(times[own]) is some(other) and rows[other].figure == it.figure
      }
    }

    invariant every it in corrected {
      any own in 0..at {
        rows[own] == it and last.get(times[own]) is some(other) and rows[other].figure != it.figure
      }
    }

    latest = last.get(times[at]) else panic("each time has a last line")
    if latest == at {
      counting.push(at)
    } else if rows[latest].figure == row.figure {
      copies.push(row)
    } else {
      corrected.push(row)
    }
  }

  prove every time in times {
    last.get(time) is some(at) and times[at] == time and counting.has(at)
  }

  places = first_places(times)
  spec unsorted = counting
  counting.sort_by(at => places.get(times[at]) else panic("a stamp has a line for each pass"))
  prove every at in unsorted { counting.has(at) }
  proof permutation_map(counting, unsorted, at => rows[at])
  (counting, copies, corrected)
}

spec fn is_last(at: Int, rows: [Row], times: [Time]) -> Bool {
  0 <= at < rows.size and every other in 0..rows.size {
    times[other] != times[at] or rows[other].line <= rows[at].line
  }
}

spec fn is_replaced(row: Row, is_copy: Bool, counting: [Int], rows: [Row], times: [Time]) -> Bool {
  any own in 0..rows.size {
    rows[own] == row and any at in counting {
      times[at] == times[own] and is_copy == (rows[at].figure == row.figure)
    }
  }
}

// The next stage tells the passes apart by their order. So the row for a first pass takes the place
// of its stamp's first line, and that for a second pass the place of its second.
fn first_places(times: [Time]) -> Map<Time, Int> {
  var places = Map<Time, Int>(), seen = Map<Int, Int>()
  for at, time in times {
    pass = seen.get(time.stamp) else 0
    places[Time { ..time, pass }] = at
    seen[time.stamp] = pass + 1
  }

  places
}
