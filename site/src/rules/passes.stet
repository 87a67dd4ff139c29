// Tells which pass through the repeated hour a line is for, so that one never corrects the other.
import ../reading/sheet { Row, Sheet, Step }
import ./convention { Edge }
import ./placing
import ./shift { Clash, is_near }
import ./wall_clock { WallClock }

// Each row's pass, counted from 0. `placed` is what `placing.place` made of the stamps, and a stamp
// has as many passes as it got instants there.
pub fn find(
  sheet: Sheet,
  stamps: [Int],
  placed: [Int?],
  clock: WallClock,
  edge: Edge,
) -> List<Int> {
  meanings = stamps.map(stamp => placing.meanings(stamp, clock, edge))

  // A whole hour of blanks would leave no gap in the stamps, so any blank ends a run.
  blanks_above =
    sheet.rows.map(row => Int(sheet.skipped_lines.partition_point(line => line < row.line)))
  shown = shown_by_runs(meanings, blanks_above, sheet.step)
  repeated = List.filled_by(stamps.size, at => at).filter(at => meanings[at].size > 1)
  var found = List.filled(stamps.size, 0)
  for stamp in Set.of(repeated.map(at => stamps[at])) {
    positions = repeated.filter(at => stamps[at] == stamp)
    lines = positions.map(at => Line {
      row: sheet.rows[at],
      shown: shown[at],
      visit: (at - repeated.partition_point(other => other < at), blanks_above[at]),
    })

    for index, pass in share_out(lines, positions.filter_map(at => placed[at])) {
      found[positions[index]] = pass
    }
  }

  found
}

// `shown` is its instant, if the lines around it show that. Two lines have the same `visit` if
// there's no blank between them, and no line from outside the repeated hour.
data Line { row: Row, shown: Int?, visit: (Int, Int) }

// For each of the lines with one stamp, the position of its own among that stamp's `instants`.
fn share_out(lines: [Line], instants: [Int]) -> List<Int> {
  in_turn = List.filled_by(lines.size, at => at % instants.size)
  if are_pairs(lines, instants) or lines.all(line => line.row.figure == lines[0].row.figure) {
    return in_turn
  }

  last = lines.max_by(line => line.row.line) else panic("a stamp has a line")
  as_shown(lines, instants) else fail Clash { kind: :unclear_correction, row: last.row }
}

// Nothing speaks against each export's having both passes, one after the other.
fn are_pairs(lines: [Line], instants: [Int]) -> Bool {
  if instants.size != 2 or lines.size % 2 != 0 { return false }
  may_be_sorted = lines.size == 2 or lines.all(line => line.visit == lines[0].visit)
  for at, line in lines {
    if line.shown is some(instant) {
      if instant != instants[at % 2] { return false }
    } else if not may_be_sorted {
      partner = lines[if at % 2 == 0 { at + 1 } else { at - 1 }]
      if partner.shown is not none or partner.visit != line.visit { return false }
    }
  }

  true
}

// A line whose pass doesn't show is harmless only if both passes have a line below it.
fn as_shown(lines: [Line], instants: [Int]) -> List<Int>? {
  var latest = List<Row>(), found = List<Int>()
  for instant in instants {
    latest.push((try lines.filter(line => line.shown == instant).max_by(line => line.row.line)).row)
  }

  for line in lines {
    if line.shown is some(instant) {
      found.push(try instants.find(instant))
    } else if latest.count(row => row.line > line.row.line) == 2 {
      found.push(if line.row.figure == latest[1].figure { 1 } else { 0 })
    } else {
      return none
    }
  }

  found
}

// Cuts the lines into runs that go one way in time with no gap, each as long as it can be. A run
// shows its lines' instants, unless it could be read in two ways.
fn shown_by_runs(meanings: [List<Int>], blanks_above: [Int], step: Step) -> List<Int?> {
  var shown = List<Int?>()
  while shown.size < meanings.size {
    from = shown.size
    unbroken = blanks_above[from..].partition_point(blanks => blanks == blanks_above[from])
    rest = meanings[from..from + unbroken]
    runs = rest[0].flat_map(start => [1, -1].map(way => run_from(start, way, rest[1..], step)))
    length = runs.map(run => run.size).max() else 1
    if runs.filter(run => run.size == length) is [longest] {
      for instant in longest { shown.push(instant) }
    } else {
      shown.grow_by(length, none)
    }
  }

  shown
}

// `way` is 1 to go forward in time, and -1 to go back.
fn run_from(start: Int, way: Int, following: [List<Int>], step: Step) -> List<Int> {
  var run: List<Int> = [start]
  for instants in following {
    last = run[run.size - 1]
    next = instants.first_where(it => way * (it - last) > 0 and is_near((it - last).abs(), step))
      else break
    run.push(next)
  }

  run
}
