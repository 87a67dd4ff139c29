// Tells which pass through the repeated hour a line is for, so that one never corrects the other.
import ../reading/row { Row, Step }
import ../reading/sheet { Sheet }
import ./clash { Clash }
import ./convention { Edge }
import ./correction_promises { is_repeated }
import ./intervals { is_near }
import ./placing
import ./wall_clock { WallClock }

// Each row's pass, counted from 0. `placed` is what `placing.place` made of the stamps, and a stamp
// has as many passes as it got instants there.
pub fn find(
  sheet: Sheet,
  stamps: [Int],
  placed: [Int?],
  clock: WallClock,
  edge: Edge,
) -> List<Int> {
  proved require placing.is_placing(placed, stamps, clock, edge)
  claim if succeeds { result.size == stamps.size }
  claim if succeeds {
    every at, pass in result { pass == 0 or is_repeated(stamps[at], clock, edge) }
  }

  claim if succeeds {
    every stamp in stamps {
      if is_repeated(stamp, clock, edge) { keeps_passes(stamp, result, stamps, placed) }
    }
  }

  meanings = stamps.map(stamp => placing.meanings(stamp, clock, edge))

  // A whole hour of blanks would leave no gap in the stamps, so any blank ends a run.
  blanks_above =
    sheet.rows.map(row => Int(sheet.skipped_lines.partition_point(line => line < row.line)))
  shown = shown_by_runs(meanings, blanks_above, sheet.step)
  repeated =
    List.filled_by(stamps.size, at => at).filter(at => meanings[at].first() != meanings[at].last())
  prove every at in repeated {
    0 <= at < stamps.size and is_repeated(stamps[at], clock, edge)
  }

  prove every at, stamp in stamps {
    if is_repeated(stamp, clock, edge) { repeated.has(at) }
  }

  var found = List.filled(stamps.size, 0)
  distinct = Set.of(repeated.map(at => stamps[at]))
  for stamp in distinct {
    invariant every at in repeated {
      _rest.has(stamps[at]) or keeps_passes(stamps[at], found, stamps, placed)
    }

    positions = with_stamp(stamp, repeated, stamps)
    lines = positions.map(at => Line {
      row: sheet.rows[at],
      shown: shown[at],
      visit: (at - repeated.partition_point(other => other < at), blanks_above[at]),
    })

    instants = instants_at(positions, placed)
    prove every at in 0..stamps.size { stamps[at] != stamp or positions.has(at) }
    prove every at in 0..stamps.size {
      if stamps[at] == stamp and placed[at] is some(instant) { instants.has(instant) }
    }

    own = share_out(lines, instants)
    prove if has_two(stamp, stamps, placed) { differ(instants) }
    spec before = found
    put(edit found, positions, own)
    prove every at in 0..stamps.size { stamps[at] == stamp or found[at] == before[at] }
    prove every index in 0..own.size {
      0 <= positions[index] < stamps.size
        and stamps[positions[index]] == stamp
        and found[positions[index]] == own[index]
    }
  }

  prove every at in repeated {
    distinct.has(stamps[at]) and keeps_passes(stamps[at], found, stamps, placed)
  }

  found
}

fn with_stamp(stamp: Int, positions: [Int], stamps: [Int]) -> List<Int> {
  proved require is_increasing(positions)
  claim is_increasing(result)
  claim every at in result { positions.has(at) and stamps[at] == stamp }
  claim every at in positions { stamps[at] != stamp or result.has(at) }

  positions.filter(at => stamps[at] == stamp)
}

fn instants_at(positions: [Int], placed: [Int?]) -> List<Int> {
  claim result.size <= positions.size
  claim every at in positions {
    if placed[at] is some(instant) { result.has(instant) }
  }

  positions.filter_map(at => placed[at])
}

fn put(edit found: List<Int>, positions: [Int], passes: [Int]) {
  proved require passes.size == positions.size
  proved require is_increasing(positions)

  claim found.size == old found.size
  claim every index, at in positions { found[at] == passes[index] }
  claim every at in 0..found.size { positions.has(at) or found[at] == (old found)[at] }

  for index, at in positions { found[at] = passes[index] }
}

spec fn is_increasing(numbers: [Int]) -> Bool {
  every i in 0..numbers.size {
    every j in 0..i { numbers[j] < numbers[i] }
  }
}

// If two lines with this stamp got an instant, then its lines aren't all for one pass.
spec fn keeps_passes(stamp: Int, found: [Int], stamps: [Int], placed: [Int?]) -> Bool {
  not has_two(stamp, stamps, placed) or any one in 0..stamps.size {
    any other in 0..stamps.size {
      stamps[one] == stamps[other] == stamp and found[one] != found[other]
    }
  }
}

pub spec fn has_two(stamp: Int, stamps: [Int], placed: [Int?]) -> Bool {
  any second in 0..stamps.size {
    any first in 0..second {
      stamps[first] == stamps[second] == stamp
        and placed[first] is not none
        and placed[second] is not none
    }
  }
}

spec fn differ(numbers: [Int]) -> Bool {
  any one in numbers {
    any other in numbers { one != other }
  }
}

// `shown` is its instant, if the lines around it show that. Two lines have the same `visit` if
// there's no blank between them, and no line from outside the repeated hour.
data Line { row: Row, shown: Int?, visit: (Int, Int) }

// For each of the lines with one stamp, the position of its own among that stamp's `instants`.
fn share_out(lines: [Line], instants: [Int]) -> List<Int> {
  claim if succeeds { result.size == lines.size }
  claim if succeeds and lines.size >= instants.size and differ(instants) { differ(result) }

  in_turn = List.filled_by(lines.size, at => at % instants.size)
  if are_pairs(lines, instants) or lines.all(line => line.row.figure == lines[0].row.figure) {
    return in_turn
  }

  last = lines.max_by(line => line.row.line) else panic("a stamp has a line")
  as_shown(lines, instants) else fail Clash { kind: :unclear_correction, row: last.row }
}

// Nothing speaks against each export's having both passes, one after the other.
fn are_pairs(lines: [Line], instants: [Int]) -> Bool {
  if instants.size != 2 or lines.size % 2 != 0 { return false }
  may_be_sorted = lines.size == 2 or lines.all(line => line.visit == lines[0].visit)
  for at, line in lines {
    if line.shown is some(instant) {
      if instant != instants[at % 2] { return false }
    } else if not may_be_sorted {
      partner = lines[if at % 2 == 0 { at + 1 } else { at - 1 }]
      if partner.shown is not none or partner.visit != line.visit { return false }
    }
  }

  true
}

// A line whose pass doesn't show is harmless only if both passes have a line below it.
fn as_shown(lines: [Line], instants: [Int]) -> List<Int>? {
  claim if result is some(passes) {
    passes.size == lines.size and every instant in instants {
      any pass in passes { instants.get(pass) == some(instant) }
    }
  }

  var latest = List<Row>(), found = List<Int>()
  for instant in instants {
    latest.push((try lines.filter(line => line.shown == instant).max_by(line => line.row.line)).row)
  }

  for at, line in lines {
    invariant every done in 0..at {
      lines[done].shown is none or instants.get(found[done]) == lines[done].shown
    }

    if line.shown is some(instant) {
      found.push(try instants.find(instant))
    } else if latest.count(row => row.line > line.row.line) == 2 {
      found.push(if line.row.figure == latest[1].figure { 1 } else { 0 })
    } else {
      return none
    }
  }

  found
}

// Cuts the lines into runs that go one way in time with no gap, each as long as it can be. A run
// shows its lines' instants, unless it could be read in two ways.
fn shown_by_runs(meanings: [List<Int>], blanks_above: [Int], step: Step) -> List<Int?> {
  var shown = List<Int?>()
  while shown.size < meanings.size {
    from = shown.size
    unbroken = blanks_above[from..].partition_point(blanks => blanks == blanks_above[from])
    rest = meanings[from..from + unbroken]
    runs = rest[0].flat_map(start => [1, -1].map(way => run_from(start, way, rest[1..], step)))
    length = runs.map(run => run.size).max() else 1
    if runs.filter(run => run.size == length) is [longest] {
      for instant in longest { shown.push(instant) }
    } else {
      shown.grow_by(length, none)
    }
  }

  shown
}

// `way` is 1 to go forward in time, and -1 to go back.
fn run_from(start: Int, way: Int, following: [List<Int>], step: Step) -> List<Int> {
  var run: List<Int> = [start]
  for instants in following {
    last = run[run.size - 1]
    next = instants.first_where(it => way * (it - last) > 0 and is_near((it - last).abs(), step))
      else break
    run.push(next)
  }

  run
}
