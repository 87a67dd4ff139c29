// What both searches for an overlap go by: the lines in the order that they were pasted, each with
// the interval of its own export.
import ../../reading/row { Row, Step, usual_spacing }
import ../intervals { intervals }
import ../placed_rows { Placed, PlacedRows }

// The interval that a reading's own export kept on each side of it.
pub data Pace { before: Step, after: Step }

pub fn Pace.has(self, minutes: Int) -> Bool { @before == minutes or @after == minutes }

// There's a pace for each line.
pub data PastedLines { lines: List<Placed>, paces: List<Pace> }

pub fn PastedLines.new(placed: PlacedRows) -> PastedLines {
  lines = as_pasted(placed.sheet.rows, placed.instants)
  PastedLines { paces: paces(lines, placed.sheet.step), lines }
}

// A row that was left without an instant shares that of its stamp. In an export with the newest
// first, it's the upper of two copies that was left.
fn as_pasted(rows: [Row], instants: [Int?]) -> List<Placed> {
  var by_stamp = Map<Int, Int>(), lines = List<Placed>()
  for at, row in rows {
    instant = instants[at] else by_stamp.get(row.plain_stamp()) else continue
    by_stamp[row.plain_stamp()] = instant
    lines.push(Placed { instant, row })
  }

  lines.sorted_by(line => line.row.line)
}

// Each run of lines that goes one way in time is judged as an export by itself. Otherwise a longer
// and finer export below would make all of its intervals look like gaps.
fn paces(lines: [Placed], step: Step) -> List<Pace> {
  var found = List<Pace>()
  while found.size < lines.size {
    run = first_run(lines[found.size..])

    // Two lines may as well have a gap between them as an interval.
    spacing = if run.size > 2 { usual_spacing(run.map(line => line.row)) } else { none }
    usual = Step.of(spacing else step) else step
    kept = intervals(run.map(line => line.instant).sorted(), usual)
    rising = List.filled_by(run.size, at => Pace {
      before: kept.get(at - 1) else kept.first() else usual,
      after: kept.get(at) else kept.last() else usual,
    })

    found.append(
      if run[0].instant < run[run.size - 1].instant { rising } else { rising.reversed() }
    )
  }

  found
}

fn first_run(lines: [Placed]) -> [Placed] {
  for at in 1..lines.size {
    distance = lines[at].instant - lines[at - 1].instant
    if distance * (lines[1].instant - lines[0].instant) <= 0 { return lines[..at] }
  }

  lines
}

// The reading that's nearest to an instant in a `direction` of 1 or -1, and less than `reach` from
// it.
pub fn nearest<T: Copy>(
  instant: Int,
  direction: Int,
  reach: Int,
  readings: Map<Int, T>,
) -> (Int, T)? {
  for distance in 1..reach {
    other = instant + direction * distance
    if readings.get(other) is some(found) { return (other, found) }
  }

  none
}
