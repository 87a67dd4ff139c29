// Finds where one export was pasted over another's time. With different stamps, its lines aren't
// copies, so their energy would count twice.
import ../reading/sheet { Row, Step, usual_spacing }
import ./shift { Placed, intervals, is_near }
import ./wall_clock { hour }

// The interval that a reading's own export kept on each side of it.
data Pace { before: Step, after: Step }

// The first of two lines in a row that each fall between readings above with no gap between them.
pub fn first_line(rows: [Row], instants: [Int?], step: Step) -> Row? {
  lines = as_pasted(rows, instants)
  own = paces(lines, step)
  var above = Map<Int, Pace>(), last_covered: Row? = none
  for at, line in lines {
    if above.has(line.instant) {
      last_covered = none
    } else if interval_over(line.instant, above) is some(interval) {
      if last_covered is not none { return last_covered }
      last_covered = line.row

      // Splitting a stretch that has no gap doesn't make one.
      above[line.instant] = Pace { before: interval, after: interval }
    } else {
      last_covered = none
      above[line.instant] = own[at]
    }
  }

  none
}

// A row that was left without an instant shares that of its stamp. In an export with the newest
// first, it's the upper of two copies that was left.
fn as_pasted(rows: [Row], instants: [Int?]) -> List<Placed> {
  var by_stamp = Map<Int, Int>(), lines = List<Placed>()
  for at, row in rows {
    instant = instants[at] else by_stamp.get(row.plain_stamp()) else continue
    by_stamp[row.plain_stamp()] = instant
    lines.push(Placed { instant, row })
  }

  lines.sorted_by(line => line.row.line)
}

// The interval of the nearest readings on either side, unless there's a gap between them.
fn interval_over(instant: Int, readings: Map<Int, Pace>) -> Step? {
  (from, earlier) = try nearest(instant, -1, 2 * hour, readings)
  (to, later) = try nearest(instant, 1, 2 * earlier.after, readings)
  interval = min(earlier.after, later.before)
  if is_near(to - from, interval) { interval } else { none }
}

fn nearest(instant: Int, direction: Int, reach: Int, readings: Map<Int, Pace>) -> (Int, Pace)? {
  for distance in 1..reach {
    other = instant + direction * distance
    if readings.get(other) is some(pace) { return (other, pace) }
  }

  none
}

// Each run of lines that goes one way in time is judged as an export by itself. Otherwise a longer
// and finer export below would make all of its intervals look like gaps.
fn paces(lines: [Placed], step: Step) -> List<Pace> {
  var found = List<Pace>()
  while found.size < lines.size {
    run = first_run(lines[found.size..])

    // Two lines may as well have a gap between them as an interval.
    spacing = if run.size > 2 { usual_spacing(run.map(line => line.row)) } else { none }
    usual = Step.of(spacing else step) else step
    kept = intervals(run.map(line => line.instant).sorted(), usual)
    rising = List.filled_by(run.size, at => Pace {
      before: kept.get(at - 1) else kept.first() else usual,
      after: kept.get(at) else kept.last() else usual,
    })

    found.append(
      if run[0].instant < run[run.size - 1].instant { rising } else { rising.reversed() }
    )
  }

  found
}

fn first_run(lines: [Placed]) -> [Placed] {
  for at in 1..lines.size {
    distance = lines[at].instant - lines[at - 1].instant
    if distance * (lines[1].instant - lines[0].instant) <= 0 { return lines[..at] }
  }

  lines
}
