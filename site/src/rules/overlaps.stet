// Finds where one export was pasted over another's time. With different stamps, its lines aren't
// copies, so their energy would count twice.
import ../reading/row { Row, Step, usual_spacing }
import ../reading/sheet { Sheet }
import ./convention { Edge }
import ./intervals { intervals, is_near }
import ./placed_rows { Placed }
import ./wall_clock { hour }

// The interval that a reading's own export kept on each side of it.
data Pace { before: Step, after: Step }

fn Pace.has(self, minutes: Int) -> Bool { @before == minutes or @after == minutes }

// The first of two lines in a row that each fall between readings above with no gap between them.
pub fn first_line(rows: [Row], instants: [Int?], step: Step) -> Row? {
  lines = as_pasted(rows, instants)
  own = paces(lines, step)
  var above = Map<Int, Pace>(), last_covered: Row? = none
  for at, line in lines {
    if above.has(line.instant) {
      last_covered = none
    } else if interval_over(line.instant, above) is some(interval) {
      if last_covered is not none { return last_covered }
      last_covered = line.row

      // Splitting a stretch that has no gap doesn't make one.
      above[line.instant] = Pace { before: interval, after: interval }
    } else {
      last_covered = none
      above[line.instant] = own[at]
    }
  }

  none
}

// Three or more evenly spaced lines in a row are taken for readings of that `spacing`. Each covers
// `reach` minutes from its stamp. Both are 0 for any other line.
data Cover { row: Row, pace: Pace, spacing: Int = 0, reach: Int = 0 }

// Otherwise it may be from a finer export that lacks some lines.
fn Cover.keeps_its_pace(self) -> Bool { @pace.has(@spacing) }

// The first of some evenly spaced lines that shares time with a reading above of another interval.
pub fn first_at_other_interval(sheet: Sheet, instants: [Int?], edge: Edge) -> Row? {
  lines = as_pasted(sheet.rows, instants)
  way = if edge == :start { 1 } else { -1 }
  var above = Map<Int, Cover>()
  for at, cover in covers(lines, sheet, way) {
    instant = lines[at].instant
    if cover.spacing > 0 and cover.meets(above, instant, way) { return cover.row }
    if not above.has(instant) { above[instant] = cover }
  }

  none
}

// `way` is 1 if a reading's time follows its stamp, and -1 if it comes before.
fn Cover.meets(self, above: Map<Int, Cover>, instant: Int, way: Int) -> Bool {
  if above.get(instant) is some(twin) {
    if twin.row.figure == @row.figure and not @keeps_its_pace() { return false }
  } else if nearest(instant, -way, max(@spacing, hour), above) is some((from, other)) {
    distance = (instant - from).abs()
    if distance < other.reach and other.keeps_its_pace() { return other.spacing != @spacing }

    // It fills a gap that's too short for its spacing.
    if distance < @spacing { return false }
  }

  nearest(instant, way, @reach, above) is some((_, inside)) and not inside.pace.has(@spacing)
}

fn covers(lines: [Placed], sheet: Sheet, way: Int) -> List<Cover> {
  own = paces(lines, sheet.step)
  var found = List<Cover>()
  while found.size < lines.size {
    from = found.size
    size = evenly_spaced(lines[from..], sheet.skipped_lines)
    if size < 3 {
      found.push(Cover { row: lines[from].row, pace: own[from] })
      continue
    }

    stride = lines[from + 1].instant - lines[from].instant
    spacing = stride.abs()

    // If the lines turn back on both sides of these, they're a whole export.
    is_whole =
      [from, from + size].all(at => not (0 < at < lines.size) or move_to(lines, at).0 * stride <= 0)
    kept = if is_whole { Step.of(spacing) } else { none }
    for at in from..from + size {
      // A reading ends at its export's next, which is sooner if the logger's setting was changed.
      next = lines.get(if way * stride > 0 { at + 1 } else { at - 1 }) else lines[at]
      distance = way * (next.instant - lines[at].instant)
      reach = if 0 < distance < spacing { distance } else { spacing }
      pace = kept.map(step => Pace { before: step, after: step }) else own[at]
      found.push(Cover { row: lines[at].row, pace, spacing, reach })
    }
  }

  found
}

// How many of the first lines are evenly spaced, with no blank reading between them.
fn evenly_spaced(lines: [Placed], blanks: [Int]) -> Int {
  next_blank = blanks.get(blanks.partition_point(line => line < lines[0].row.line))
  for at in 1..lines.size {
    if lines[at].instant == lines[0].instant or move_to(lines, at) != move_to(lines, 1) {
      return at
    }

    if next_blank is some(line) and line < lines[at].row.line { return at }
  }

  lines.size
}

// By real time and by the stamps, since a copy in the repeated hour may have the other pass's time.
fn move_to(lines: [Placed], at: Int) -> (Int, Int) {
  (from, to) = (lines[at - 1], lines[at])
  (to.instant - from.instant, to.row.plain_stamp() - from.row.plain_stamp())
}

// A row that was left without an instant shares that of its stamp. In an export with the newest
// first, it's the upper of two copies that was left.
fn as_pasted(rows: [Row], instants: [Int?]) -> List<Placed> {
  var by_stamp = Map<Int, Int>(), lines = List<Placed>()
  for at, row in rows {
    instant = instants[at] else by_stamp.get(row.plain_stamp()) else continue
    by_stamp[row.plain_stamp()] = instant
    lines.push(Placed { instant, row })
  }

  lines.sorted_by(line => line.row.line)
}

// The interval of the nearest readings on either side, unless there's a gap between them.
fn interval_over(instant: Int, readings: Map<Int, Pace>) -> Step? {
  (from, earlier) = try nearest(instant, -1, 2 * hour, readings)
  (to, later) = try nearest(instant, 1, 2 * earlier.after, readings)
  interval = min(earlier.after, later.before)
  if is_near(to - from, interval) { interval } else { none }
}

fn nearest<T: Copy>(instant: Int, direction: Int, reach: Int, readings: Map<Int, T>) -> (Int, T)? {
  for distance in 1..reach {
    other = instant + direction * distance
    if readings.get(other) is some(found) { return (other, found) }
  }

  none
}

// Each run of lines that goes one way in time is judged as an export by itself. Otherwise a longer
// and finer export below would make all of its intervals look like gaps.
fn paces(lines: [Placed], step: Step) -> List<Pace> {
  var found = List<Pace>()
  while found.size < lines.size {
    run = first_run(lines[found.size..])

    // Two lines may as well have a gap between them as an interval.
    spacing = if run.size > 2 { usual_spacing(run.map(line => line.row)) } else { none }
    usual = Step.of(spacing else step) else step
    kept = intervals(run.map(line => line.instant).sorted(), usual)
    rising = List.filled_by(run.size, at => Pace {
      before: kept.get(at - 1) else kept.first() else usual,
      after: kept.get(at) else kept.last() else usual,
    })

    found.append(
      if run[0].instant < run[run.size - 1].instant { rising } else { rising.reversed() }
    )
  }

  found
}

fn first_run(lines: [Placed]) -> [Placed] {
  for at in 1..lines.size {
    distance = lines[at].instant - lines[at - 1].instant
    if distance * (lines[1].instant - lines[0].instant) <= 0 { return lines[..at] }
  }

  lines
}
