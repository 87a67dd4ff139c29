// The first stage: turns an export's rows into spans of real time, each with its energy.
import ../reading/sheet { Row, Sheet, Step }
import ./convention { Convention, Edge }
import ./energy { Length, Reading, watt_hour }
import ./placing
import ./wall_clock { WallClock, day_minutes, hour }

// `stamp` is the time that the export gave it, and `start` is an instant.
pub data Span { start: Int, minutes: Length, energy: Int, stamp: Int = 0 }

pub fn Span.end(self) -> Int { @start + @minutes }

// The spans are in order and don't overlap. `dropped` counts the rows that had nothing to add.
pub data Shifted { spans: List<Span>, dropped: Int }

// Why an export can't be read by a convention without losing one of its readings.
pub type ClashKind = repeated_hour | skipped_time | two_values | too_large
pub data Clash { kind: ClashKind, row: Row }

// No roof makes 100 MWh in one reading, and under this limit no total can overflow.
const most_energy = 100_000_000 * watt_hour

// This many readings in a row, all equally far apart, mean that the logger's interval was changed.
const steady_run = 8

data Placed { instant: Int, row: Row }

pub fn shift(sheet: Sheet, convention: Convention, zone: WallClock) -> Shifted {
  placed = place_rows(sheet, convention, zone)
  minutes = lengths(placed.map(it => it.instant), sheet.step, convention.edge)
  readings = List.filled_by(placed.size, at => Reading {
    figure: placed[at].row.figure,
    minutes: minutes[at],
  })

  var spans = List<Span>()
  for at, energy in energy.energies(readings, convention.unit) {
    Placed { instant, row } = placed[at]
    if energy.abs() > most_energy { fail Clash { kind: :too_large, row } }
    start = if convention.edge == :start { instant } else { instant - minutes[at] }
    spans.push(Span { start, minutes: minutes[at], energy, stamp: row.stamp })
  }

  Shifted { spans, dropped: sheet.rows.size - spans.size }
}

// Some loggers write a Z after a local time. So a written offset counts only in universal time.
fn stamp_of(row: Row, convention: Convention) -> Int {
  if convention.timebase == :universal { row.plain_stamp() } else { row.stamp }
}

// Returns the rows in order of time. One with no instant left is dropped only if it's an exact copy
// or says zero for a time that never was.
fn place_rows(sheet: Sheet, convention: Convention, zone: WallClock) -> List<Placed> {
  clock = convention.timebase.clock(zone, sheet.first_stamp)
  var kept = Map<Int, Row>(), left_over = List<Row>()
  for at, found in placing.place(
    sheet.rows.map(row => stamp_of(row, convention)),
    clock,
    convention.edge,
  ) {
    if found is some(instant) {
      kept[instant] = sheet.rows[at]
    } else {
      left_over.push(sheet.rows[at])
    }
  }

  var repeats = List<Row>(), conflict: Row? = none
  for row in left_over {
    instants = placing.meanings(stamp_of(row, convention), clock, convention.edge)
    if instants.is_empty() {
      if row.figure != 0 or kept.is_empty() { fail Clash { kind: :skipped_time, row } }
      continue
    }

    repeats.push(row)
    is_copy = instants.any(instant => kept.get(instant)?.figure == row.figure)
    if not is_copy and conflict is none { conflict = row }
  }

  if repeated_hour(repeats, sheet.step, zone) is some(row) {
    fail Clash { kind: :repeated_hour, row }
  }

  if conflict is some(row) { fail Clash { kind: :two_values, row } }
  kept.map((instant, row) => Placed { instant, row }).sorted_by(it => it.instant)
}

// The clocks go back at night, when every reading is zero, so the second pass looks just like a
// copy. Two exports that overlap are told from it by repeating more than an hour, or another time.
fn repeated_hour(repeats: [Row], step: Step, zone: WallClock) -> Row? {
  sorted = repeats.sorted_by(row => row.stamp)
  var first = 0
  for at, row in sorted {
    if sorted.get(at + 1) is some(next) and next.stamp - row.stamp <= step { continue }
    minutes = row.stamp - sorted[first].stamp + step
    is_in_zone = placing.meanings(row.stamp, zone, :end).size > 1

    // This catches the hour when the wrong time zone has been chosen, too.
    is_small_hours = 1 <= row.stamp % day_minutes / hour <= 4
    if (minutes <= hour and is_in_zone) or (minutes == hour and is_small_hours) {
      return sorted[first]
    }

    first = at + 1
  }

  none
}

// A reading lasts until the one beside it, unless that's so far off that some must be missing.
fn lengths(instants: [Int], step: Step, edge: Edge) -> List<Length> {
  claim instants.is_empty() or are_lengths(result, instants, step, edge)

  distances = List.filled_by(max(instants.size - 1, 0), at => instants[at + 1] - instants[at])
  var found = List<Length>()
  while found.size < distances.size {
    invariant found.size <= distances.size
    invariant every at in 0..found.size { is_length(found[at], instants, at, step) }

    distance = distances[found.size]
    run = distances[found.size..].find_where(other => other != distance)
      else (distances.size - found.size)
    is_whole = 2 * distance < 3 * step or (run >= steady_run and distance <= hour)
    prove every at in found.size..found.size + run { distances[at] == distance }
    prove if run >= steady_run { is_steady(instants, found.size, found.size + run) }
    found.grow_by(run, if is_whole { distance } else { step })
  }

  // The outermost reading has nothing beside it, and is taken to be like the one next to it.
  match edge {
    :start => found.push(found.last() else step)
    :end => found.insert(0, found.first() else step)
  }

  found
}

spec fn are_lengths(minutes: [Length], instants: [Int], step: Step, edge: Edge) -> Bool {
  (outermost, beside) = if edge == :start { (instants.size - 1, instants.size - 2) } else { (0, 1) }
  minutes.size == instants.size > 0
    and minutes[outermost] == (if instants.size > 1 { Int(minutes[beside]) } else { Int(step) })
    and every at in 0..instants.size - 1 {
      is_length(minutes[if edge == :start { at } else { at + 1 }], instants, at, step)
    }
}

// The reading between the instants at `at` and `at + 1` isn't stretched over a missing one.
spec fn is_length(minutes: Int, instants: [Int], at: Int, step: Step) -> Bool {
  distance = instants[at + 1] - instants[at]
  if 2 * distance < 3 * step { return minutes == distance }
  minutes == step
    or (minutes == distance and distance <= hour and any from in 0..=at {
      any to in at + 1..instants.size { is_steady(instants, from, to) }
    })
}

spec fn is_steady(instants: [Int], from: Int, to: Int) -> Bool {
  0 <= from and from + steady_run <= to < instants.size and every at in from..to {
    instants[at + 1] - instants[at] == instants[from + 1] - instants[from]
  }
}
