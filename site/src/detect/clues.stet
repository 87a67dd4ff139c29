// What one export says about its own clock and edge, before it's compared with any other.
import ../reading/heading { mentions }
import ../reading/row { Row }
import ../reading/sheet { Sheet }
import ../rules/convention { Edge, Timebase }
import ../rules/wall_clock { Change, WallClock, day_minutes, hour }
import ./curve
import ./daylight
import ./reason { Reason }

// Evidence for some choices over the rest. One point is about what it takes to overturn a habit.
pub data Clue<T> { choices: List<T>, points: F64, reason: Reason }

pub fn points_for<T: Equal>(choice: T, clues: [Clue<T>]) -> F64 {
  var points = 0.0
  for clue in clues {
    if clue.choices.has(choice) { points += clue.points }
  }

  points
}

const conclusive = 100.0

// What the stamps themselves show. A running total's are counted in `sheet`, and its daylight is in
// its `rises`.
pub fn clock_clues(sheet: Sheet, zone: WallClock, rises: Sheet? = none) -> List<Clue<Timebase>> {
  if sheet.has_offsets() {
    return [Clue { choices: [:universal], points: conclusive, reason: :written_offsets }]
  }

  zone.changes.filter_map(change => clue_at(change, sheet, rises else sheet, zone))
}

// What an export does at one of the zone's clock changes.
fn clue_at(change: Change, sheet: Sheet, output: Sheet, zone: WallClock) -> Clue<Timebase>? {
  jump = change.offset - zone.offset_at(change.at - 1)
  stamp = change.at + min(change.offset, change.offset - jump)
  if jump == 0 or not (sheet.first_stamp <= stamp < sheet.last_stamp) { return none }

  day = stamp / day_minutes
  count = rows_between(sheet, stamp, stamp + hour + sheet.step).size
  around = [stamp - 2 * hour, stamp + 2 * hour].map(
    from => rows_between(sheet, from, from + hour + sheet.step).size
  )

  // The window is a step wider than the hour, since an end stamp may be on either side of it.
  if jump < 0
      and around.all(usual => count > usual)
      and has_repeats(rows_between(sheet, stamp, stamp + hour + 1)) {
    return Clue { choices: [:local], points: conclusive, reason: :repeats_hour(day) }
  }

  if jump > 0 and around.all(usual => usual - count >= jump / sheet.step and usual > count) {
    return Clue { choices: [:local], points: 10.0, reason: :skips_hour(day) }
  }

  // An export may leave out the night, or hide the change by dropping or padding an hour.
  moved = daylight.minutes_after(
    try midday_between(output, stamp, stamp + 5 * day_minutes),
    try midday_between(output, stamp - 5 * day_minutes, stamp),
  )
  if (moved - jump).abs() < moved.abs() {
    Clue { choices: [:local], points: 3.0, reason: :daylight_jumps(day) }
  } else {
    Clue { choices: [:universal, :winter], points: 3.0, reason: :daylight_steady(day) }
  }
}

fn rows_between(sheet: Sheet, from: Int, to: Int) -> List<Row> {
  sheet.rows.filter(row => from <= row.stamp < to)
}

fn has_repeats(rows: [Row]) -> Bool { Set.of(rows.map(row => row.stamp)).size < rows.size }

// Part of one day would be lopsided, so this needs light on more than one.
fn midday_between(sheet: Sheet, from: Int, to: Int) -> Int? {
  lit = rows_between(sheet, from, to).filter(row => row.figure > 0)
  if (try lit.last()).stamp - lit[0].stamp < day_minutes { return none }
  daylight.midday(lit.map(row => (row.stamp, Int(row.figure))), sheet.step)
}

// What an export says about its edge, supposing that it keeps `clock`.
pub fn edge_clues(sheet: Sheet, clock: WallClock, zone: WallClock) -> List<Clue<Edge>> {
  var clues = List<Clue<Edge>>()
  if mentions(sheet.stamp_heading, ["start", "starting", "begin", "beginning", "from", "von"]) {
    clues.push(Clue { choices: [:start], points: 4.0, reason: :heading(sheet.stamp_heading) })
  } else if mentions(sheet.stamp_heading, ["end", "ending", "until", "bis"]) {
    clues.push(Clue { choices: [:end], points: 4.0, reason: :heading(sheet.stamp_heading) })
  }

  fitting = Edge.all.filter(edge => covers_whole_days(sheet, edge, clock, zone))
  if not fitting.is_empty() {
    clues.push(Clue { choices: fitting, points: 2.0, reason: :whole_days })
  }

  clues
}

// People export whole days, which run from 00:00 to 23:45, or else from 00:15 to 24:00. Those may
// be the logger's days or the local ones, and in universal time India's begin at 18:30. Unless the
// readings are hourly, it's enough that the minutes past the hour are right.
fn covers_whole_days(sheet: Sheet, edge: Edge, clock: WallClock, zone: WallClock) -> Bool {
  minutes = sheet.last_stamp - sheet.first_stamp + sheet.step
  if minutes < day_minutes - hour or not [-hour, 0, hour].has(daylight.minutes_after(minutes, 0)) {
    return false
  }

  start = sheet.first_stamp - (if edge == :end { Int(sheet.step) } else { 0 })
  local_start = zone.stamp_at(curve.rough_instant(start, clock))
  period = if sheet.step < hour { hour } else { day_minutes }
  start % period == 0 or local_start % period == 0
}
