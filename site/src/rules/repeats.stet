// Tells a repeated hour from copies, when the chosen clock has no room for it. The clocks go back
// at night, when every reading is zero, so the second pass looks just like a copy.
import tzdata
import ../reading/row { Row, Step }
import ./placed_rows { PlacedRows }
import ./placing
import ./wall_clock { WallClock, day_minutes, hour }

// The first line of a repeated hour among the rows that are left over.
pub fn first_without_room(placed: PlacedRows) -> Row? {
  claim if placed.left_over.is_empty() { result is none }

  find(placed, none)
}

// The same where those rows may be corrections, which get some leeway.
pub fn first_among_corrections(placed: PlacedRows) -> Row? {
  leeway = some(Leeway(placed.sheet.rows, placed.kept.map(it => it.row)))

  // One of the exports may run the other way, and its passes mustn't correct each other either.
  find(placed, leeway) else at_step_back(placed.sheet.rows.reversed(), placed, leeway)
}

fn find(placed: PlacedRows, leeway: Leeway?) -> Row? {
  if placed.left_over.is_empty() { return none }
  for _, round in rounds(placed) {
    if among_copies(round, placed.sheet.step, placed.zone, leeway) is some(row) { return row }
  }

  at_step_back(placed.sheet.rows, placed, leeway)
}

// An export that's pasted twice has its repeated hour four times, among a whole round of copies
// that would hide it. So each round is looked at by itself.
fn rounds(placed: PlacedRows) -> Map<Int, List<Row>> {
  var found = Map<Int, List<Row>>(), seen = Map<Int, Int>()
  for row in placed.left_over {
    stamp = row.stamp_by(placed.convention.timebase)
    instants = placed.meanings_of(row)
    if instants.is_empty() { continue }
    in_each_round = max(instants.count(instant => placed.row_at(instant)?.stamp == row.stamp), 1)
    earlier = seen.get(stamp) else 0
    found.get_or_insert(earlier / in_each_round, []).push(row)
    seen[stamp] = earlier + 1
  }

  found
}

// The first stamp and the length of each stretch that some zone's clocks show twice, in order.
const known_repeats: List<(Int, Int)> = repeats_of_every_zone()

fn repeats_of_every_zone() -> List<(Int, Int)> {
  var found = Set<(Int, Int)>()
  for zone in tzdata.names().filter_map(name => WallClock.named(name)) {
    for change in zone.changes {
      minutes = zone.offset_at(change.at - 1) - change.offset
      if minutes > 0 { found.add((change.at + change.offset, minutes)) }
    }
  }

  var sorted = List<(Int, Int)>()
  for repeat in found { sorted.push(repeat) }
  sorted.sorted()
}

// Whether some zone's clocks went back by `minutes`, to within a step before `stamp`.
fn is_repeated_somewhere(stamp: Int, minutes: Int, step: Step) -> Bool {
  from = known_repeats.partition_point(repeat => repeat.0 < stamp - step)
  to = known_repeats.partition_point(repeat => repeat.0 <= stamp)
  known_repeats[from..to].any(repeat => repeat.1 == minutes)
}

// What tells a few corrections from a repeated hour. The stamps in `kept_twice` got both passes.
// Wherever the lines come back to a stamp within an hour's range, `loops` has the end of that range
// by its start.
type Leeway { kept_twice: Set<Int>, loops: Map<Int, Int> }

fn Leeway.new(rows: [Row], kept: [Row]) -> Leeway {
  var kept_once = Set<Int>(), kept_twice = Set<Int>()
  for row in kept {
    if kept_once.has(row.stamp) { kept_twice.add(row.stamp) }
    kept_once.add(row.stamp)
  }

  var last_seen = Map<Int, Int>(), loops = Map<Int, Int>()
  for at, row in rows {
    if last_seen.get(row.stamp) is some(before)
        and short_range(rows[before..at]) is some((first, last)) {
      loops[first] = min(last, loops.get(first) else last)
    }

    last_seen[row.stamp] = at
  }

  Leeway { kept_twice, loops }
}

// The earliest stamp and the latest, if they're less than an hour apart.
fn short_range(rows: [Row]) -> (Int, Int)? {
  var first = rows[0].stamp, last = first
  for row in rows {
    (first, last) = (min(first, row.stamp), max(last, row.stamp))
    if last - first >= hour { return none }
  }

  (first, last)
}

// A logger repeats an hour without leaving it. But on a night when some clocks did go back, even
// lines that stand apart could be a second pass.
fn Leeway.allows(self, stretch: [Row], did_go_back: Bool) -> Bool {
  if stretch.any(row => @kept_twice.has(row.stamp)) { return true }
  end = stretch[stretch.size - 1].stamp
  not did_go_back and not stretch.any(row => @loops.get(row.stamp) is some(last) and last <= end)
}

// Finds it among the rows that were left over. Two exports that overlap are told from it by
// repeating more than an hour, or another time. Only a roof that takes corrections has `leeway`.
fn among_copies(copies: [Row], step: Step, zone: WallClock, leeway: Leeway?) -> Row? {
  sorted = copies.sorted_by(row => row.stamp)
  var first = 0
  for at, row in sorted {
    if sorted.get(at + 1) is some(next) and next.stamp - row.stamp <= step { continue }
    minutes = row.stamp - sorted[first].stamp + step
    is_in_zone = placing.meanings(row.stamp, zone, :end).size > 1
    did_go_back =
      (minutes <= hour and is_in_zone) or is_repeated_somewhere(sorted[first].stamp, minutes, step)

    // This catches a logger that changes on the wrong night, too.
    is_small_hours = 1 <= row.stamp % day_minutes / hour <= 4
    if (did_go_back or (minutes == hour and is_small_hours))
        and leeway?.allows(sorted[first..=at], did_go_back) != true {
      return sorted[first]
    }

    first = at + 1
  }

  none
}

// Finds it by where the export steps back in time, which shows even inside an overlap.
fn at_step_back(rows: [Row], placed: PlacedRows, leeway: Leeway?) -> Row? {
  step = placed.sheet.step
  stamps = rows.map(row => row.stamp_by(placed.convention.timebase))
  for at in 1..stamps.size {
    if stamps[at] > stamps[at - 1] { continue }
    if leeway?.allows_step_back(stamps, at, rows[at]) == true { continue }

    // In an overlap that has been sorted, every stamp comes twice.
    if stamps.get(at - 3) == stamps.get(at - 2) and stamps.get(at + 1) == stamps.get(at + 2) {
      continue
    }

    if is_repeated_somewhere(stamps[at], stamps[at - 1] + step - stamps[at], step)
        and rows[at - 1..=at].any(row => placed.meanings_of(row).size < 2) {
      return rows[at]
    }
  }

  none
}

// A repeated hour begins with a short step back, to a row from which the lines go round again.
fn Leeway.allows_step_back(self, stamps: [Int], at: Int, row: Row) -> Bool {
  stamps[at - 1] - stamps[at] >= hour or not @loops.has(row.stamp) or runs_backward(stamps, at)
}

// An export that runs the other way steps back at every line, or stands still in its own repeated
// hour.
fn runs_backward(stamps: [Int], at: Int) -> Bool {
  least = if stamps[at] == stamps[at - 1] { 1 } else { 0 }
  [at - 1, at + 1].any(it => 0 < it < stamps.size and least <= stamps[it - 1] - stamps[it] <= hour)
}
