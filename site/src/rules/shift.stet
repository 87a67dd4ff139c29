// The first stage: turns an export's rows into spans of real time, each with its energy.
import ../reading/sheet { Row, Sheet }
import ./clash { Clash }
import ./convention { Convention, Unit }
import ./energy { Length, Reading, watt_hour, worth }
import ./intervals { lengths }
import ./overlaps
import ./placing { Passes }
import ./repeats { Leeway }
import ./rises { Meter }
import ./roof_size { RoofSize }
import ./row_promises
import ./wall_clock { WallClock }

// `start` is an instant, and `row` is the export's row that it was made from.
pub data Span {
  start: Int,
  minutes: Length,
  energy: Int,
  row: Row = Row { line: 0, stamp: 0, figure: 0 },
}

pub fn Span.end(self) -> Int { @start + @minutes }

// `left_out` has the rows that had nothing to add. Only a running total has a `meter`.
pub data Shifted { spans: List<Span>, left_out: List<Row>, meter: Meter? = none }

// No roof makes 100 MWh in one reading, and under this limit no total can overflow.
pub const most_energy = 100_000_000 * watt_hour

pub data Placed { instant: Int, row: Row }

pub fn shift(
  sheet: Sheet,
  convention: Convention,
  zone: WallClock,
  size: RoofSize? = none,
) -> Shifted {
  require not convention.unit.is_total
  claim if succeeds { result.meter is none }
  claim if succeeds { row_promises.are_kept(result, sheet, convention, zone) }
  claim if succeeds { roof_size.is_kept(result.spans, convention.unit, size) }

  // An export that a logger wrote by this convention is held back only for an impossible amount.
  claim if row_promises.is_true_export(sheet, convention, zone) {
    succeeds
      or fails Clash { kind: :too_large, .. }
      or (size is not none and fails Clash { kind: :over_size(_), .. })
  }

  (placed, left_out) = place_rows(sheet, convention, zone)
  minutes = lengths(placed.map(it => it.instant), sheet.step, convention.edge)
  readings = List.filled_by(placed.size, at => Reading {
    figure: placed[at].row.figure,
    minutes: minutes[at],
  })

  var spans = List<Span>()
  converted = energy.energies(readings, convention.unit)
  for at, energy in converted {
    invariant spans.size == at
    invariant every i in 0..at {
      spans[i].row == placed[i].row
        and row_promises.stamped(spans[i], convention.edge) == placed[i].instant
        and spans[i].minutes == minutes[i]
        and spans[i].energy == converted[i]
    }

    invariant spans.sum(span => span.energy) == converted[..at].sum()
    invariant spans.sum(span => worth(span.row.figure, span.minutes, convention.unit))
      == readings[..at].sum(it => worth(it.figure, it.minutes, convention.unit))

    Placed { instant, row } = placed[at]
    start = if convention.edge == :start { instant } else { instant - minutes[at] }
    spans.push(Span { start, minutes: minutes[at], energy, row })
  }

  if size is some(known) { roof_size.enforce(spans, convention.unit, known) }
  if spans.first_where(span => span.energy.abs() > most_energy) is some(span) {
    fail Clash { kind: :too_large, row: span.row }
  }

  prove row_promises.placed_of(spans, convention.edge) == placed
  prove spans.map(span => row_promises.stamped(span, convention.edge))
    == placed.map(it => it.instant)
  prove spans.is_empty() or spans.map(span => span.minutes) == minutes
  Shifted { spans, left_out }
}

// Returns the rows in order of time, and those that are left out. One with no instant left is left
// out only if it's an exact copy or has no energy for a time that never was.
pub fn place_rows(
  sheet: Sheet,
  convention: Convention,
  zone: WallClock,
) -> (List<Placed>, List<Row>) {
  claim if succeeds {
    row_promises.accounts_for_rows(result.0, result.1, sheet, convention, zone)
  }

  claim if succeeds { is_rising(result.0) }
  claim if row_promises.is_true_export(sheet, convention, zone) { succeeds }

  clock = convention.timebase.clock(zone, sheet.first_stamp)
  stamps = sheet.rows.map(row => row.stamp_by(convention.timebase))
  instants = placing.place(stamps, clock, convention.edge)
  (kept, left_over) = divide(sheet.rows, instants)
  prove stamps == row_promises.stamps_of(sheet, convention)
  prove every passes: Passes {
    if placing.are_both_passes(stamps, passes, clock, convention.edge) {
      instants[passes.first] == some(passes.early) and instants[passes.second] == some(passes.late)
    }
  } by {
    placing.keeps_both_passes(instants, stamps, passes, clock, convention.edge)
  }

  prove every times: List<Int> {
    if placing.could_be_times(stamps, times, clock, convention.edge) { left_over.is_empty() }
  } by {
    placing.keeps_a_true_export(instants, stamps, times, clock, convention.edge, stamps.size)
  }

  prove every at, found in instants {
    if found is none {
      row_promises.is_full(sheet.rows[at], kept, convention, clock)
    }
  } by {
    prove placing.is_placed_well(instants, at, stamps, clock, convention.edge)
  }

  if not sheet.is_corrected { check_overlap(sheet, stamps, instants, convention, clock) }

  check_left_over(left_over, kept, sheet, convention, clock, zone)
  (kept, left_over)
}

// These two checks go by how the lines were pasted, so a sheet has them before it's corrected, and
// not after. `instants` is what `placing.place` made of its stamps.
pub fn check_as_pasted(
  sheet: Sheet,
  stamps: [Int],
  instants: [Int?],
  convention: Convention,
  clock: WallClock,
  zone: WallClock,
) {
  proved require placing.is_placing(instants, stamps, clock, convention.edge)
  proved require stamps.size == sheet.rows.size

  check_overlap(sheet, stamps, instants, convention, clock)
  (kept, left_over) = divide(sheet.rows, instants)
  leeway = Leeway(sheet.rows, kept.map(it => it.row))
  check_repeats(left_over, kept, sheet, convention, clock, zone, leeway: leeway)

  // One of the exports may run the other way, and its passes mustn't correct each other either.
  if repeats.at_step_back(sheet.rows.reversed(), sheet.step, convention, clock, leeway)
      is some(row) {
    fail Clash { kind: :repeated_hour, row }
  }
}

fn check_overlap(
  sheet: Sheet,
  stamps: [Int],
  instants: [Int?],
  convention: Convention,
  clock: WallClock,
) {
  proved require placing.is_placing(instants, stamps, clock, convention.edge)

  if placing.are_in_order(stamps, instants, clock, convention.edge) { return }
  if overlaps.first_line(sheet.rows, instants, sheet.step) is some(row) {
    fail Clash { kind: :overlap, row }
  }

  // A meter's rises add up to the same, however often it's read.
  if not convention.unit.is_total
      and overlaps.first_at_other_interval(sheet, instants, convention.edge) is some(row) {
    fail Clash { kind: :other_interval, row }
  }
}

// Returns the rows that have an instant, in order of time, and those that have none.
fn divide(rows: [Row], instants: [Int?]) -> (List<Placed>, List<Row>) {
  proved require instants.size == rows.size
  proved require every at, found in instants {
    if found is some(instant) { placing.is_free(instants, at, instant) }
  }

  claim is_permutation(result.0.map(it => it.row) + result.1, rows)
  claim is_rising(result.0)
  claim every it in result.0 {
    any at, row in rows { it.row == row and instants[at] == some(it.instant) }
  }

  claim every row in result.1 {
    any at in 0..rows.size { rows[at] == row and instants[at] is none }
  }

  claim every at, row in rows {
    if instants[at] is some(instant) { result.0.has(Placed { instant, row }) }
  }

  var kept = List<Placed>(), left_over = List<Row>()
  for at, row in rows {
    invariant is_permutation(kept.map(it => it.row) + left_over, rows[..at])
    invariant every it in kept {
      any i in 0..at { it.row == rows[i] and instants[i] == some(it.instant) }
    }

    invariant every i in 0..kept.size {
      every j in 0..i { kept[i].instant != kept[j].instant }
    }

    if instants[at] is some(instant) {
      kept.push(Placed { instant, row })
    } else {
      left_over.push(row)
    }
  }

  kept.sort_by(it => it.instant)
  (kept, left_over)
}

pub spec fn is_rising(kept: [Placed]) -> Bool {
  every at in 1..kept.size { kept[at - 1].instant < kept[at].instant }
}

// Fails unless each row that's left over is a copy, or is in the skipped hour with no energy.
fn check_left_over(
  left_over: [Row],
  kept: [Placed],
  sheet: Sheet,
  convention: Convention,
  clock: WallClock,
  zone: WallClock,
) {
  claim if left_over.is_empty() { succeeds }
  claim if succeeds {
    every row in left_over { row_promises.adds_nothing(row, kept, convention, clock) }
  }

  var conflict: Row? = none
  for at, row in left_over {
    invariant conflict is not none
      or every done in left_over[..at] { row_promises.adds_nothing(done, kept, convention, clock) }

    instants = placing.meanings(row.stamp_by(convention.timebase), clock, convention.edge)
    if instants.is_empty() {
      if not has_no_energy(row, kept, convention.unit) or kept.is_empty() {
        fail Clash { kind: :skipped_time, row }
      }

      continue
    }

    is_copy = instants.any(instant => row_at(kept, instant)?.figure == row.figure)
    if not is_copy and conflict is none { conflict = row }
  }

  if not sheet.is_corrected {
    check_repeats(left_over, kept, sheet, convention, clock, zone)
  }

  if conflict is some(row) {
    fail Clash { kind: if sheet.is_corrected { :unclear_correction } else { :two_values }, row }
  }
}

// Fails if the rows that are left over look like a repeated hour that this clock has no room for.
fn check_repeats(
  left_over: [Row],
  kept: [Placed],
  sheet: Sheet,
  convention: Convention,
  clock: WallClock,
  zone: WallClock,
  leeway: Leeway? = none,
) {
  // An export that's pasted twice has its repeated hour four times, among a whole round of copies
  // that would hide it. So each round is looked at by itself.
  var rounds = Map<Int, List<Row>>(), seen = Map<Int, Int>()
  for row in left_over {
    stamp = row.stamp_by(convention.timebase)
    instants = placing.meanings(stamp, clock, convention.edge)
    if instants.is_empty() { continue }
    in_each_round = max(instants.count(instant => row_at(kept, instant)?.stamp == row.stamp), 1)
    earlier = seen.get(stamp) else 0
    rounds.get_or_insert(earlier / in_each_round, []).push(row)
    seen[stamp] = earlier + 1
  }

  for _, round in rounds {
    if repeats.among_copies(round, sheet.step, zone, leeway) is some(row) {
      fail Clash { kind: :repeated_hour, row }
    }
  }

  if not left_over.is_empty()
      and repeats.at_step_back(sheet.rows, sheet.step, convention, clock, leeway) is some(row) {
    fail Clash { kind: :repeated_hour, row }
  }
}

// A running total says so by repeating the reading before.
fn has_no_energy(row: Row, kept: [Placed], unit: Unit) -> Bool {
  if not unit.is_total { return row.figure == 0 }
  kept.last_where(it => it.row.stamp < row.stamp)?.row.figure == row.figure
}

fn row_at(kept: [Placed], instant: Int) -> Row? {
  found = try kept.get(kept.partition_point(it => it.instant < instant))
  if found.instant == instant { found.row } else { none }
}
