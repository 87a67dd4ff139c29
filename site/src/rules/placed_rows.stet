// Puts a sheet's rows in order of real time, and finds those that have no place in it.
import ../reading/row { Row }
import ../reading/sheet { Sheet }
import ./convention { Convention }
import ./placing { Passes }
import ./row_promises { accounts_for_rows, adds_nothing, is_true_export }
import ./wall_clock { WallClock }

pub data Placed { instant: Int, row: Row }

// `stamps` and `instants` have one for each of the sheet's rows. Those with an instant are `kept`,
// and the others are `left_over`.
pub type PlacedRows {
  pub readonly sheet: read Sheet,
  pub readonly convention: Convention,
  pub readonly zone: read WallClock,
  pub readonly clock: WallClock,
  pub readonly stamps: List<Int>,
  pub readonly instants: List<Int?>,
  pub readonly kept: List<Placed>,
  pub readonly left_over: List<Row>,
}
  claim @clock == @convention.timebase.clock(@zone, @sheet.first_stamp)
  claim @stamps == row_promises.stamps_of(@sheet, @convention)
  claim placing.is_placing(@instants, @stamps, @clock, @convention.edge)
  claim is_rising(@kept)
  claim if is_true_export(@sheet, @convention, @zone) { @left_over.is_empty() }
  claim if every row in @left_over { adds_nothing(row, @kept, @convention, @clock) } {
    accounts_for_rows(@kept, @left_over, @sheet, @convention, @zone)
  }

pub spec fn is_rising(kept: [Placed]) -> Bool {
  every at in 1..kept.size { kept[at - 1].instant < kept[at].instant }
}

pub fn PlacedRows.new(sheet: Sheet, convention: Convention, zone: WallClock) -> PlacedRows {
  claim result.sheet == sheet and result.convention == convention and result.zone == zone

  clock = convention.timebase.clock(zone, sheet.first_stamp)
  stamps = sheet.rows.map(row => row.stamp_by(convention.timebase))
  instants = placing.place(stamps, clock, convention.edge)
  (kept, left_over) = kept_and_left_over(sheet.rows, instants)
  prove stamps == row_promises.stamps_of(sheet, convention)
  prove every passes: Passes {
    if placing.are_both_passes(stamps, passes, clock, convention.edge) {
      instants[passes.first] == some(passes.early) and instants[passes.second] == some(passes.late)
    }
  } by {
    placing.keeps_both_passes(instants, stamps, passes, clock, convention.edge)
  }

  prove every times: List<Int> {
    if placing.could_be_times(stamps, times, clock, convention.edge) { left_over.is_empty() }
  } by {
    placing.keeps_a_true_export(instants, stamps, times, clock, convention.edge, stamps.size)
  }

  prove every at, found in instants {
    if found is none {
      row_promises.is_full(sheet.rows[at], kept, convention, clock)
    }
  } by {
    prove placing.is_placed_well(instants, at, stamps, clock, convention.edge)
  }

  PlacedRows { sheet, convention, zone, clock, stamps, instants, kept, left_over }
}

// Returns the rows that have an instant, in order of time, and those that have none.
fn kept_and_left_over(rows: [Row], instants: [Int?]) -> (List<Placed>, List<Row>) {
  proved require instants.size == rows.size
  proved require every at, found in instants {
    if found is some(instant) { placing.is_free(instants, at, instant) }
  }

  claim is_permutation(result.0.map(it => it.row) + result.1, rows)
  claim is_rising(result.0)
  claim every it in result.0 {
    any at, row in rows { it.row == row and instants[at] == some(it.instant) }
  }

  claim every row in result.1 {
    any at in 0..rows.size { rows[at] == row and instants[at] is none }
  }

  claim every at, row in rows {
    if instants[at] is some(instant) { result.0.has(Placed { instant, row }) }
  }

  var kept = List<Placed>(), left_over = List<Row>()
  for at, row in rows {
    invariant is_permutation(kept.map(it => it.row) + left_over, rows[..at])
    invariant every it in kept {
      any i in 0..at { it.row == rows[i] and instants[i] == some(it.instant) }
    }

    invariant every i in 0..kept.size {
      every j in 0..i { kept[i].instant != kept[j].instant }
    }

    if instants[at] is some(instant) {
      kept.push(Placed { instant, row })
    } else {
      left_over.push(row)
    }
  }

  kept.sort_by(it => it.instant)
  (kept, left_over)
}

// Each row is kept, or else is left out for a good reason.
pub spec fn PlacedRows.loses_nothing(self) -> Bool {
  accounts_for_rows(@kept, @left_over, @sheet, @convention, @zone)
}

// A row that's left over loses nothing if it's a copy, or has no energy for a time that never was.
// These are the first that has energy for such a time, and the first that's a second, different
// reading.
pub data Losses { in_skipped_hour: Row? = none, second_reading: Row? = none }

pub fn PlacedRows.losses(self) -> Losses {
  claim if @left_over.is_empty() { result == Losses {} }
  claim if result == Losses {} { @loses_nothing() }

  var second_reading: Row? = none
  for at, row in @left_over {
    invariant second_reading is not none
      or every done in @left_over[..at] { adds_nothing(done, @kept, @convention, @clock) }

    instants = @meanings_of(row)
    if instants.is_empty() {
      if @has_no_energy(row) and not @kept.is_empty() { continue }
      return Losses { in_skipped_hour: row, second_reading }
    }

    is_copy = instants.any(instant => @row_at(instant)?.figure == row.figure)
    if not is_copy and second_reading is none { second_reading = row }
  }

  Losses { second_reading }
}

pub fn PlacedRows.meanings_of(self, row: Row) -> List<Int> {
  placing.meanings(row.stamp_by(@convention.timebase), @clock, @convention.edge)
}

// A running total says so by repeating the reading before.
fn PlacedRows.has_no_energy(self, row: Row) -> Bool {
  if not @convention.unit.is_total { return row.figure == 0 }
  @kept.last_where(it => it.row.stamp < row.stamp)?.row.figure == row.figure
}

pub fn PlacedRows.row_at(self, instant: Int) -> Row? {
  found = try @kept.get(@kept.partition_point(it => it.instant < instant))
  if found.instant == instant { found.row } else { none }
}
