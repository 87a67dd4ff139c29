// What's promised of a roof whose later lines correct its earlier ones. `corrections.apply` claims
// all of it. The stages then keep their own promises for the rows that count.
import ../reading/row { Row }
import ../reading/sheet { Sheet }
import ./convention { Convention, Edge }
import ./corrections { Corrections }
import ./placing { Passes, are_both_passes, could_mean }
import ./row_promises { is_true_export, stamp_of, stamps_of }
import ./wall_clock { WallClock }

pub spec fn are_kept(
  found: Corrections,
  pasted: Sheet,
  convention: Convention,
  zone: WallClock,
) -> Bool {
  clock = convention.timebase.clock(zone, pasted.first_stamp)
  is_permutation(found.sheet.rows + found.copies + found.corrected, pasted.rows)
    and found.sheet.first_stamp == pasted.first_stamp
    and are_replaced(found, convention)
    and are_furthest_down(found.sheet.rows, pasted.rows, convention, clock)
    and has_both_passes(found.sheet.rows, pasted, convention, clock)
    and (found.sheet == pasted or not is_true_export(pasted, convention, zone))
}

// A line is left out only for one below it that has its stamp, and that counts.
pub spec fn are_replaced(found: Corrections, convention: Convention) -> Bool {
  (every row in found.copies {
    any later in found.sheet.rows {
      replaces(later, row, convention) and later.figure == row.figure
    }
  })
    and every row in found.corrected {
      any later in found.sheet.rows {
        replaces(later, row, convention) and later.figure != row.figure
      }
    }
}

spec fn replaces(later: Row, row: Row, convention: Convention) -> Bool {
  later.line >= row.line and stamp_of(later, convention) == stamp_of(row, convention)
}

// Outside the repeated hour, no line counts if one below it has its stamp.
pub spec fn are_furthest_down(
  counted: [Row],
  pasted: [Row],
  convention: Convention,
  clock: WallClock,
) -> Bool {
  every row in counted {
    is_repeated(stamp_of(row, convention), clock, convention.edge) or every other in pasted {
      other.line <= row.line or stamp_of(other, convention) != stamp_of(row, convention)
    }
  }
}

pub spec fn is_repeated(stamp: Int, clock: WallClock, edge: Edge) -> Bool {
  any early: Int {
    any late: Int {
      early < late
        and could_mean(stamp, early, clock, edge)
        and could_mean(stamp, late, clock, edge)
    }
  }
}

// A stamp that has both passes with the checkbox off still has two lines that count.
pub spec fn has_both_passes(
  counted: [Row],
  pasted: Sheet,
  convention: Convention,
  clock: WallClock,
) -> Bool {
  stamps = stamps_of(pasted, convention)
  every passes: Passes {
    if are_both_passes(stamps, passes, clock, convention.edge) {
      comes_twice(stamps[passes.first], counted, convention)
    }
  }
}

pub spec fn comes_twice(stamp: Int, rows: [Row], convention: Convention) -> Bool {
  any i, one in rows {
    any j, other in rows {
      i != j and stamp_of(one, convention) == stamp and stamp_of(other, convention) == stamp
    }
  }
}
