// What the first stage promises about an export's rows. `first_stage.run` claims all of it.
import ../reading/row { Row, Step }
import ../reading/sheet { Sheet }
import ./convention { Convention, Edge, Unit }
import ./energy { Length, milliwatt_hour, worth }
import ./intervals { steady_run }
import ./placed_rows { Placed }
import ./placing { Passes, are_both_passes, could_be_times, could_mean }
import ./shift { Shifted, Span }
import ./wall_clock { WallClock }

pub spec fn are_kept(
  shifted: Shifted,
  sheet: Sheet,
  convention: Convention,
  zone: WallClock,
) -> Bool {
  (spans, edge) = (shifted.spans, convention.edge)
  accounts_for_rows(placed_of(spans, edge), shifted.left_out, sheet, convention, zone)
    and has_energies(spans, convention.unit)
    and are_in_order(spans)
    and (every span in spans { stamped(span, edge) <= Int.max_value() })
    and (spans.is_empty()
      or are_lengths(
        spans.map(span => span.minutes),
        spans.map(span => stamped(span, edge)),
        sheet.step,
        edge,
      ))
}

// The instant that a span's stamp stands for.
pub spec fn stamped(span: Span, edge: Edge) -> Int {
  if edge == :start { span.start } else { span.start + span.minutes }
}

pub spec fn placed_of(spans: [Span], edge: Edge) -> [Placed] {
  spans.map(span => Placed {
    instant: stamped(span, edge).clamp(Int.min_value(), Int.max_value()),
    row: span.row,
  })
}

pub spec fn stamp_of(row: Row, convention: Convention) -> Int {
  row.stamp - (if convention.timebase == :universal { row.offset else 0 } else { 0 })
}

pub spec fn stamps_of(sheet: Sheet, convention: Convention) -> [Int] {
  sheet.rows.map(row => stamp_of(row, convention))
}

// Each row is either kept, once and at a time that its stamp could mean, or else left out for a
// good reason.
pub spec fn accounts_for_rows(
  kept: [Placed],
  left_out: [Row],
  sheet: Sheet,
  convention: Convention,
  zone: WallClock,
) -> Bool {
  clock = convention.timebase.clock(zone, sheet.first_stamp)
  is_permutation(kept.map(it => it.row) + left_out, sheet.rows)
    and (every it in kept {
      could_mean(stamp_of(it.row, convention), it.instant, clock, convention.edge)
    })
    and (every row in left_out {
      adds_nothing(row, kept, convention, clock) and is_full(row, kept, convention, clock)
    })
    and has_both_passes(kept, sheet, convention, clock)
    and (left_out.is_empty() or not is_true_export(sheet, convention, zone))
}

// The row has no energy for a time that never was, or else just what a kept row says for its time.
pub spec fn adds_nothing(
  row: Row,
  kept: [Placed],
  convention: Convention,
  clock: WallClock,
) -> Bool {
  stamp = stamp_of(row, convention)
  is_skipped = every instant: Int { not could_mean(stamp, instant, clock, convention.edge) }
  is_copy = any it in kept {
    could_mean(stamp, it.instant, clock, convention.edge) and it.row.figure == row.figure
  }

  is_idle = if convention.unit.is_total {
    repeats_the_one_before(row, kept)
  } else {
    row.figure == 0
  }

  (is_skipped and is_idle) or is_copy
}

spec fn repeats_the_one_before(row: Row, kept: [Placed]) -> Bool {
  any at, it in kept {
    it.row.stamp < row.stamp
      and it.row.figure == row.figure
      and every later in kept[at + 1..] { later.row.stamp >= row.stamp }
  }
}

// Every instant that the row's stamp could mean has a reading. So in the repeated hour, a row is a
// copy only if both passes are there without it.
pub spec fn is_full(row: Row, kept: [Placed], convention: Convention, clock: WallClock) -> Bool {
  every instant: Int {
    if could_mean(stamp_of(row, convention), instant, clock, convention.edge) {
      any it in kept { it.instant == instant }
    }
  }
}

spec fn has_both_passes(
  kept: [Placed],
  sheet: Sheet,
  convention: Convention,
  clock: WallClock,
) -> Bool {
  every passes: Passes {
    if are_both_passes(stamps_of(sheet, convention), passes, clock, convention.edge) {
      kept.has(Placed { instant: passes.early, row: sheet.rows[passes.first] })
        and kept.has(Placed { instant: passes.late, row: sheet.rows[passes.second] })
    }
  }
}

// A logger that keeps this convention could have written these rows, in this order.
pub spec fn is_true_export(sheet: Sheet, convention: Convention, zone: WallClock) -> Bool {
  clock = convention.timebase.clock(zone, sheet.first_stamp)
  any times: List<Int> {
    could_be_times(stamps_of(sheet, convention), times, clock, convention.edge)
  }
}

// Each span has its own row's energy to within a milliwatt-hour, and so have they all together.
pub spec fn has_energies(spans: [Span], unit: Unit) -> Bool {
  spans.sum(span => span.energy)
      == spans.sum(span => worth(span.row.figure, span.minutes, unit)).floor_div(milliwatt_hour)
    and every span in spans {
      (span.energy * milliwatt_hour - worth(span.row.figure, span.minutes, unit)).abs()
        < milliwatt_hour
    }
}

// No minute is counted twice.
pub spec fn are_in_order(spans: [Span]) -> Bool {
  every at in 1..spans.size {
    spans[at - 1].start + spans[at - 1].minutes <= spans[at].start
  }
}

// A reading lasts until the one beside it, and the outermost is like the one next to it.
pub spec fn are_lengths(minutes: [Length], instants: [Int], step: Step, edge: Edge) -> Bool {
  (outermost, beside) = if edge == :start { (instants.size - 1, instants.size - 2) } else { (0, 1) }
  minutes.size == instants.size > 0
    and minutes[outermost] == (if instants.size > 1 { Int(minutes[beside]) } else { Int(step) })
    and every at in 0..instants.size - 1 {
      is_length(minutes[if edge == :start { at } else { at + 1 }], instants, at, step)
    }
}

// The reading between the instants at `at` and `at + 1` isn't stretched over a missing one.
pub spec fn is_length(minutes: Int, instants: [Int], at: Int, step: Step) -> Bool {
  distance = instants[at + 1] - instants[at]
  any interval: Step {
    is_interval(interval, instants, at, step)
      and minutes == if 2 * distance < 3 * interval { distance } else { interval }
  }
}

// It's the usual interval, or the one that the nearest steady runs on both sides of `at` keep.
pub spec fn is_interval(interval: Step, instants: [Int], at: Int, step: Step) -> Bool {
  interval == step or any before in 0..=at {
    any after in at..instants.size - 1 { are_nearest_runs(interval, instants, before, after) }
  }
}

// Both are in steady runs of this interval, and there's no other steady run between them.
pub spec fn are_nearest_runs(interval: Step, instants: [Int], before: Int, after: Int) -> Bool {
  is_steady_at(interval, instants, before)
    and is_steady_at(interval, instants, after)
    and every between in before + 1..after { is_unsteady_at(instants, between) }
}

pub spec fn is_unsteady_at(instants: [Int], at: Int) -> Bool {
  every interval: Step { not is_steady_at(interval, instants, at) }
}

pub spec fn is_steady_at(interval: Step, instants: [Int], at: Int) -> Bool {
  0 <= at < instants.size - 1
    and instants[at + 1] - instants[at] == interval
    and any from in 0..=at {
      any to in at + 1..instants.size { is_steady(instants, from, to) }
    }
}

pub spec fn is_steady(instants: [Int], from: Int, to: Int) -> Bool {
  0 <= from and from + steady_run <= to < instants.size and every at in from..to {
    instants[at + 1] - instants[at] == instants[from + 1] - instants[from]
  }
}
