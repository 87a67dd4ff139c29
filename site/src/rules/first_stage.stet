// Takes a sheet through the first stage, to spans of real time. Every check that can hold a roof
// back is made from here, in the order that it's written, and the first to fail gives the reason.
import ../reading/row { Row, sum_of }
import ../reading/sheet { Sheet }
import ./clash { Clash, ClashKind }
import ./convention { Convention, Unit }
import ./correction_promises
import ./corrections { Corrections }
import ./energy { most_energy }
import ./overlaps/other_interval
import ./overlaps/other_stamps
import ./overlaps/pasted_lines { PastedLines }
import ./placed_rows { Placed, PlacedRows }
import ./placing
import ./repeats
import ./rise_promises { are_possible, keeps_size, never_falls }
import ./rises
import ./roof_size { RoofSize }
import ./row_promises { is_true_export }
import ./shift { Shifted }
import ./wall_clock { WallClock }

// A roof that's held back isn't on the timeline, since it would lose a reading there.
pub type Standing = shifted(Shifted) | held_back(Clash)

// There are corrections only if `later_lines_correct`, and no check holds the roof back before
// they're made.
pub fn run(
  sheet: Sheet,
  convention: Convention,
  zone: WallClock,
  size: RoofSize?,
  later_lines_correct: Bool,
) -> (Corrections?, Standing) {
  require not convention.unit.is_total or convention.edge == :start
  claim if not later_lines_correct { result.0 is none }
  claim if later_lines_correct and result.1 is :shifted(_) {
    result.0 is some(found) and correction_promises.are_kept(found, sheet, convention, zone)
  }

  claim if result.1 is :shifted(shifted) {
    keeps_promises(shifted, counted(sheet, result.0), size, convention, zone)
      and has_its_sign(sheet, convention.unit)
  }

  // An export that a logger wrote by this convention is held back only for its amounts.
  claim if is_true_export(sheet, convention, zone) and result.1 is :held_back(clash) {
    is_for_amounts(clash.kind, sheet, convention.unit, size)
  }

  pasted = PlacedRows(sheet, convention, zone)
  if not later_lines_correct { return (none, standing_as_pasted(pasted, size)) }
  if pasted.left_over.is_empty() {
    return (Corrections { sheet }, standing_as_pasted(pasted, size))
  }

  found = correct(pasted) catch clash { return (none, :held_back(clash)) }
  shifted = shift_corrected(sheet, PlacedRows(found.sheet, convention, zone), size) catch clash {
    return (found, :held_back(clash))
  }

  (found, :shifted(shifted))
}

// The sheet, less any lines that later ones replace.
pub fn counted(sheet: Sheet, found: Corrections?) -> read Sheet {
  if found is some(made) { made.sheet } else { sheet }
}

fn standing_as_pasted(pasted: PlacedRows, size: RoofSize?) -> Standing {
  Standing.shifted(shift_as_pasted(pasted, size)) catch clash { Standing.held_back(clash) }
}

// With corrections off, or with nothing to correct, every check goes by every line.
fn shift_as_pasted(pasted: PlacedRows, size: RoofSize?) -> Shifted {
  claim if succeeds {
    keeps_promises(result, pasted.sheet, size, pasted.convention, pasted.zone)
      and has_its_sign(pasted.sheet, pasted.convention.unit)
  }

  check_sign(pasted.sheet, pasted.convention.unit)
  check_overlaps(pasted)
  losses = pasted.losses()
  hold_back(:skipped_time, losses.in_skipped_hour)
  hold_back(:repeated_hour, repeats.first_without_room(pasted))
  hold_back(:two_values, losses.second_reading)
  measure(pasted, size)
}

// With corrections on, these checks go by every line, since the order of the lines is what shows an
// overlap or a repeated hour.
fn correct(pasted: PlacedRows) -> Corrections {
  proved require not pasted.left_over.is_empty()

  check_overlaps(pasted)
  hold_back(:repeated_hour, repeats.first_among_corrections(pasted))

  // This fails with :unclear_correction for a line that could correct either pass.
  corrections.apply(pasted)
}

// The rest go by the lines that count, though the sign of all the lines is checked first.
fn shift_corrected(pasted: Sheet, counting: PlacedRows, size: RoofSize?) -> Shifted {
  claim if succeeds {
    keeps_promises(result, counting.sheet, size, counting.convention, counting.zone)
      and has_its_sign(pasted, counting.convention.unit)
  }

  check_sign(pasted, counting.convention.unit)
  if not counting.convention.unit.is_total and sum_of(counting.sheet.rows) < 0 {
    hold_back(:corrected_below_zero, counting.sheet.rows[0])
  }

  losses = counting.losses()
  hold_back(:skipped_time, losses.in_skipped_hour)
  hold_back(:unclear_correction, losses.second_reading)
  measure(counting, size)
}

// The amounts are checked last, either way.
fn measure(placed: PlacedRows, size: RoofSize?) -> Shifted {
  proved require placed.loses_nothing()
  claim if succeeds {
    keeps_promises(result, placed.sheet, size, placed.convention, placed.zone)
  }

  unit = placed.convention.unit
  if unit.is_total {
    if placed.kept.size < 2 { hold_back(:one_reading, placed.sheet.rows[0]) }
    check_rises(placed.kept, unit, size)
    return rises.take_rises(placed)
  }

  shifted = shift.shift(placed)
  if size is some(known)
      and roof_size.first_over(shifted.spans, unit, known) is some((row, watts)) {
    hold_back(:over_size(watts), row)
  }

  hold_back(:too_large, shifted.spans.first_where(span => span.energy.abs() > most_energy)?.row)
  shifted
}

// Only a column that keeps rising can get here with a sum below zero, as a meter may have.
fn check_sign(sheet: Sheet, unit: Unit) {
  if sheet.keeps_rising and not unit.is_total and sum_of(sheet.rows) < 0 {
    hold_back(:negative_output, sheet.rows[0])
  }
}

fn check_overlaps(pasted: PlacedRows) {
  claim if is_true_export(pasted.sheet, pasted.convention, pasted.zone) { succeeds }

  PlacedRows { sheet, convention, clock, stamps, instants, .. } = pasted
  if placing.are_in_order(stamps, instants, clock, convention.edge) { return }
  lines = PastedLines(pasted)
  hold_back(:overlap, other_stamps.first_overlap(lines))

  // A meter's rises add up to the same, however often it's read.
  if convention.unit.is_total { return }
  found = other_interval.first_overlap(lines, sheet.skipped_lines, convention.edge)
  hold_back(:other_interval, found)
}

// A fall comes first, since the rise after a stray zero would look too large.
fn check_rises(readings: [Placed], unit: Unit, size: RoofSize?) {
  proved require unit.is_total
  spec is_sound = never_falls(readings) and keeps_size(readings, unit, size)
  claim if succeeds { is_sound }
  claim if is_sound and are_possible(readings, unit) { succeeds }
  claim succeeds or fails Clash { kind: :falls | :over_size(_) | :too_large, .. }

  hold_back(:falls, rises.first_fall(readings))
  if size is some(known) and rises.first_over_size(readings, unit, known) is some((row, watts)) {
    hold_back(:over_size(watts), row)
  }

  hold_back(:too_large, rises.first_too_large(readings, unit))
}

// Fails if there's a row to name.
fn hold_back(kind: ClashKind, found: Row?) {
  if found is some(row) { fail Clash { kind, row } }
}

pub spec fn keeps_promises(
  shifted: Shifted,
  sheet: Sheet,
  size: RoofSize?,
  convention: Convention,
  zone: WallClock,
) -> Bool {
  opaque

  if convention.unit.is_total {
    rise_promises.are_kept(shifted, sheet, convention, zone, size)
  } else {
    row_promises.are_kept(shifted, sheet, convention, zone)
      and roof_size.is_kept(shifted.spans, convention.unit, size)
      and shifted.meter is none
  }
}

spec fn has_its_sign(sheet: Sheet, unit: Unit) -> Bool {
  unit.is_total or not sheet.keeps_rising or sheet.rows.sum(row => row.figure) >= 0
}

spec fn is_for_amounts(kind: ClashKind, sheet: Sheet, unit: Unit, size: RoofSize?) -> Bool {
  match kind {
    :too_large => true
    :over_size(_) => size is not none
    :falls => unit.is_total
    :one_reading => unit.is_total and sheet.rows.size < 2
    :negative_output => not has_its_sign(sheet, unit)
    else => false
  }
}
