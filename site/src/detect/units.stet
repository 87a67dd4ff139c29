// Suggests whether an export has power, energy or a running total, and in what unit.
import ../reading/figure
import ../reading/heading { mentions, stated_total, stated_unit }
import ../reading/sheet { Sheet }
import ../rules/convention { Unit }
import ../rules/wall_clock { hour }
import ./reason { Finding }
import ./rough_rises

const typical_peak_watts = 6000.0

// `are_totals` says which of the sheets are being read as running totals.
pub fn suggest(sheets: [Sheet], are_totals: [Bool]) -> List<Finding<Unit>> {
  var known_peaks = List<F64>()
  for at, sheet in sheets {
    stated = if are_totals[at] { stated_total(sheet.heading) } else { stated_unit(sheet.heading) }
    if stated is some(unit) { known_peaks.push(peak_watts(sheet, unit)) }
  }

  lit_peaks = known_peaks.filter(watts => watts > 0.0).sorted()
  reference = lit_peaks.get(lit_peaks.size / 2) else typical_peak_watts
  sheets.map(sheet => if sheet.keeps_rising {
    suggest_total(sheet, reference)
  } else {
    suggest_one(sheet, reference)
  })
}

fn suggest_total(sheet: Sheet, reference_watts: F64) -> Finding<Unit> {
  if stated_total(sheet.heading) is some(choice) {
    return Finding { choice, reasons: [:keeps_rising, :heading(sheet.heading)], is_guess: false }
  }

  choice = nearest_in_size(Unit.all.filter(unit => unit.is_total), sheet, reference_watts)
  peak = peak_watts(sheet, choice).to_int_clamped()
  Finding { choice, reasons: [:keeps_rising, :peak(peak)], is_guess: true }
}

// Without a unit in its heading, a roof is taken to be about the size of the others.
fn suggest_one(sheet: Sheet, reference_watts: F64) -> Finding<Unit> {
  says_power = mentions(sheet.heading, ["power", "leistung"])
  says_energy = mentions(sheet.heading, ["energy", "yield", "ertrag"])
  is_kind_known = says_power != says_energy
  if stated_unit(sheet.heading) is some(unit) {
    is_guess = is_kind_known and unit.is_power != says_power
    return Finding { choice: unit, reasons: [:heading(sheet.heading)], is_guess }
  }

  possible = Unit.all.filter(
    unit => not unit.is_total and (not is_kind_known or unit.is_power == says_power)
  )
  choice = nearest_in_size(possible, sheet, reference_watts)
  var finding = Finding {
    choice,
    reasons: [:peak(peak_watts(sheet, choice).to_int_clamped())],
    is_guess: not is_kind_known,
  }

  if is_kind_known { finding.reasons.insert(0, :heading(sheet.heading)) }
  finding
}

fn nearest_in_size(units: [Unit], sheet: Sheet, reference_watts: F64) -> Unit {
  units.min_by(unit => (max(peak_watts(sheet, unit), 0.001) / reference_watts).ln().abs())
    else panic("each kind has a unit")
}

fn peak_watts(sheet: Sheet, unit: Unit) -> F64 {
  rows = if unit.is_total { rough_rises.of(sheet).rows } else { sheet.rows }
  largest = F64(rows.map(row => Int(row.figure)).max() else 0) / F64(figure.one)
  scale = if unit is :kilowatts | :kilowatt_hours | :total_kilowatt_hours { 1000.0 } else { 1.0 }
  largest * scale * (if unit.is_power { 1.0 } else { F64(hour) / F64(sheet.step) })
}
