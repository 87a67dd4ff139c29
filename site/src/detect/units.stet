// Suggests whether an export has power or energy, and in what unit.
import ../reading/figure
import ../reading/heading { mentions, stated_unit }
import ../reading/sheet { Sheet }
import ../rules/convention { Unit }
import ../rules/wall_clock { hour }
import ./reason { Finding }

const typical_peak_watts = 6000.0

pub fn suggest(sheets: [Sheet]) -> List<Finding<Unit>> {
  known_peaks =
    sheets.filter_map(sheet => stated_unit(sheet.heading).map(unit => peak_watts(sheet, unit)))
  lit_peaks = known_peaks.filter(watts => watts > 0.0).sorted()
  reference = lit_peaks.get(lit_peaks.size / 2) else typical_peak_watts
  sheets.map(sheet => suggest_one(sheet, reference))
}

// Without a unit in its heading, a roof is taken to be about the size of the others.
fn suggest_one(sheet: Sheet, reference_watts: F64) -> Finding<Unit> {
  says_power = mentions(sheet.heading, ["power", "leistung"])
  says_energy = mentions(sheet.heading, ["energy", "yield", "ertrag"])
  is_kind_known = says_power != says_energy
  if stated_unit(sheet.heading) is some(unit) {
    is_guess = is_kind_known and unit.is_power != says_power
    return Finding { choice: unit, reasons: [:heading(sheet.heading)], is_guess }
  }

  possible = Unit.all.filter(
    unit => not unit.is_total and (not is_kind_known or unit.is_power == says_power)
  )
  choice = possible.min_by(
    unit => (max(peak_watts(sheet, unit), 0.001) / reference_watts).ln().abs()
  ) else panic("each kind has a unit")
  var finding = Finding {
    choice,
    reasons: [:peak(peak_watts(sheet, choice).to_int_clamped())],
    is_guess: not is_kind_known,
  }

  if is_kind_known { finding.reasons.insert(0, :heading(sheet.heading)) }
  finding
}

fn peak_watts(sheet: Sheet, unit: Unit) -> F64 {
  largest = F64(sheet.rows.map(row => Int(row.figure)).max() else 0) / F64(figure.one)
  scale = if unit is :kilowatts | :kilowatt_hours { 1000.0 } else { 1.0 }
  largest * scale * (if unit.is_power { 1.0 } else { F64(hour) / F64(sheet.step) })
}
