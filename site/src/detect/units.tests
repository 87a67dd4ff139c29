fn suggested(headings_and_peaks: [(Str, Str)]) -> List<(Unit, Bool)> {
  sheets = headings_and_peaks.map(
    ((heading, peak)) => Sheet.parse("t,{heading}\n2026-07-01 12:00,0\n2026-07-01 12:15,{peak}")
  )
  suggest(sheets).map(finding => (finding.choice, finding.is_guess))
}

test "a heading's unit is believed" {
  found =
    suggested([("ac_power_w", "1"), ("Ertrag [kWh]", "1"), ("Watt-hours", "1"), ("PV (kW)", "1")])
  expect found == [
    (Unit.watts, false),
    (Unit.kilowatt_hours, false),
    (Unit.watt_hours, false),
    (Unit.kilowatts, false),
  ]
}

test "without one, the unit makes the roof about as large as the others" {
  found = suggested([("kW", "20"), ("Power", "5.2"), ("value", "5100"), ("value", "19000")])
  expect found[1..] == [(Unit.kilowatts, false), (Unit.watt_hours, true), (Unit.watts, true)]
}

test "kilowatt-hours aren't kilowatts, however they're spelled" {
  expect suggested([("Energy (kW·h)", "1")]) == [(Unit.kilowatt_hours, false)]
}

test "megawatt-hours aren't taken for kilowatt-hours" {
  expect suggested([("Energy (MWh)", "0.004")]) fails _
}
