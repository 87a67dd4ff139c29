fn suggested(headings_and_peaks: [(Str, Str)]) -> List<(Unit, Bool)> {
  sheets = headings_and_peaks.map(
    ((heading, peak)) => Sheet.parse("t,{heading}\n2026-07-01 12:00,0\n2026-07-01 12:15,{peak}")
  )
  suggest(sheets, sheets.map(_ => false)).map(finding => (finding.choice, finding.is_guess))
}

test "a heading's unit is believed" {
  found =
    suggested([("ac_power_w", "1"), ("Ertrag [kWh]", "1"), ("Watt-hours", "1"), ("PV (kW)", "1")])
  expect found == [
    (Unit.watts, false),
    (Unit.kilowatt_hours, false),
    (Unit.watt_hours, false),
    (Unit.kilowatts, false),
  ]
}

test "without one, the unit makes the roof about as large as the others" {
  found = suggested([("kW", "20"), ("Power", "5.2"), ("value", "5100"), ("value", "19000")])
  expect found[1..] == [(Unit.kilowatts, false), (Unit.watt_hours, true), (Unit.watts, true)]
}

test "kilowatt-hours aren't kilowatts, however they're spelled" {
  expect suggested([("Energy (kW·h)", "1")]) == [(Unit.kilowatt_hours, false)]
}

test "megawatt-hours aren't taken for kilowatt-hours" {
  expect suggested([("Energy (MWh)", "0.004")]) fails :other_unit(_)
}

// A unit that the page can't read is none.
const spellings: List<(Text, Unit?)> = [
  ("W", :watts), ("watts", :watts), ("kW", :kilowatts), ("KW", :kilowatts),
  ("kilowatts", :kilowatts),
  ("Wh", :watt_hours), ("W·h", :watt_hours), ("W*h", :watt_hours), ("watt-hours", :watt_hours),
  ("kWh", :kilowatt_hours), ("kW h", :kilowatt_hours), ("kW-hr", :kilowatt_hours),
  ("kWhr", :kilowatt_hours), ("kilowatt hours", :kilowatt_hours),
  ("MW", none), ("MWh", none), ("kJ", none), ("W/m²", none), ("kWh/kWp", none), ("%", none),
]

test "however a heading gives its unit, it's that unit, or a guess, or refused if there's no such" {
  (spelling, unit) = each(spellings)
  is_power = unit?.is_power else true
  peak = match unit else :kilowatts {
    :watts => "6000"
    :kilowatts => "6"
    :watt_hours => "1500"
    :kilowatt_hours => "1.5"
    else => panic("no spelling is a total's")
  }

  for roof in ["", "Barn 10kW ", "Barn 10 kWp ", "Roof W "] {
    for name in ["", if is_power { "Power" } else { "Energy" }] {
      for heading in ["{name} ({spelling})", "{name} [{spelling}]", "{name}_{spelling}"] {
        found = suggested([(roof + heading, peak)]) catch _ {
          expect unit is none
          continue
        }

        // A roof's name may have a unit in it too, and leave some doubt.
        (choice, is_guess) = found[0]
        expect unit is not none
        expect if roof.is_empty() {
          choice == unit and not is_guess
        } else {
          choice == unit or is_guess
        }
      }
    }
  }
}

test "a heading that contradicts itself is a guess" {
  expect suggested([("Energy (kW)", "1"), ("Power (Wh)", "1")]).all(found => found.1)
}

test "a roof's name isn't taken for a unit that the page lacks" {
  expect suggested([("MJ Smith 50% share (kWh)", "1")]) == [(Unit.kilowatt_hours, false)]
}

// It rises by `rise` in each hour of a day's light.
fn meter(heading: Str, rise: Int) -> Sheet {
  lines = List.filled_by(24, at => "2026-07-01 {at}:00,{900_000 + rise * at.clamp(7, 17)}")
  Sheet.parse("t,{heading}\n{lines.join("\n")}")
}

test "a column that keeps rising is a running total, and a guess if it says neither Wh nor kWh" {
  for (heading, rise, unit, is_guess) in [
    ("Total yield (kWh)", 5000, Unit.total_kilowatt_hours, false),
    ("Barn 10 kW (Wh)", 5, Unit.total_watt_hours, false),
    ("Energy", 5, Unit.total_kilowatt_hours, true),
    ("Power (kW)", 5000, Unit.total_watt_hours, true),
  ] {
    found = suggest([meter(heading, rise)], [true])[0]
    expect (found.choice, found.is_guess) == (unit, is_guess)
  }
}

test "another roof is sized against a running total's rises" {
  other = Sheet.parse("t,Power\n2026-07-01 12:00,0\n2026-07-01 12:15,5000")
  expect suggest([meter("kWh", 5), other], [true, false])[1].choice == :watts
}
