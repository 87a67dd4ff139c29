import ./helpers { berlin, export_of, shifted_by }
import ./reading/sheet { Sheet }
import ./rules/alignment { Input }
import ./rules/convention { Convention }

const names: List<Text> = ["Ash", "=Birch"]

fn table_of(readings: [Str], dialect: Dialect, date: Str = "2026-10-25") -> List<List<Text>> {
  convention = Convention { unit: :watt_hours, timebase: :local, edge: :start }
  inputs = readings.map(text => Input {
    spans: shifted_by(Sheet.parse(export_of(date, text)), convention, berlin()).spans,
  })

  csv.rows(
    write(alignment.align(inputs, berlin(), 1), names[..inputs.size], dialect),
    dialect.separator,
  )
}

test "the table has both passes through the repeated hour, each estimate, and the day's total" {
  rows = table_of(
    ["02:00=4 02:00=8 11:00=80 12:00=40.002", "11:45=10 12:15=5 12:30=5 13:15=1 13:30=1"],
    :commas,
  )
  lines = rows.map(row => row.join("|"))
  expect rows.size == 1 + 100 + 1
  expect rows[0][6..10]
    == ["Ash (Wh)", "Ash, of which estimated (Wh)", "Ash status", "'=Birch (Wh)"]
  expect lines[1]
    == "quarter hour|2026-10-25|00:00|UTC+02:00|2026-10-24T22:00Z|1|||empty|||empty|||2 empty"
  expect lines[9]
    == "quarter hour|2026-10-25|02:00|UTC+02:00|2026-10-25T00:00Z|1|1.000||spread|||empty|1.000||1 spread + 1 empty"
  expect lines[13].starts_with("quarter hour|2026-10-25|02:00|UTC+01:00|2026-10-25T01:00Z|1|2.000|")
  expect rows[53][2] == "12:00"
    and rows[53][9..14] == ["5.000", "5.000", "estimated from Ash", "15.000", "5.000"]
  expect rows[56][9..12] == ["", "", "empty"]
  expect lines[101]
    == "day total|2026-10-25||||100|132.002||16 spread + 84 empty|27.000|5.000|1 estimated + 94 empty|159.002|5.000|1 estimated + 16 spread + 178 empty"
}

test "a spring day has 92 rows, and can be written with decimal commas" {
  rows = table_of(["01:30=0 01:45=1.5 03:00=-2 24:00=1"], :semicolons, date: "2026-03-29")
  expect rows.size == 1 + 92 + 1 + 96 + 1
  expect rows[8..10].map(row => "{row[2]} {row[6]} {row[8]}")
    == ["01:45 1,500 measured", "03:00 -2,000 measured"]
  expect rows[93][5..7] == ["92", "-0,500"]
}

test "a column adds up to exactly what was pasted" (energies: List<u16>, is_hourly: Bool) {
  step = if is_hourly { 60 } else { 10 }
  pasted = [u16(1), 2] + energies[..min(energies.size, 20)]
  readings = List.filled_by(
    pasted.size,
    at => "{wording.time(at * step)}={wording.exact_watt_hours(pasted[at])}",
  )
  rows = table_of([readings.join(" ")], :commas, date: "2026-07-01")
  cells = rows[1..].map(row => row[6].replace(".", "").to_int() else 0)
  expect cells[..96].sum() == pasted.sum(energy => Int(energy)) and cells[96] == cells[..96].sum()
}
