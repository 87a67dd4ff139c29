// A running total as an export of energy with start stamps, for the suggestions to go by.
import ../reading/figure { Figure }
import ../reading/row { Row }
import ../reading/sheet { Sheet }
import ../rules/intervals { is_near }

// Its clock isn't known yet, so this goes by the stamps as they're written. It leaves out a fall,
// and a rise over missing time. At a clock change it may lose a rise, but there's no daylight then.
pub fn of(sheet: Sheet) -> Sheet {
  readings = sheet.rows.sorted_by(row => row.plain_stamp())
  var rows = List<Row>()
  for at in 1..readings.size {
    (earlier, later) = (readings[at - 1], readings[at])
    minutes = later.plain_stamp() - earlier.plain_stamp()
    if minutes == 0 or not is_near(minutes, sheet.step) { continue }
    if Figure.of(Int(later.figure) - earlier.figure) is some(rise) and rise >= 0 {
      rows.push(Row { ..earlier, figure: rise })
    }
  }

  Sheet { ..sheet, rows }
}

test "each rise has its earlier stamp, whatever the order of the lines" {
  lines = ["13:00,20", "13:15,19", "13:30,27", "12:00,1", "12:15,3", "12:15,3", "12:30,7"]
  rises = of(Sheet.parse(lines.map(line => "2026-07-01 {line}").join("\n")))
  expect rises.rows.map(row => (row.stamp % 1440, row.figure / figure.one))
    == [(720, 2), (735, 4), (795, 8)]
}
