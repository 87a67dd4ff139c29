// The one table that the treasurer exports: each quarter hour, and after each day its total.
import csv
import ./rules/alignment { Alignment, RoofColumn }
import ./rules/entry { Total }
import ./rules/timeline { Day }
import ./wording

pub const all_roofs = "All roofs"

// Spreadsheets that write a decimal comma expect semicolons.
pub table Dialect | label: Str            | separator: csv.Separator | decimal_mark: Str {
  commas          | "Decimal point (1.5)" | ','                      | "."
  semicolons      | "Decimal comma (1,5)" | ';'                      | ","
}

// `names` has one for each of the alignment's roofs.
pub fn write(aligned: Alignment, names: [Text], dialect: Dialect) -> Text {
  var out = csv.Writer.for_people(dialect.separator)
  out.write_row(headings(names))
  for index, day in aligned.timeline.days {
    for position in day.from..day.to {
      out.write_row(quarter_row(aligned, names, day, position, dialect))
    }

    totals = aligned.roofs.map(roof => roof.totals[index])
      + [aligned.days_total(aligned.every_roof(), day.from, day.to)]
    if totals.any(total => total.unplaced > 0) { out.write_row(unplaced_row(day, totals, dialect)) }
    out.write_row(total_row(day, totals, dialect))
  }

  out.take_text()
}

fn headings(names: [Text]) -> List<Text> {
  var cells: List<Text> = ["Row", "Date", "Local start", "Offset", "UTC start", "Quarter hours"]
  for name in names + [Text(all_roofs)] {
    cells.extend(["{name} (Wh)", "{name}, of which estimated (Wh)", "{name} status"])
  }

  cells
}

fn quarter_row(
  aligned: Alignment,
  names: [Text],
  day: Day,
  position: Int,
  dialect: Dialect,
) -> List<Text> {
  instant = aligned.timeline.instant_at(position)
  zone = aligned.timeline.zone
  var cells: List<Text> = [
    "quarter hour", "{day.date()}", wording.time(zone.stamp_at(instant)),
    wording.offset(zone.offset_at(instant)), wording.universal(instant), "1",
  ]
  for roof in aligned.roofs {
    cells.append(amounts(Total.of(roof.entries[position..position + 1]), dialect))
    cells.push(status(roof, position, names))
  }

  together = aligned.total(aligned.every_roof(), position, position + 1)
  cells + amounts(together, dialect) + [summary(together)]
}

// `totals` has the day's for each roof, and then for them all.
fn unplaced_row(day: Day, totals: [Total], dialect: Dialect) -> List<Text> {
  var cells: List<Text> = ["unplaced", "{day.date()}", "", "", "", ""]
  for total in totals {
    cells.append(
      if total.unplaced > 0 {
        [number(total.unplaced, dialect), "", "unplaced"]
      } else {
        ["", "", ""]
      }
    )
  }

  cells
}

fn total_row(day: Day, totals: [Total], dialect: Dialect) -> List<Text> {
  var cells: List<Text> = ["day total", "{day.date()}", "", "", "", "{day.size()}"]
  for total in totals { cells.append(amounts(total, dialect) + [summary(total)]) }

  cells
}

// Where nothing is known the cells are blank, since a zero would say that the roof made nothing.
fn amounts(total: Total, dialect: Dialect) -> List<Text> {
  [
    if total.is_empty() { "" } else { number(total.energy(), dialect) },
    if total.estimates == 0 { "" } else { number(total.estimated, dialect) },
  ]
}

fn number(energy: Int, dialect: Dialect) -> Text {
  wording.exact_watt_hours(energy).replace(".", dialect.decimal_mark)
}

pub fn status(roof: RoofColumn, position: Int, names: [Text]) -> Text {
  claim result.starts_with("estimated") == (roof.entries[position].mark == :estimated)

  mark = roof.entries[position].mark
  if roof.neighbor_at(position) is some(neighbor) { return "{mark.name} from {names[neighbor]}" }
  if mark == :estimated { "estimated evenly" } else { mark.name }
}

pub fn summary(total: Total) -> Text {
  counts = [
    (total.estimates, "estimated"),
    (total.spread, "spread"),
    (total.partial, "partial"),
    (total.empty, "empty"),
  ]
  var parts = counts.filter(it => it.0 > 0).map(((count, mark)) => "{count} {mark}")
  if total.unplaced > 0 { parts.push("unplaced") }
  if parts.is_empty() { "measured" } else { parts.join(" + ") }
}
