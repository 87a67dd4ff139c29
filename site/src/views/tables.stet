// The two tables of results. Each has a column for each roof, and one for all of them.
import fields
import extra/data_table { Column }
import ../cooperative
import ../report
import ../rules/alignment { Alignment }
import ../rules/entry { Mark }
import ../rules/timeline { Day }
import ../rules/wall_clock { quarter_hour, usual_quarters }
import ../viewing
import ../wording

// A row covers the timeline from `from` up to `to`. `day` is none for the row that totals the rest.
data Row { label: Text, note: Text, from: Int, to: Int, day: Int? = none }
Row is fields.Fields

// A roof's column is named by its position, and the one after the last is for them all.
fn columns(label: Str, note: Str, unit: Str) -> List<Column> {
  var all = [
    data_table.column("label", label, sortable: false),
    data_table.column("note", note, sortable: false),
  ].list()
  for at, name in cooperative.names + [Text(report.all_roofs)] {
    all.push(data_table.column("{at}", "{name} ({unit})", numeric: true, has_data: false))
  }

  all
}

fn roofs_in(aligned: Alignment, column: Int) -> List<Int> {
  if column < aligned.roofs.size { [column] } else { aligned.every_roof() }
}

pub view DayTable(aligned: Alignment) {
  live rows = aligned.timeline.days.map(day => Row {
    label: wording.day(day.number),
    note: "{day.size()}",
    from: day.from,
    to: day.to,
    day: day.number,
  })

  live whole = Row {
    label: "All days",
    note: aligned.timeline.size.with_commas(),
    from: 0,
    to: aligned.timeline.size,
  }

  live table = data_table.table(
    [@whole].list() + @rows,
    row => row.label,
    columns("Day", "Quarter hours", "kWh"),
    is_paged: false,
  )

  <data_table.Table
    table={@table}
    label="Daily totals"
    class="results pin-first"
    cards={false}
    style.max-height="40rem"
  >
    view cell(row, field) {
      if field.to_int() is some(column) {
        <DayCell aligned={aligned} row={row} column={column}/>
      } else if row.day is some(number) {
        if field == "label" {
          <button class="link" title="Show this day" on.click={viewing.jump_to(number)}>
            {row.label}
          </button>
        } else {
          <span class.badge={row.to - row.from != usual_quarters}>{row.note}</span>
        }
      } else {
        <strong class="whole">{@table.cell_text(row, field)}</strong>
      }
    }
  </data_table.Table>
}

view DayCell(aligned: Alignment, row: Row, column: Int) {
  live roofs = roofs_in(aligned, column)
  live total = aligned.days_total(@roofs, row.from, row.to)
  live missing = @roofs.sum(roof => aligned.missing_in_daylight(roof, row.from, row.to))

  <span class="figure">
    if @total.is_empty() { "–" } else { "{wording.kilowatt_hours(@total.energy())}" }
  </span>
  if @total.estimates > 0 {
    <small class="estimate">"{wording.some_kilowatt_hours(@total.estimated)} estimated"</small>
  }
  if @total.unplaced > 0 {
    <small class="muted">"{wording.some_kilowatt_hours(@total.unplaced)} unplaced"</small>
  }
  if @missing > 0 {
    <small class="danger">"{wording.length(@missing * quarter_hour)} missing"</small>
  }
}

pub view QuarterTable(aligned: Alignment, day: Day) {
  live rows = List.filled_by(day.size(), at => quarter_row(aligned, day.from + at))
  live table =
    data_table.table(@rows, row => "{row.from}", columns("From", "Offset", "Wh"), is_paged: false)

  <data_table.Table
    table={@table}
    label="Quarter hours"
    class="results pin-first"
    cards={false}
    style.max-height="30rem"
  >
    view cell(row, field) {
      if field.to_int() is some(column) {
        <QuarterCell aligned={aligned} row={row} column={column}/>
      } else {
        "{@table.cell_text(row, field)}"
      }
    }
  </data_table.Table>
  <dl>
    for mark in Mark.all {
      if mark != :measured { <div><dt>{mark.name}</dt><dd>{mark.meaning}</dd></div> }
    }
  </dl>
}

fn quarter_row(aligned: Alignment, position: Int) -> Row {
  (zone, instant) = (aligned.timeline.zone, aligned.timeline.instant_at(position))
  Row {
    label: wording.time(zone.stamp_at(instant)),
    note: wording.offset(zone.offset_at(instant)),
    from: position,
    to: position + 1,
  }
}

view QuarterCell(aligned: Alignment, row: Row, column: Int) {
  live total = aligned.total(roofs_in(aligned, column), row.from, row.to)
  live status = if aligned.roofs.get(column) is some(roof) {
    report.status(roof, row.from, cooperative.names)
  } else {
    report.summary(@total)
  }

  if not @total.is_empty() {
    <span class="figure">{wording.watt_hours(@total.energy())}</span>
  }
  if @status != "measured" {
    <small class="mark" class.estimate={@total.estimates > 0}>{@status}</small>
  }
}
