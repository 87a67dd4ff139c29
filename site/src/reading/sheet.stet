// Reads one roof's export into rows, without yet deciding what its stamps and numbers mean.
import ../rules/wall_clock { day_minutes, hour }
import ./figure { Mark }
import ./heading { has_other_unit, promise }
import ./layout { Layout }
import ./lines { Line }
import ./rising
import ./row { Row, Step, spacings, sum_of, usual_spacing }
import ./stamp { DateOrder, Stamp }

// One mistyped year would otherwise make a table of millions of rows.
pub const most_days = 800

pub data Column { key index: Int, heading: Text }

pub data Sheet {
  rows: List<Row>,  // Oldest first, and otherwise as they were pasted.
  step: Step,
  first_stamp: Int,
  last_stamp: Int,
  stamp_heading: Text = "",
  heading: Text = "",
  skipped_lines: List<Int> = [],  // These have no stamp or no number.
  keeps_rising: Bool = false,     // It looks like a meter's running total.
}

pub fn Sheet.has_offsets(self) -> Bool { @rows.all(row => row.offset is not none) }

pub type Unreadable =
  | no_stamps
  | no_numbers
  | blank_column(heading: Text)
  | split_number(line: Int)
  | needs_headings(line: Int)
  | other_headings(line: Int)
  | second_form(line: Int)
  | other_unit(heading: Text)
  | mixed_marks
  | time_ranges
  | one_reading
  | too_coarse(minutes: Int)
  | negative_output
  | mixed_stamps
  | too_long

// The columns that hold numbers, with the likeliest to be the roof's output first.
pub fn number_columns(layout: Layout) -> List<Column> {
  columns_of(layout)
    .filter(column => layout.body.any(line => figure.is_number(line.cell(column.index))))
    .sorted_by(column => -promise(column.heading))
}

// The column with the heading of one that was chosen in another text, or the nearest of several.
pub fn same_column(layout: Layout, chosen: Column) -> Column? {
  columns_of(layout)
    .filter(column => column.heading == chosen.heading)
    .min_by(column => (column.index - chosen.index).abs())
}

fn columns_of(layout: Layout) -> List<Column> {
  var columns = List<Column>()
  width = layout.body.map(line => line.cells.size).max() else 0
  for index in 0..max(width, layout.headings.cells.size) {
    if 0 <= index - layout.stamps.first < layout.stamps.count { continue }
    heading = layout.headings.cell(index)
    columns.push(Column {
      index,
      heading: if heading.is_empty() { "Column {index + 1}" } else { heading },
    })
  }

  columns
}

// Why none of a layout's columns can be read.
pub fn flaw_in(layout: Layout) -> Unreadable? {
  if layout.line_with_second_form() is some(line) { return :second_form(line) }
  if layout.line_with_split_number() is some(line) { return :split_number(line) }
  if layout.line_needing_headings() is some(line) { return :needs_headings(line) }
  none
}

// Reads a layout that has no flaw. It takes the given column and order of dates, or else the
// likeliest.
pub fn Sheet.read(layout: Layout, column: Int? = none, order: DateOrder? = none) -> Sheet {
  claim if succeeds {
    is_permutation(
      result.rows.map(row => row.line) + result.skipped_lines,
      layout.unread_above + layout.body.map(line => line.number),
    )
  }

  // A meter may stand below zero. `Roof.new` holds it back if its figures are to be added up.
  claim if succeeds {
    result.keeps_rising or result.rows.sum(row => row.figure) >= 0
  }

  columns = number_columns(layout)
  chosen = columns.first_where(other => other.index == column)
    else columns.first()
    else fail Unreadable.no_numbers
  if has_other_unit(chosen.heading) { fail Unreadable.other_unit(chosen.heading) }
  if layout.line_with_other_headings(chosen.index) is some(line) {
    fail Unreadable.other_headings(line)
  }

  mark = figure.mark_of(layout.body.map(line => line.cell(chosen.index)))
    else fail Unreadable.mixed_marks
  (rows, skipped_lines) =
    read_rows(layout, chosen.index, mark, order else layout.date_order() else :day_first)
  if are_ranges(rows) { fail Unreadable.time_ranges }
  spacing = usual_spacing(rows) else fail Unreadable.one_reading
  step = Step.of(spacing) else fail Unreadable.too_coarse(spacing)
  if 0 < rows.count(row => row.offset is none) < rows.size { fail Unreadable.mixed_stamps }
  stamps = rows.map(row => row.stamp)
  (first_stamp, last_stamp) = (stamps.min() else 0, stamps.max() else 0)
  if last_stamp - first_stamp > most_days * day_minutes { fail Unreadable.too_long }
  keeps_rising = rising.keeps_rising(rows, step)
  if not keeps_rising and sum_of(rows) < 0 { fail Unreadable.negative_output }
  stamp_heading = layout.stamps.text_in(layout.headings)
  Sheet {
    rows,
    step,
    first_stamp,
    last_stamp,
    stamp_heading,
    heading: chosen.heading,
    skipped_lines: layout.unread_above + skipped_lines,
    keeps_rising,
  }
}

pub fn Sheet.parse(text: Str, column: Int? = none, order: DateOrder? = none) -> Sheet {
  layout = Layout.find(text) else fail Unreadable.no_stamps
  if flaw_in(layout) is some(flaw) { fail flaw }
  Sheet.read(layout, column: column, order: order)
}

// No line goes missing unnoticed: each becomes one row, or is listed as having no reading.
spec fn has_every_line(rows: [Row], skipped_lines: [Int], lines: [Line]) -> Bool {
  is_permutation(rows.map(row => row.line) + skipped_lines, lines.map(line => line.number))
}

fn read_rows(layout: Layout, column: Int, mark: Mark, order: DateOrder) -> (List<Row>, List<Int>) {
  claim has_every_line(result.0, result.1, layout.body)

  var rows = List<Row>(), skipped_lines = List<Int>()
  for at, line in layout.body {
    invariant has_every_line(rows, skipped_lines, layout.body[..at])

    written = Stamp.parse(layout.stamps.text_in(line), order)
    if written is some(stamp) and figure.parse(line.cell(column), mark) is some(number) {
      rows.push(Row {
        line: line.number,
        stamp: stamp.minute,
        offset: stamp.offset,
        figure: number,
      })
    } else {
      skipped_lines.push(line.number)
    }
  }

  // Sorting would lose the order of the two passes through a repeated hour.
  if spacings(rows).count(minutes => minutes < 0) * 2 >= rows.size { rows.reverse() }
  (rows, skipped_lines)
}

// 04:45-05:00 could be a time in New York, but there the offset doesn't keep pace with the time.
fn are_ranges(rows: [Row]) -> Bool {
  ranges = rows.count(
    row => row.offset is some(offset) and (-offset - row.stamp).floor_mod(day_minutes) <= hour
  )
  ranges * 2 > rows.size and rows.any(row => row.offset != rows[0].offset)
}
