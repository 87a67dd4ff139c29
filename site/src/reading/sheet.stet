// Reads one roof's export into rows, without yet deciding what its stamps and numbers mean.
import ../rules/convention { Timebase }
import ../rules/wall_clock { Offset, day_minutes, hour }
import ./figure { Figure, Mark }
import ./heading { has_other_unit, promise }
import ./layout { Layout }
import ./lines { Line }
import ./stamp { DateOrder, Stamp }

// One mistyped year would otherwise make a table of millions of rows.
pub const most_days = 800

pub data Row { line: Int, stamp: Int, offset: Offset? = none, figure: Figure }

// The stamp with its written offset taken off, which puts rows in order across a clock change.
pub fn Row.plain_stamp(self) -> Int { @stamp - (@offset else 0) }

// Some loggers write a Z after a local time. So a written offset counts only in universal time.
pub fn Row.stamp_by(self, timebase: Timebase) -> Int {
  if timebase == :universal { @plain_stamp() } else { @stamp }
}

pub fn sum_of(rows: [Row]) -> i128 {
  claim result == rows.sum(row => row.figure)

  var sum: i128 = 0
  for row in rows { sum += row.figure }
  sum
}

// The usual number of minutes between two readings.
pub type Step = Int where 1 <= it <= hour

pub data Column { key index: Int, heading: Text }

pub data Sheet {
  rows: List<Row>,  // Oldest first, and otherwise as they were pasted.
  step: Step,
  first_stamp: Int,
  last_stamp: Int,
  stamp_heading: Text = "",
  heading: Text = "",
  skipped_lines: List<Int> = [],  // These have no stamp or no number.
  keeps_rising: Bool = false,     // It looks like a meter's running total.
}

pub fn Sheet.has_offsets(self) -> Bool { @rows.all(row => row.offset is not none) }

pub type Unreadable =
  | no_stamps
  | no_numbers
  | blank_column(heading: Text)
  | split_number(line: Int)
  | needs_headings(line: Int)
  | other_headings(line: Int)
  | second_form(line: Int)
  | other_unit(heading: Text)
  | mixed_marks
  | time_ranges
  | one_reading
  | too_coarse(minutes: Int)
  | negative_output
  | mixed_stamps
  | too_long

// The columns that hold numbers, with the likeliest to be the roof's output first.
pub fn number_columns(layout: Layout) -> List<Column> {
  columns_of(layout)
    .filter(column => layout.body.any(line => figure.is_number(line.cell(column.index))))
    .sorted_by(column => -promise(column.heading))
}

// The column with the heading of one that was chosen in another text, or the nearest of several.
pub fn same_column(layout: Layout, chosen: Column) -> Column? {
  columns_of(layout)
    .filter(column => column.heading == chosen.heading)
    .min_by(column => (column.index - chosen.index).abs())
}

fn columns_of(layout: Layout) -> List<Column> {
  var columns = List<Column>()
  width = layout.body.map(line => line.cells.size).max() else 0
  for index in 0..max(width, layout.headings.cells.size) {
    if 0 <= index - layout.stamps.first < layout.stamps.count { continue }
    heading = layout.headings.cell(index)
    columns.push(Column {
      index,
      heading: if heading.is_empty() { "Column {index + 1}" } else { heading },
    })
  }

  columns
}

// Reads the given column, or else the likeliest, with the given order of dates, or else the
// likeliest.
pub fn Sheet.read(layout: Layout, column: Int? = none, order: DateOrder? = none) -> Sheet {
  claim if succeeds {
    is_permutation(
      result.rows.map(row => row.line) + result.skipped_lines,
      layout.unread_above + layout.body.map(line => line.number),
    )
  }

  // A meter may stand below zero. `Roof.new` holds it back if its figures are to be added up.
  claim if succeeds {
    result.keeps_rising or result.rows.sum(row => row.figure) >= 0
  }

  if layout.line_with_second_form() is some(line) { fail Unreadable.second_form(line) }
  if layout.line_with_split_number() is some(line) { fail Unreadable.split_number(line) }
  if layout.line_needing_headings() is some(line) { fail Unreadable.needs_headings(line) }
  columns = number_columns(layout)
  chosen = columns.first_where(other => other.index == column)
    else columns.first()
    else fail Unreadable.no_numbers
  if has_other_unit(chosen.heading) { fail Unreadable.other_unit(chosen.heading) }
  if layout.line_with_other_headings(chosen.index) is some(line) {
    fail Unreadable.other_headings(line)
  }

  mark = figure.mark_of(layout.body.map(line => line.cell(chosen.index)))
    else fail Unreadable.mixed_marks
  (rows, skipped_lines) =
    read_rows(layout, chosen.index, mark, order else layout.date_order() else :day_first)
  if are_ranges(rows) { fail Unreadable.time_ranges }
  spacing = usual_spacing(rows) else fail Unreadable.one_reading
  step = Step.of(spacing) else fail Unreadable.too_coarse(spacing)
  if 0 < rows.count(row => row.offset is none) < rows.size { fail Unreadable.mixed_stamps }
  stamps = rows.map(row => row.stamp)
  (first_stamp, last_stamp) = (stamps.min() else 0, stamps.max() else 0)
  if last_stamp - first_stamp > most_days * day_minutes { fail Unreadable.too_long }
  keeps_rising = is_running_total(rows.sorted_by(row => row.stamp), step)
  if not keeps_rising and sum_of(rows) < 0 { fail Unreadable.negative_output }
  stamp_heading = layout.stamps.text_in(layout.headings)
  Sheet {
    rows,
    step,
    first_stamp,
    last_stamp,
    stamp_heading,
    heading: chosen.heading,
    skipped_lines: layout.unread_above + skipped_lines,
    keeps_rising,
  }
}

pub fn Sheet.parse(text: Str, column: Int? = none, order: DateOrder? = none) -> Sheet {
  Sheet.read(Layout.find(text) else fail Unreadable.no_stamps, column: column, order: order)
}

// No line goes missing unnoticed: each becomes one row, or is listed as having no reading.
spec fn has_every_line(rows: [Row], skipped_lines: [Int], lines: [Line]) -> Bool {
  is_permutation(rows.map(row => row.line) + skipped_lines, lines.map(line => line.number))
}

fn read_rows(layout: Layout, column: Int, mark: Mark, order: DateOrder) -> (List<Row>, List<Int>) {
  claim has_every_line(result.0, result.1, layout.body)

  var rows = List<Row>(), skipped_lines = List<Int>()
  for at, line in layout.body {
    invariant has_every_line(rows, skipped_lines, layout.body[..at])

    written = Stamp.parse(layout.stamps.text_in(line), order)
    if written is some(stamp) and figure.parse(line.cell(column), mark) is some(number) {
      rows.push(Row {
        line: line.number,
        stamp: stamp.minute,
        offset: stamp.offset,
        figure: number,
      })
    } else {
      skipped_lines.push(line.number)
    }
  }

  // Sorting would lose the order of the two passes through a repeated hour.
  if spacings(rows).count(minutes => minutes < 0) * 2 >= rows.size { rows.reverse() }
  (rows, skipped_lines)
}

// 04:45-05:00 could be a time in New York, but there the offset doesn't keep pace with the time.
fn are_ranges(rows: [Row]) -> Bool {
  ranges = rows.count(
    row => row.offset is some(offset) and (-offset - row.stamp).floor_mod(day_minutes) <= hour
  )
  ranges * 2 > rows.size and rows.any(row => row.offset != rows[0].offset)
}

fn spacings(rows: [Row]) -> List<Int> {
  List.filled_by(max(rows.size - 1, 0), at => rows[at + 1].plain_stamp() - rows[at].plain_stamp())
}

pub fn usual_spacing(rows: [Row]) -> Int? {
  var counts = Map<Int, Int>()
  for minutes in spacings(rows) {
    if minutes != 0 { counts.get_or_insert(minutes.abs(), 0) += 1 }
  }

  counts.keys().max_by(minutes => (counts.get(minutes) else 0, -minutes))
}

// A roof's output falls about as often as it rises. A meter's total falls once a day at most.
// `rows` are in order of their stamps.
fn is_running_total(rows: [Row], step: Step) -> Bool {
  (first, last) = (rows[0], rows[rows.size - 1])
  has_a_day = last.stamp - first.stamp >= day_minutes - hour
  if has_a_day and holds_its_gain(rows, step) { return true }

  var rises = 0, falls = 0
  for at in 1..rows.size {
    if rows[at].figure > rows[at - 1].figure { rises += 1 }
    if rows[at].figure < rows[at - 1].figure { falls += 1 }
  }

  if rises < 8 or rises <= 4 * falls { return false }
  if has_a_day { return true }

  // Less than a day may be a clear morning. That's over within twelve hours, and gains more than a
  // tenth in three.
  first_rise = rows.first_where(row => row.figure > first.figure) else last
  climb = last.stamp - first_rise.stamp
  falls == 0 and (climb >= 12 * hour or (climb >= 3 * hour and 10 * first.figure > 9 * last.figure))
}

// A roof's output can't go twelve hours without losing a tenth, however little it changes at a
// time.
fn holds_its_gain(rows: [Row], step: Step) -> Bool {
  // Days of zeros and then a clear morning never fall either.
  lit = rows[(rows.find_where(row => row.figure > 0) else 0)..]
  gain = Int(lit[lit.size - 1].figure) - lit[0].figure
  var highest = Int(lit[0].figure)
  for row in lit {
    highest = max(highest, row.figure)
    fall = highest - row.figure
    if fall >= gain or 10 * fall > highest.abs() { return false }
  }

  Set.of(lit.map(row => row.stamp)).size * step >= 12 * hour
}
