// Cuts pasted text into cells, and finds where its stamps are.
import csv
import ./figure
import ./forms
import ./stamp { DateOrder, Stamp }

pub data Line { number: Int, cells: List<Text> }

pub fn Line.cell(self, column: Int) -> Str {
  if column < @cells.size { @cells[column].trim() } else { "" }
}

// The columns that hold a line's stamp. There are two if the date and the time are apart.
pub data StampColumns { first: Int, count: Int }

pub fn StampColumns.text_in(self, line: Line) -> Text {
  if @count == 1 { line.cell(@first) } else { "{line.cell(@first)} {line.cell(@first + 1)}" }
}

fn StampColumns.date_in(self, line: Line) -> Str { line.cell(@first).cut(' ').0.cut('T').0 }

pub fn StampColumns.hold_a_stamp(self, line: Line) -> Bool {
  text = @text_in(line)
  DateOrder.all.any(order => Stamp.parse(text, order) is not none)
}

// A title may have a date in these columns too, but it has no number after that.
fn StampColumns.hold_a_reading(self, line: Line) -> Bool {
  stamp_columns(line) == self
    and line.cells[@first + @count..].any(cell => figure.is_number(cell.trim()))
}

// Its stamp may still turn out to be unreadable.
fn StampColumns.seem_filled_in(self, line: Line) -> Bool { seems_dated(line.cell(@first)) }

// The shortest date is like 1/7/26.
pub fn seems_dated(text: Str) -> Bool { begins_with_digit(text) and digits_in(text) >= 4 }
fn begins_with_digit(text: Str) -> Bool { not text.is_empty() and text[0].is_digit() }
pub fn digits_in(text: Str) -> Int { text.bytes.count(byte => byte.is_digit()) }

// `body` begins at the first line that seems to have a stamp, and `headings` is the line above it.
pub data Layout {
  above: List<Line>,
  headings: Line,
  body: List<Line>,
  stamps: StampColumns,
  separator: csv.Separator,
  unread_above: List<Int> = [],  // These lines are above the body, but may have readings.
  second_form: Int? = none,      // From this line, the readings are written another way.
}

pub const separators: List<csv.Separator> = [
  csv.Separator('\t'), csv.Separator(';'), csv.Separator(','), csv.Separator('|'),
]

// The readings have to begin within this many lines.
const lines_to_search = 50

pub fn Layout.find(pasted: Str) -> Layout? {
  // Exports that were put together may end their lines in different ways.
  text = pasted.replace("\r\n", "\n").replace("\r", "\n")

  // A title may have a date and a separator of its own, but the readings outnumber it.
  var best: Layout? = none, most = 0
  for separator in separators {
    if most * 2 > lines_to_search or not text.has(separator) { continue }
    if layout_by(text, separator) is some((layout, count)) and count > most {
      (best, most) = (layout, count)
    }
  }

  var found = try take best
  texts = text.lines()
  found.second_form = forms.line_with_second(found, texts)
  found.unread_above =
    found.above.map(line => line.number).filter(number => forms.may_be_reading(texts[number - 1]))
  found
}

// Also returns how many of the lines that were searched have their stamps in its columns.
fn layout_by(text: Str, separator: csv.Separator) -> (Layout, Int)? {
  lines = split(text, separator)
  found = lines[..min(lines.size, lines_to_search)].map(stamp_columns)
  stamps = try found.filter_map(it => it).max_by(it => found.count(other => other == it))
  var at = try (lines.find_where(line => stamps.hold_a_reading(line)) else found.find(stamps))
  while at > 0 and stamps.seem_filled_in(lines[at - 1]) { at -= 1 }
  headings = if at > 0 { lines[at - 1] } else { Line { number: 0, cells: [] } }
  layout = Layout { above: lines[..at], headings, body: lines[at..], stamps, separator }
  (layout, found.count(it => it == stamps))
}

// As in 1/7/26 9:00.
const fewest_stamp_digits = 7

// A stray quote would make one cell of all the lines up to the next. Where that has happened, or
// the quotes don't pair up, each line is read by itself.
pub fn split(text: Str, separator: csv.Separator) -> List<Line> {
  whole = read_csv(text, separator) catch _ { return split_each_line(text, separator) }
  has_swallowed = whole.any(
    line => line.cells.any(cell => digits_in(cell.cut('\n').1 else "") >= fewest_stamp_digits)
  )
  if has_swallowed { split_each_line(text, separator) } else { whole }
}

fn split_each_line(text: Str, separator: csv.Separator) -> List<Line> {
  var lines = List<Line>()
  for at, line in text.lines() {
    read = read_csv(line, separator) catch _ {
      [Line { number: 0, cells: line.split(separator).list().map(cell => Text(cell)) }].list()
    }

    if read.first() is some(found) { lines.push(Line { ..found, number: at + 1 }) }
  }

  lines
}

fn read_csv(text: Str, separator: csv.Separator) -> List<Line> {
  repaired =
    csv.repair(text, separator, csv.Leniency { quotes: :allow_stray, trim_around_quotes: true })
  var reader = csv.reader(repaired, separator), lines = List<Line>()
  while reader.next() { lines.push(Line { number: reader.line, cells: reader.row }) }
  lines
}

// A stamp counts only if another cell follows it, which a title such as "Exported, 1/2/26 10:00"
// lacks.
pub fn stamp_columns(line: Line) -> StampColumns? {
  var found = List<StampColumns>()
  for first in 0..line.cells.size {
    for count in 1..=2 {
      columns = StampColumns { first, count }
      if columns.hold_a_stamp(line) and first + count < line.cells.size { found.push(columns) }
    }
  }

  // A serial number can pass for Unix time, so a written date comes first.
  found.first_where(columns => line.cell(columns.first).to_int() is none) else found.first()
}

// Between commas, an unquoted 0,75 or 1,250 falls into two cells. Only the headings give that away,
// by being too few.
pub fn Layout.line_with_split_number(self) -> Int? {
  numbers_from = @stamps.first + @stamps.count
  if @separator != ',' or not @has_headings() { return none }
  @body.first_where(line => {
    line.cells.size > @headings.cells.size
      and line.width() > @headings.width()
      and line.has_split_number(numbers_from)
  })?.number
}

// With no headings to count, any two cells that would make one number are in doubt.
pub fn Layout.line_needing_headings(self) -> Int? {
  if @separator != ',' or @has_headings() { return none }
  @body.first_where(line => {
    [(0, @stamps.first), (@stamps.first + @stamps.count, line.cells.size)].any(
      ((from, to)) => line.could_join(from, min(to, line.cells.size))
    )
  })?.number
}

// A title doesn't reach as far as the numbers.
fn Layout.has_headings(self) -> Bool { @headings.width() > @stamps.first + @stamps.count }

// A unit may follow the digits. The marks of a date or a time are kept, so that one isn't a number.
const number_or_stamp = ascii_set("0123456789.:/-")

fn Line.could_join(self, from: Int, to: Int) -> Bool {
  for column in from..to - 1 {
    (front, back) = (@cells[column], @cells[column + 1])
    if front.is_empty() or not front[front.size - 1].is_digit() or not begins_with_digit(back) {
      continue
    }

    if figure.is_number("{front.trim()},{back[..back.bytes.skip(0, number_or_stamp)]}") {
      return true
    }
  }

  false
}

// Exports that are pasted together may differ in their units, their clocks or the order of their
// columns. As at the top, the headings are the line just above a run of readings.
pub fn Layout.line_with_other_headings(self, column: Int) -> Int? {
  if @headings.cell(column).is_empty() { return none }
  for at in 1..@body.size {
    above = @body[at - 1]
    if @stamps.seem_filled_in(above) or not @stamps.seem_filled_in(@body[at]) { continue }
    if above.cell(column).is_empty() or begins_with_digit(above.cell(column)) { continue }
    if above.cell(column) != @headings.cell(column)
        or @stamps.text_in(above) != @stamps.text_in(@headings) {
      return above.number
    }
  }

  none
}

// How many cells there are, without the blank ones at the end.
fn Line.width(self) -> Int {
  (@cells.find_last_where(cell => not cell.is_blank()) else -1) + 1
}

fn Line.has_split_number(self, from: Int) -> Bool {
  for column in from..@cells.size - 1 {
    is_front = not @cell(column).has(',') and figure.is_number(@cell(column))
    if is_front and begins_with_digit(@cell(column + 1)) { return true }
  }

  false
}

// The order that reads the most dates, and failing that, the one that keeps them closest together.
// It's none if they're equally good and disagree, as for a single day of 03/04/2026.
pub fn Layout.date_order(self) -> DateOrder? {
  (by_day, by_month) = (@sample_stamps(:day_first), @sample_stamps(:month_first))
  if by_day == by_month or fit(by_day) > fit(by_month) { return :day_first }
  if fit(by_month) > fit(by_day) { :month_first } else { none }
}

// The first stamp of each date is enough.
fn Layout.sample_stamps(self, order: DateOrder) -> List<Int> {
  var stamps = List<Int>(), last_date = ""
  for line in @body {
    if @stamps.date_in(line) == last_date { continue }
    stamp = Stamp.parse(@stamps.text_in(line), order) else continue
    stamps.push(stamp.minute)
    last_date = @stamps.date_in(line)
  }

  stamps
}

fn fit(stamps: [Int]) -> (Int, Int) { (stamps.size, (stamps.min() else 0) - (stamps.max() else 0)) }
