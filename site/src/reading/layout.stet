// Finds where a pasted text has its headings, its readings and their stamps, and any line that
// makes it unsafe to read.
import csv
import ./figure
import ./forms { Form }
import ./lines { Line, begins_with_digit, separators, split }
import ./stamp { DateOrder, Stamp }
import ./stamp_columns { StampColumns }
import ./titles

// `body` begins at the first line that seems to have a stamp, and `headings` is the line above it.
pub data Layout {
  above: List<Line>,
  headings: Line,
  body: List<Line>,
  stamps: StampColumns,
  separator: csv.Separator,
  text: Text = "",
  unread_above: List<Int> = [],  // These lines are above the body, but may have readings.
}

// The readings have to begin within this many lines.
const lines_to_search = 50

pub fn Layout.find(pasted: Str) -> Layout? {
  // Exports that were put together may end their lines in different ways.
  text = pasted.replace("\r\n", "\n").replace("\r", "\n")

  // A title may have a date and a separator of its own, but the readings outnumber it.
  var best: Layout? = none, most = 0
  for separator in separators {
    if most * 2 > lines_to_search or not text.has(separator) { continue }
    if layout_by(text, separator) is some((layout, count)) and count > most {
      (best, most) = (layout, count)
    }
  }

  var found = try take best
  found.unread_above = unread_among(found.above, text)
  found.text = text
  found
}

// This reads no further into the text than it has to.
fn unread_among(above: [Line], text: Str) -> List<Int> {
  var texts = List<Str>()
  for line in text.split('\n') {
    if texts.size >= (above.last()?.number else 0) { break }
    texts.push(line)
  }

  above.map(line => line.number).filter(number => titles.may_be_reading(texts[number - 1]))
}

// Also returns how many of the lines that were searched have their stamps in its columns.
fn layout_by(text: Str, separator: csv.Separator) -> (Layout, Int)? {
  lines = split(text, separator)
  found = lines[..min(lines.size, lines_to_search)].map(titles.stamps_unless_title)
  stamps = try found.filter_map(it => it).max_by(it => found.count(other => other == it))
  var at = try (lines.find_where(line => titles.is_reading(line, stamps)) else found.find(stamps))
  while at > 0 and stamps.seem_filled_in(lines[at - 1]) { at -= 1 }
  headings = if at > 0 { lines[at - 1] } else { Line { number: 0, cells: [] } }
  layout = Layout { above: lines[..at], headings, body: lines[at..], stamps, separator }
  (layout, found.count(it => it == stamps))
}

// From this line, the readings have another separator, or their stamps in other columns.
pub fn Layout.line_with_second_form(self) -> Int? {
  forms.line_with_second(Form { separator: @separator, stamps: @stamps }, @above, @body, @text)
}

// Between commas, an unquoted 0,75 or 1,250 falls into two cells. Only the headings give that away,
// by being too few.
pub fn Layout.line_with_split_number(self) -> Int? {
  numbers_from = @stamps.end()
  if @separator != ',' or not @has_headings() { return none }
  @body.first_where(line => {
    line.cells.size > @headings.cells.size
      and line.width() > @headings.width()
      and has_split_number(line, numbers_from)
  })?.number
}

// With no headings to count, any two cells that would make one number are in doubt.
pub fn Layout.line_needing_headings(self) -> Int? {
  if @separator != ',' or @has_headings() { return none }
  @body.first_where(line => {
    [(0, @stamps.first), (@stamps.end(), line.cells.size)].any(
      ((from, to)) => could_join(line, from, min(to, line.cells.size))
    )
  })?.number
}

// A title doesn't reach as far as the numbers.
fn Layout.has_headings(self) -> Bool { @headings.width() > @stamps.end() }

// A unit may follow the digits. The marks of a date or a time are kept, so that one isn't a number.
const number_or_stamp = ascii_set("0123456789.:/-")

fn could_join(line: Line, from: Int, to: Int) -> Bool {
  for column in from..to - 1 {
    (front, back) = (line.cells[column], line.cells[column + 1])
    if front.is_empty() or not front[front.size - 1].is_digit() or not begins_with_digit(back) {
      continue
    }

    if figure.is_number("{front.trim()},{back[..back.bytes.skip(0, number_or_stamp)]}") {
      return true
    }
  }

  false
}

// Exports that are pasted together may differ in their units, their clocks or the order of their
// columns. As at the top, the headings are the line just above a run of readings.
pub fn Layout.line_with_other_headings(self, column: Int) -> Int? {
  if @headings.cell(column).is_empty() { return none }
  for at in 1..@body.size {
    above = @body[at - 1]
    if @stamps.seem_filled_in(above) or not @stamps.seem_filled_in(@body[at]) { continue }
    if above.cell(column).is_empty() or begins_with_digit(above.cell(column)) { continue }
    if above.cell(column) != @headings.cell(column)
        or @stamps.text_in(above) != @stamps.text_in(@headings) {
      return above.number
    }
  }

  none
}

fn has_split_number(line: Line, from: Int) -> Bool {
  for column in from..line.cells.size - 1 {
    is_front = not line.cell(column).has(',') and figure.is_number(line.cell(column))
    if is_front and begins_with_digit(line.cell(column + 1)) { return true }
  }

  false
}

// The order that reads the most dates, and failing that, the one that keeps them closest together.
// It's none if they're equally good and disagree, as for a single day of 03/04/2026.
pub fn Layout.date_order(self) -> DateOrder? {
  (by_day, by_month) = (@sample_stamps(:day_first), @sample_stamps(:month_first))
  if by_day == by_month or fit(by_day) > fit(by_month) { return :day_first }
  if fit(by_month) > fit(by_day) { :month_first } else { none }
}

// The first stamp of each date is enough.
fn Layout.sample_stamps(self, order: DateOrder) -> List<Int> {
  var stamps = List<Int>(), last_date = ""
  for line in @body {
    if @stamps.date_in(line) == last_date { continue }
    stamp = Stamp.parse(@stamps.text_in(line), order) else continue
    stamps.push(stamp.minute)
    last_date = @stamps.date_in(line)
  }

  stamps
}

fn fit(stamps: [Int]) -> (Int, Int) { (stamps.size, (stamps.min() else 0) - (stamps.max() else 0)) }
