// Cuts pasted text into lines and cells.
import csv

pub data Line { number: Int, cells: List<Text> }

pub fn Line.cell(self, column: Int) -> Str {
  if column < @cells.size { @cells[column].trim() } else { "" }
}

// How many cells there are, without the blank ones at the end.
pub fn Line.width(self) -> Int {
  (@cells.find_last_where(cell => not cell.is_blank()) else -1) + 1
}

pub const separators: List<csv.Separator> = [
  csv.Separator('\t'), csv.Separator(';'), csv.Separator(','), csv.Separator('|'),
]

// As in 1/7/26 9:00.
const fewest_stamp_digits = 7

// A stray quote would make one cell of all the lines up to the next. Where that has happened, or
// the quotes don't pair up, each line is read by itself.
pub fn split(text: Str, separator: csv.Separator) -> List<Line> {
  whole = read_csv(text, separator) catch _ { return split_each_line(text, separator) }
  has_swallowed = whole.any(
    line => line.cells.any(cell => digits_in(cell.cut('\n').1 else "") >= fewest_stamp_digits)
  )
  if has_swallowed { split_each_line(text, separator) } else { whole }
}

fn split_each_line(text: Str, separator: csv.Separator) -> List<Line> {
  var lines = List<Line>()
  for at, line in text.lines() {
    read = read_csv(line, separator) catch _ {
      [Line { number: 0, cells: line.split(separator).list().map(cell => Text(cell)) }].list()
    }

    if read.first() is some(found) { lines.push(Line { ..found, number: at + 1 }) }
  }

  lines
}

fn read_csv(text: Str, separator: csv.Separator) -> List<Line> {
  repaired =
    csv.repair(text, separator, csv.Leniency { quotes: :allow_stray, trim_around_quotes: true })
  var reader = csv.reader(repaired, separator), lines = List<Line>()
  while reader.next() { lines.push(Line { number: reader.line, cells: reader.row }) }
  lines
}

// The shortest date is like 1/7/26.
pub fn seems_dated(text: Str) -> Bool { begins_with_digit(text) and digits_in(text) >= 4 }
pub fn begins_with_digit(text: Str) -> Bool { not text.is_empty() and text[0].is_digit() }
pub fn digits_in(text: Str) -> Int { text.bytes.count(byte => byte.is_digit()) }
