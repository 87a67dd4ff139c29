// Tells readings from titles and footers, which may have a date and a number too. These are asked
// in turn, as more of a text's layout is known.
import csv
import ./figure
import ./lines { Line, digits_in, seems_dated, separators, split }
import ./stamp_columns { StampColumns }

// Where the line has its stamp, if it could be a reading. That takes another cell after the stamp,
// which a title such as "Exported, 1/2/26 10:00" lacks.
pub fn stamps_unless_title(line: Line) -> StampColumns? {
  StampColumns.find(line, line.cells.size - 1)
}

// A title may have a date in the readings' own columns, but it has no number after that.
pub fn is_reading(line: Line, stamps: StampColumns) -> Bool {
  stamps_unless_title(line) == stamps and has_number(line.cells[stamps.end()..])
}

// The labels so far, in a run of lines that aren't written the way that the layout's readings are.
pub type Labels { seen: Set<Text> }

pub fn Labels.new() -> Labels { Labels { seen: Set() } }

// Takes the run's next line, and says whether it's a reading. A title or a footer has no number, or
// else it has a label of its own, or failing any label, it `is_at_top` with no headings over it.
pub fn Labels.take_line(edit self, line: Line, stamps: StampColumns, is_at_top: Bool) -> Bool {
  if not has_number(line.cells[..stamps.first] + line.cells[stamps.end()..]) { return false }
  label = line.cell(0)
  is_labeled = stamps.first > 0 and not figure.is_number(label)
  is_title = if is_labeled { not @seen.has(label) } else { is_at_top }
  @seen.add(label)
  not is_title
}

fn has_number(cells: [Text]) -> Bool { cells.any(cell => figure.is_number(cell.trim())) }

// A line above the headings is no plain title if it has a number beside a date or a time, even one
// that the page can't read.
pub fn may_be_reading(text: Str) -> Bool {
  used = separators.filter(separator => text.has(separator))
  (if used.is_empty() { [csv.Separator(' ')].list() } else { used }).any(separator => {
    cells = split(text, separator).flat_map(line => line.cells.map(cell => Text(cell.trim())))
    cells.any(cell => figure.is_number(cell)) and cells.any(cell => {
      not figure.is_number(cell) and (seems_dated(cell) or (cell.has(':') and digits_in(cell) >= 4))
    })
  })
}
