import ./lines { Line, seems_dated }
import ./stamp { DateOrder, Stamp }

// The columns that hold a line's stamp. There are two if the date and the time are apart.
pub data StampColumns { first: Int, count: Int }

// Finds a stamp among a line's first `width` cells.
pub fn StampColumns.find(line: Line, width: Int) -> StampColumns? {
  var found = List<StampColumns>()
  for first in 0..width {
    for count in 1..=2 {
      columns = StampColumns { first, count }
      if columns.end() <= width and columns.hold_a_stamp(line) { found.push(columns) }
    }
  }

  // A serial number can pass for Unix time, so a written date comes first.
  found.first_where(columns => line.cell(columns.first).to_int() is none) else found.first()
}

// The column just after them.
pub fn StampColumns.end(self) -> Int { @first + @count }

pub fn StampColumns.text_in(self, line: Line) -> Text {
  if @count == 1 { line.cell(@first) } else { "{line.cell(@first)} {line.cell(@first + 1)}" }
}

pub fn StampColumns.date_in(self, line: Line) -> Str { line.cell(@first).cut(' ').0.cut('T').0 }

pub fn StampColumns.hold_a_stamp(self, line: Line) -> Bool {
  text = @text_in(line)
  DateOrder.all.any(order => Stamp.parse(text, order) is not none)
}

// Its stamp may still turn out to be unreadable.
pub fn StampColumns.seem_filled_in(self, line: Line) -> Bool { seems_dated(line.cell(@first)) }
