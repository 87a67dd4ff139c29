// Looks at the lines that don't fit a text's layout, since they may be from another export.
import csv
import ./figure
import ./layout { Layout, Line, StampColumns, digits_in, seems_dated, separators, split }

// How an export writes its readings.
data Form { separator: csv.Separator, stamps: StampColumns }

// The first line of readings that go on in another form than those above them.
pub fn line_with_second(found: Layout, texts: [Str]) -> Int? {
  own = Form { separator: found.separator, stamps: found.stamps }
  sample = try found.body.first_where(line => own.stamps.hold_a_stamp(line))
  pattern = own.stamps.text_in(sample)
  var first: Form? = none, current: Form? = none, start = 0, names = Set<Text>()
  for lines in [found.above[..], found.body[..]] {
    for line in lines {
      is_in_body = line.number >= found.body[0].number
      is_own = is_in_body
        and (looks_like(own.stamps.text_in(line), pattern) or own.stamps.hold_a_stamp(line))
      other = if is_own { none } else { other_form(texts[line.number - 1], own, sample) }
      form = if is_own { some(own) } else { other?.0 }
      if form != current { (current, start, names) = (form, line.number, Set()) }
      if form is none or form == first { continue }

      // A title or a footer may have a date and a number too. But it has a label of its own, or
      // else it's at the top, with no headings over it.
      if other is some((theirs, cut)) {
        if not theirs.has_number(cut) { continue }
        is_labeled = theirs.stamps.first > 0 and not figure.is_number(cut.cell(0))
        is_at_top =
          not is_in_body and not (texts.get(line.number - 2) else "").has(theirs.separator)
        is_title = if is_labeled { not names.has(cut.cell(0)) } else { is_at_top }
        names.add(cut.cell(0))
        if is_title { continue }
      }

      if first is not none { return start }
      first = form
    }
  }

  none
}

// They differ only in their digits, which is quicker to tell than reading a stamp.
fn looks_like(text: Str, pattern: Str) -> Bool {
  if text.size != pattern.size { return false }
  for at, byte in text.bytes {
    if byte != pattern[at] and not (byte.is_digit() and pattern[at].is_digit()) { return false }
  }

  true
}

// The form of a line that has a stamp, and its cells. `sample` is a line in the layout's `own`
// form, whose other stamps, such as an interval's end, don't make another.
fn other_form(text: Str, own: Form, sample: Line) -> (Form, Line)? {
  for separator in separators {
    if not text.has(separator) { continue }
    line = split(text, separator).first() else continue

    // Here the stamp may be in the last column.
    stamps = layout.stamp_columns(Line { ..line, cells: line.cells + [Text("")] }) else continue
    is_beside = separator == own.separator and stamps.first != own.stamps.first
    if is_beside and stamps.hold_a_stamp(sample) { return none }
    return (Form { separator, stamps }, line)
  }

  none
}

fn Form.has_number(self, line: Line) -> Bool {
  (line.cells[..@stamps.first] + line.cells[@stamps.first + @stamps.count..]).any(
    cell => figure.is_number(cell.trim())
  )
}

// Whether a line has a number beside a date or a time, even one that the page can't read.
pub fn may_be_reading(text: Str) -> Bool {
  used = separators.filter(separator => text.has(separator))
  (if used.is_empty() { [csv.Separator(' ')].list() } else { used }).any(separator => {
    cells = split(text, separator).flat_map(line => line.cells.map(cell => Text(cell.trim())))
    cells.any(cell => figure.is_number(cell)) and cells.any(cell => {
      not figure.is_number(cell) and (seems_dated(cell) or (cell.has(':') and digits_in(cell) >= 4))
    })
  })
}
