// Notices a text whose readings go on in another form, as when two exports are pasted together.
import csv
import ./lines { Line, separators, split }
import ./stamp_columns { StampColumns }
import ./titles { Labels }

// How an export writes its readings.
pub data Form { separator: csv.Separator, stamps: StampColumns }

// Lines in a row that have one `form`, from the line numbered `start`.
data Run { form: Form? = none, start: Int = 0, labels: Labels = Labels() }

// The start of the first run that has a reading in another form than the text's first reading.
// `above` and `body` were cut from `text` by its `own` form.
pub fn line_with_second(own: Form, above: [Line], body: [Line], text: Str) -> Int? {
  sample = try body.first_where(line => own.stamps.hold_a_stamp(line))
  pasted = Pasted {
    texts: text.lines(),
    body_from: body[0].number,
    own,
    sample,
    pattern: own.stamps.text_in(sample),
  }

  var first: Form? = none, run = Run {}
  for part in [above, body] {
    for line in part {
      kind = pasted.kind_of(line)
      form = pasted.form_of(kind)
      if form != run.form { run = Run { form, start: line.number } }
      if form == first or not is_reading(kind, edit run.labels) { continue }
      if first is not none { return run.start }
      first = form
    }
  }

  none
}

// `sample` is a line of the body that has a stamp, and `pattern` is that stamp as it's written.
data Pasted { texts: List<Str>, body_from: Int, own: Form, sample: Line, pattern: Text }

// Any line but one of the body's `own` is cut again, by whichever separator gives it a stamp.
type Kind = own | other(form: Form, cut: Line, is_at_top: Bool) | unstamped

fn Pasted.kind_of(self, line: Line) -> Kind {
  is_in_body = line.number >= @body_from
  if is_in_body
      and (looks_like(@own.stamps.text_in(line), @pattern) or @own.stamps.hold_a_stamp(line)) {
    return :own
  }

  (form, cut) = @other_form(@texts[line.number - 1]) else return :unstamped
  has_headings = (@texts.get(line.number - 2) else "").has(form.separator)
  :other(form, cut, not is_in_body and not has_headings)
}

fn Pasted.form_of(self, kind: Kind) -> Form? {
  match kind {
    :own => @own
    :other(form, _, _) => form
    :unstamped => none
  }
}

fn is_reading(kind: Kind, edit labels: Labels) -> Bool {
  match kind {
    :own => true
    :other(form, cut, is_at_top) => labels.take_line(cut, form.stamps, is_at_top)
    :unstamped => false
  }
}

// They differ only in their digits, which is quicker to tell than reading a stamp.
fn looks_like(text: Str, pattern: Str) -> Bool {
  if text.size != pattern.size { return false }
  for at, byte in text.bytes {
    if byte != pattern[at] and not (byte.is_digit() and pattern[at].is_digit()) { return false }
  }

  true
}

// The form of a line that has a stamp, and its cells. A stamp that the sample has too, such as an
// interval's end, doesn't make another form.
fn Pasted.other_form(self, text: Str) -> (Form, Line)? {
  for separator in separators {
    if not text.has(separator) { continue }
    line = split(text, separator).first() else continue
    stamps = StampColumns.find(line, line.cells.size) else continue
    is_beside = separator == @own.separator and stamps.first != @own.stamps.first
    if is_beside and stamps.hold_a_stamp(@sample) { return none }
    return (Form { separator, stamps }, line)
  }

  none
}
