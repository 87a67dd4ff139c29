// Reads the numbers in an export's column, whichever of the point and the comma is its decimal
// mark.

// A number as it's written, in millionths, so that six decimals are kept exactly.
pub type Figure = Int where -1_000_000_000_000_000 <= it <= 1_000_000_000_000_000

pub const one = 1_000_000

pub table Mark | decimal: Str | grouping: Str {
  point        | "."          | ","
  comma        | ","          | "."
}

pub fn parse(text: Str, mark: Mark) -> Figure? {
  if not is_grouped_in_threes(text, mark) { return none }
  number = try text.replace(mark.grouping, "").replace(mark.decimal, ".").to_float()
  Figure.of(try (number * F64(one)).round().to_int())
}

// Without this, a stray "1,5" among decimal points would be read as 15.
fn is_grouped_in_threes(text: Str, mark: Mark) -> Bool {
  if not text.contains(mark.grouping) { return true }
  (whole, fraction) = text.cut_text(mark.decimal)
  groups = whole.split_text(mark.grouping).list()
  groups[1..].all(group => group.size == 3) and not (fraction else "").contains(mark.grouping)
}

// Works out a column's decimal mark. 1,234 could be either, so a number that couldn't decides.
pub fn mark_of(cells: [Str]) -> Mark {
  var points = 0, commas = 0
  for cell in cells {
    match certain_mark(cell) {
      some(:point) => points += 1
      some(:comma) => commas += 1
      none => {}
    }
  }

  if points + commas > 0 {
    return if commas > points { :comma } else { :point }
  }

  // Beside a bare 950, a mark separates thousands.
  has_hundreds = cells.any(cell => (cell.to_int() else 0) >= 100)
  sign_of_decimal_comma = if has_hundreds { "." } else { "," }
  if cells.any(cell => cell.contains(sign_of_decimal_comma)) { :comma } else { :point }
}

fn certain_mark(cell: Str) -> Mark? {
  (point, comma) = (cell.bytes.find_last('.') else -1, cell.bytes.find_last(',') else -1)
  if point == comma { return none }
  at = max(point, comma)
  whole = cell[..at].strip_prefix("-") else cell[..at]
  could_be_thousands = cell.size - at == 4 and 1 <= whole.size <= 3 and not whole.starts_with("0")
  if could_be_thousands { none } else if point > comma { :point } else { :comma }
}
