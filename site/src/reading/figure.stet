// Reads the numbers in an export's column, whichever of the point and the comma is its decimal
// mark.

// A number as it's written, in millionths, so that six decimals are kept exactly.
pub type Figure = Int where -1_000_000_000_000_000 <= it <= 1_000_000_000_000_000

pub const one = 1_000_000

pub table Mark | decimal: Str | grouping: Str {
  point        | "."          | ","
  comma        | ","          | "."
}

// These may separate thousands too, whichever the decimal mark is.
const spacers: List<Text> = [" ", "\u{a0}", "\u{202f}", "'", "’"]

pub fn parse(text: Str, mark: Mark) -> Figure? {
  parse_unspaced(text, mark) else parse_spaced(text, mark)
}

fn parse_spaced(text: Str, mark: Mark) -> Figure? {
  if text.contains(mark.grouping) or not has_spacer(text) { return none }
  var grouped = Text(text)
  for spacer in spacers { grouped = grouped.replace(spacer, mark.grouping) }
  parse_unspaced(grouped, mark)
}

fn has_spacer(text: Str) -> Bool { spacers.any(spacer => text.contains(spacer)) }

fn parse_unspaced(text: Str, mark: Mark) -> Figure? {
  if not is_grouped_in_threes(text, mark) { return none }
  number = try text.replace(mark.grouping, "").replace(mark.decimal, ".").to_float()
  Figure.of(try (number * F64(one)).round().to_int())
}

pub fn is_number(text: Str) -> Bool { Mark.all.any(mark => parse(text, mark) is not none) }

// Without this, a stray "1,5" among decimal points would be read as 15, and "0,950" as 950.
fn is_grouped_in_threes(text: Str, mark: Mark) -> Bool {
  if not text.contains(mark.grouping) { return true }
  (whole, fraction) =
    (text.strip_prefix("-") else text.strip_prefix("+") else text).cut_text(mark.decimal)
  groups = whole.split_text(mark.grouping).list()
  1 <= groups[0].size <= 3
    and not groups[0].starts_with("0")
    and groups[1..].all(group => group.size == 3)
    and groups.all(group => group.bytes.all(byte => byte.is_digit()))
    and not (fraction else "").contains(mark.grouping)
}

// Works out a column's decimal mark. 1,234 could be either, so the numbers that couldn't decide.
// It's none if they disagree, and there's such a number to get wrong.
pub fn mark_of(cells: [Str]) -> Mark? {
  var points = 0, commas = 0, unsure = List<Str>()
  for cell in cells {
    if not cell.has('.') and not cell.has(',') { continue }
    match (parse(cell, :point), parse(cell, :comma)) {
      (some(_), none) => points += 1
      (none, some(_)) => commas += 1
      (some(_), some(_)) => unsure.push(cell)
      (none, none) => {}
    }
  }

  if points > 0 and commas > 0 and not unsure.is_empty() { return none }
  if points + commas > 0 {
    return if commas > points { :comma } else { :point }
  }

  if unsure.is_empty() { return :point }

  // Beside a bare 950, a mark separates thousands, unless a 1 200 shows that spaces do.
  is_grouping = cells.any(cell => (cell.to_int() else 0) >= 100)
    and not cells.any(cell => has_spacer(cell) and is_number(cell))
  sign_of_decimal_comma = if is_grouping { "." } else { "," }
  if unsure.any(cell => cell.contains(sign_of_decimal_comma)) { :comma } else { :point }
}
