test "a column's decimal mark is worked out from all of its numbers" {
  expect mark_of(["0", "1.234", "0.5"]) == :point
  expect mark_of(["0", "1,234", "0,950"]) == :comma
  expect mark_of(["1.234,5"]) == :comma
  expect mark_of(["1,234.5"]) == :point
  expect mark_of(["950", "1,234"]) == :point
  expect mark_of(["950", "1.234"]) == :comma
  expect mark_of(["0", "1,234"]) == :comma
  expect mark_of([]) == :point
}

test "numbers are read with either mark" {
  expect parse("1,234.5", :point) == 1_234_500_000
  expect parse("-1.234,5", :comma) == -1_234_500_000
  expect parse("1e-05", :point) == 10
  for text in ["", "-", "n/a", "NaN", "inf", "1,5", "1.2.3", "4294967295"] {
    expect parse(text, :point) is none
  }
}

test "six decimals are kept exactly" (figure: Figure) {
  sign = if figure < 0 { "-" } else { "" }
  expect parse("{sign}{figure.abs() / one}.{(figure.abs() % one).zero_pad(6)}", :point) == figure
}

// A number of thousandths, with three decimals.
fn written(thousandths: Int, mark: Mark) -> Text {
  "{thousandths / 1000}{mark.decimal}{(thousandths % 1000).zero_pad(3)}"
}

type Cell = number(u16) | other_mark(u16) | word(u8)

const words: List<Text> = ["", "-", "k.A.", "n.a.", "off, no sun", "25.10.2026", "-,--"]

test "whatever else is in a column, a number is read as it was meant or not at all" (
  cells: List<Cell>,
  mark: Mark,
) {
  other: Mark = if mark == :point { :comma } else { :point }

  // Like any roof's, the column has a dawn, which is under 1.
  var meant = List<(Text, Int?)>()
  for cell in [Cell.number(20)].list() + cells {
    match cell {
      :number(amount) => meant.push((written(amount, mark), Int(amount) * 1000))
      :other_mark(amount) =>
        meant.extend([(written(20, other), 20_000), (written(amount, other), Int(amount) * 1000)])
      :word(at) => meant.push((words[at % words.size], none))
    }
  }

  is_mixed = cells.any(cell => cell is :other_mark(_))
  found = mark_of(meant.map(it => it.0))
  if not is_mixed { expect found == mark }
  chosen = found else return
  for (text, figure) in meant {
    read = parse(text, chosen).map(it => Int(it))
    expect read == figure or (is_mixed and read is none)
  }
}

test "digits with spaces among them are a number just if the spaces set off thousands" {
  (space, sign, mark) = (each(" ", "’"), each("", "-"), each(Mark.all))
  for first in ["0", "7", "07", "70", "700", "7000"] {
    for rest in ["5", "50", "500", "5000", "5e2", " 500", "500 050", "500 05", "50 050"] {
      is_sound = first is "7" | "70" | "700" and rest is "500" | "500 050"
      meant = "{sign}{first}{rest.replace(" ", "")}{mark.decimal}25"
      text = "{sign}{first} {rest}{mark.decimal}25".replace(" ", space)
      expect parse(text, mark) == if is_sound { parse(meant, mark) } else { none }
    }
  }

  expect parse("1{mark.decimal}234{space}567", mark) is none
  expect parse("1{space}234{mark.grouping}567", mark) is none
}

test "where spaces set off the thousands, a point or a comma doesn't" {
  mark = each(Mark.all)
  expect mark_of(["950", "1 200", "12{mark.decimal}345"]) == mark
  expect mark_of(["950", "1 200{mark.decimal}345"]) == mark
}
