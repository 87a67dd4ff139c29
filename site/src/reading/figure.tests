test "a column's decimal mark is worked out from all of its numbers" {
  expect mark_of(["0", "1.234", "0.5"]) == :point
  expect mark_of(["0", "1,234", "0,950"]) == :comma
  expect mark_of(["1.234,5"]) == :comma
  expect mark_of(["1,234.5"]) == :point
  expect mark_of(["950", "1,234"]) == :point
  expect mark_of(["950", "1.234"]) == :comma
  expect mark_of(["0", "1,234"]) == :comma
  expect mark_of([]) == :point
}

test "numbers are read with either mark" {
  expect parse("1,234.5", :point) == 1_234_500_000
  expect parse("-1.234,5", :comma) == -1_234_500_000
  expect parse("1e-05", :point) == 10
  for text in ["", "-", "n/a", "NaN", "inf", "1,5", "1.2.3", "4294967295"] {
    expect parse(text, :point) is none
  }
}

test "six decimals are kept exactly" (figure: Figure) {
  sign = if figure < 0 { "-" } else { "" }
  expect parse("{sign}{figure.abs() / one}.{(figure.abs() % one).zero_pad(6)}", :point) == figure
}
