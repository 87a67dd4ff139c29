import ../helpers { berlin, midnight }

// Quarter-hour readings from the instant `start`. A negative number stands for a missing one.
fn input(start: Int, energies: [Int]) -> Input {
  spans = List.filled_by(energies.size, at => Span {
    start: start + at * 15,
    minutes: 15,
    energy: energies[at],
  })

  Input { spans: spans.filter(span => span.energy >= 0) }
}

test "the timeline has whole local days, and totals each one" {
  // It's 22:00 UTC when the day of the change begins in Berlin.
  start = midnight("2026-10-25") - 120
  aligned = align([input(start - 15, List.filled(102, 7))], berlin(), 4)
  expect aligned.timeline.days.map(day => ("{day.date()}", day.size()))
    == [("2026-10-24", 96), ("2026-10-25", 100), ("2026-10-26", 96)]
  expect aligned.roofs[0].totals.map(total => total.energy()) == [7, 700, 7]
}

test "a reading across midnight is shared between its two days" {
  start = midnight("2026-07-01") - 120
  spans: List<Span> = [Span { start: start - 20, minutes: 60, energy: 600 }]
  expect align([Input { spans }], berlin(), 4).roofs[0].totals.map(total => total.measured)
    == [200, 400]
}

test "a gap is filled from the roof that's most alike, unless another is chosen" {
  start = midnight("2026-07-01") + 360
  hill = List.filled_by(24, at => at * (24 - at) * 10)
  var with_gap = copy hill
  with_gap[12] = -1
  others = [input(start, List.filled_by(24, at => 500 + at)), input(start, hill)]
  outcome = align([input(start, with_gap)].list() + others.list(), berlin(), 1).roofs[0].gaps[0].1
  expect outcome == :filled(2)
  chosen = Input { ..input(start, with_gap), neighbor: 1 }
  expect align([chosen].list() + others.list(), berlin(), 1).roofs[0].gaps[0].1 == :filled(1)
}

test "silence at night isn't counted as missing daylight" {
  start = midnight("2026-07-01") + 600
  sunny = input(start, [5, 5, 5] + List.filled(93, -1) + [5, -1, 5])
  aligned = align([sunny], berlin(), 4)
  expect aligned.timeline.days.map(day => aligned.missing_in_daylight(0, day.from, day.to))
    == [0, 1]
}

test "roofs that are years apart are refused" {
  roofs = [input(midnight("2026-07-01"), [1]), input(midnight("2062-07-01"), [1])]
  expect align(roofs, berlin(), 4) fails :too_long(_, _)
  expect align([], berlin(), 4) fails :no_roofs
}
