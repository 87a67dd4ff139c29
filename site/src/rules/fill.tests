// A negative number stands for a quarter hour that wasn't measured.
fn roof(energies: [Int]) -> List<Measured> {
  energies.map(energy => if energy < 0 { Measured {} } else { Measured { energy, minutes: 15 } })
}

fn estimates(filled: Filled) -> List<Int> { filled.estimates.map(energy => energy else -1) }

test "a gap takes its neighbor's shape, at this roof's size" {
  filled = fill(roof([100, -1, -1, 300]), [roof([200, 500, 80, 600])], [0], 2)
  expect estimates(filled) == [-1, 250, 40, -1]
  expect filled.gaps == [(Gap { from: 1, to: 3 }, Outcome.filled(0))]
}

test "a gap that's one quarter hour over the limit stays empty" {
  filled = fill(roof([100, -1, -1, 300]), [roof([200, 500, 80, 600])], [0], 1)
  expect estimates(filled) == [-1, -1, -1, -1] and filled.gaps[0].1 == :too_long
}

test "only the missing minutes of a quarter hour are estimated" {
  var own = roof([300, 0, 300])
  own[1] = Measured { energy: 170, minutes: 10 }
  expect estimates(fill(own, [roof([100, 90, 100])], [0], 1)) == [-1, 90, -1]
}

test "a neighbor with a gap of its own, or that's switched off, is passed over" {
  own = roof([100, -1, -1, 100])
  roofs = [roof([10, 10, -1, 10]), roof([0, 0, 0, 0]), roof([10, 5, 6, 10])]
  expect estimates(fill(own, roofs, [0, 1, 2], 4)) == [-1, 50, 60, -1]
  expect fill(own, roofs, [0, 1], 4).gaps[0].1 == :no_neighbor
}

test "a glimmer at dawn doesn't set the scale" {
  own = roof([0, 0, 0, 9, -1, 0, 0, 0, 0, 991])
  expect estimates(fill(own, [roof([0, 0, 0, 1, 100, 0, 0, 0, 0, 999])], [0], 4))[4] == 100
}

test "with a steady neighbor, just the short gaps are filled" (is_measured: List<Bool>, limit: u8) {
  own = roof(is_measured.map(is_there => if is_there { 60 } else { -1 }))
  filled = fill(own, [roof(List.filled(own.size, 20))], [0], limit % 5)
  for at, is_there in is_measured {
    (before, after) = (is_measured[..at].reversed().find(true), is_measured[at..].find(true))
    is_short = before is some(back) and after is some(ahead) and back + ahead <= limit % 5
    expect estimates(filled)[at] == if not is_there and is_short { 60 } else { -1 }
  }
}

test "a neighbor that's switched off is passed over on a dull day too" {
  own = roof([1000, 100, 100, 100, 100, -1, 100, 100])
  (off, on) = (roof(List.filled(8, 0)), roof([100, 10, 10, 10, 10, 10, 10, 10]))
  expect estimates(fill(own, [off, on], [0, 1], 4))[5] == 100
  expect fill(own, [off, on], [0], 4).gaps[0].1 == :no_neighbor
}

// Three days of eight hours' light. The first has the roof's best quarter hour, of 10,000.
fn sunlight(percent: Int) -> List<Int> {
  List.filled_by(3 * usual_quarters, at => {
    is_lit = 34 <= at % usual_quarters < 64
    if not is_lit { 0 } else if at < usual_quarters { 10_000 } else { 100 * percent }
  })
}

// How long a neighbor says zero for.
type Outage = just_the_gap | that_day | all_along

test "a gap gets its sunlight from a neighbor that saw it, and never zeros from one that's dead" (
  dullness: u8,
  start: u8,
  length: u8,
  outage: Outage,
) {
  sun = sunlight(100 - Int(dullness % 94))
  from = usual_quarters + Int(start % 64)
  to = from + 32 - Int(length % 32)
  (off_from, off_to) = match outage {
    :just_the_gap => (from, to)
    :that_day => (usual_quarters, 2 * usual_quarters)
    :all_along => (0, sun.size)
  }

  own = roof(List.filled_by(sun.size, at => if from <= at < to { -1 } else { sun[at] }))
  off = roof(List.filled_by(sun.size, at => if off_from <= at < off_to { 0 } else { sun[at] }))
  roofs = [off, roof(sun.map(energy => energy / 2))]
  expect estimates(fill(own, roofs, [0, 1], 32))[from..to] == sun[from..to]
  if outage == :all_along { expect fill(own, roofs, [0], 32).gaps[0].1 == :no_neighbor }
}

test "with sun on both sides, even a chosen neighbor's zeros give way to another's readings" {
  (own, on) = (roof([100, -1, -1, 100]), roof([10, 5, 6, 10]))
  off = roof([10, 0, each(0, -1), 10])
  expect estimates(fill(own, [off, on], [1, 0], 4, chosen: 0)) == [-1, 50, 60, -1]
  expect fill(own, [off], [0], 4, chosen: 0).gaps[0].1 == :no_neighbor
}

test "a chosen neighbor gives way for no other reason" {
  on = roof([10, 5, 6, 10])
  for (own, chosen, outcome) in [
    ([100, -1, -1, 100], [10, -1, -1, 10], Outcome.no_neighbor),
    ([100, -1, -1, 100], [10, 1, -1, 10], Outcome.no_neighbor),
    ([100, -1, -1, 100], [10, 1, 0, 10], Outcome.filled(0)),
    ([100, -1, -1, 5], [10, 0, 0, 10], Outcome.filled(0)),
  ] {
    expect fill(roof(own), [roof(chosen), on], [1, 0], 4, chosen: 0).gaps[0].1 == outcome
  }
}

test "the scale comes from the nearest of an hour, a day and a week that had light" {
  middle = 700
  (distance, side) = (each(1, 4, 5, 96, 97, 672, 673), each(-1, 1))
  var own = List.filled(2 * middle, 0), theirs = List.filled(2 * middle, 0)
  (own[middle], theirs[middle]) = (-1, 100)

  // This roof makes twice as much at that distance, and eight times just past each reach beyond it.
  (own[middle + side * distance], theirs[middle + side * distance]) = (200, 100)
  for reach in [4, 96, 672] {
    if reach >= distance {
      (own[middle - side * (reach + 1)], theirs[middle - side * (reach + 1)]) = (800, 100)
    }
  }

  expect estimates(fill(roof(own), [roof(theirs)], [0], 1))[middle]
    == if distance <= 672 { 200 } else { -1 }
}
