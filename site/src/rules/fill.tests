// A negative number stands for a quarter hour that wasn't measured.
fn roof(energies: [Int]) -> List<Measured> {
  energies.map(energy => if energy < 0 { Measured {} } else { Measured { energy, minutes: 15 } })
}

fn estimates(filled: Filled) -> List<Int> { filled.estimates.map(energy => energy else -1) }

test "a gap takes its neighbor's shape, at this roof's size" {
  filled = fill(roof([100, -1, -1, 300]), [roof([200, 500, 80, 600])], [0], 2)
  expect estimates(filled) == [-1, 250, 40, -1]
  expect filled.gaps == [(Gap { from: 1, to: 3 }, Outcome.filled(0))]
}

test "a gap that's one quarter hour over the limit stays empty" {
  filled = fill(roof([100, -1, -1, 300]), [roof([200, 500, 80, 600])], [0], 1)
  expect estimates(filled) == [-1, -1, -1, -1] and filled.gaps[0].1 == :too_long
}

test "only the missing minutes of a quarter hour are estimated" {
  var own = roof([300, 0, 300])
  own[1] = Measured { energy: 170, minutes: 10 }
  expect estimates(fill(own, [roof([100, 90, 100])], [0], 1)) == [-1, 90, -1]
}

test "a neighbor with a gap of its own, or that's switched off, is passed over" {
  own = roof([100, -1, -1, 100])
  roofs = [roof([10, 10, -1, 10]), roof([0, 0, 0, 0]), roof([10, 5, 6, 10])]
  expect estimates(fill(own, roofs, [0, 1, 2], 4)) == [-1, 50, 60, -1]
  expect fill(own, roofs, [0, 1], 4).gaps[0].1 == :no_neighbor
}

test "a glimmer at dawn doesn't set the scale" {
  own = roof([0, 0, 0, 9, -1, 0, 0, 0, 0, 991])
  expect estimates(fill(own, [roof([0, 0, 0, 1, 100, 0, 0, 0, 0, 999])], [0], 4))[4] == 100
}

test "with a steady neighbor, just the short gaps are filled" (is_measured: List<Bool>, limit: u8) {
  own = roof(is_measured.map(is_there => if is_there { 60 } else { -1 }))
  filled = fill(own, [roof(List.filled(own.size, 20))], [0], limit % 5)
  for at, is_there in is_measured {
    (before, after) = (is_measured[..at].reversed().find(true), is_measured[at..].find(true))
    is_short = before is some(back) and after is some(ahead) and back + ahead <= limit % 5
    expect estimates(filled)[at] == if not is_there and is_short { 60 } else { -1 }
  }
}

test "a neighbor that's switched off is passed over on a dull day too" {
  own = roof([1000, 100, 100, 100, 100, -1, 100, 100])
  (off, on) = (roof(List.filled(8, 0)), roof([100, 10, 10, 10, 10, 10, 10, 10]))
  expect estimates(fill(own, [off, on], [0, 1], 4))[5] == 100
  expect fill(own, [off, on], [0], 4).gaps[0].1 == :no_neighbor
}
