// How closely two curves rise and fall together, from -1 to 1. A point that either lacks is left
// out, and it's none if what remains is too short or too flat to tell.
pub fn likeness(a: [F64?], b: [F64?]) -> F64? {
  var count = 0.0, sum_a = 0.0, sum_b = 0.0, square_a = 0.0, square_b = 0.0, product = 0.0
  for at in 0..min(a.size, b.size) {
    x = a[at] else continue
    y = b[at] else continue
    count += 1.0
    sum_a += x
    sum_b += y
    square_a += x * x
    square_b += y * y
    product += x * y
  }

  (spread_a, spread_b) = (count * square_a - sum_a * sum_a, count * square_b - sum_b * sum_b)
  if count < fewest_points or spread_a <= 0.0 or spread_b <= 0.0 { return none }
  (count * product - sum_a * sum_b) / (spread_a * spread_b).sqrt()
}

const fewest_points = 16.0

test "size doesn't matter, and shape does" {
  hill: List<F64?> = List.filled_by(20, at => some(F64(at * (20 - at))))
  expect likeness(hill, hill.map(y => y.map(it => 3.0 * it))) == 1.0
  expect likeness(hill, hill.map(y => y.map(it => 100.0 - it))) == -1.0
  expect likeness(hill, List.filled(20, some(5.0))) is none
  expect likeness(hill[..5], hill) is none
}
