import ./energy { Length }

test "short readings are added up, and a missing one leaves its minutes out" {
  spans = [150, 155, 160, 165, 175].map(start => Span { start, minutes: 5, energy: start })
  expect resample(spans, 10, 3)
    == [Measured { energy: 465, minutes: 15 }, Measured { energy: 340, minutes: 10 }, Measured {}]
}

test "an hour is split in four, down to the last milliwatt-hour" {
  quarters = resample([Span { start: 0, minutes: 60, energy: 1001 }], 0, 4)
  expect quarters.map(it => it.energy) == [250, 250, 250, 251]
  expect quarters.all(it => it.is_spread and it.is_whole())
}

test "each share is within a milliwatt-hour of its minutes' worth" (
  start: u8,
  minutes: Length,
  energy: i32,
) {
  for at, quarter in resample([Span { start, minutes, energy }], 0, 24) {
    inside = List.filled_by(minutes, minute => start + minute).count(minute => minute / 15 == at)
    expect quarter.minutes == inside
    expect (quarter.energy * minutes - Int(energy) * inside).abs() < minutes
  }
}
