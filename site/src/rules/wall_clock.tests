import time

fn day(date: Str) -> Int {
  (time.Date.read(date) else panic("that's a date")).day_number()
}

fn clock(name: Str) -> WallClock { WallClock.named(name) else panic("that's a zone") }

test "a day has 92 quarter hours when the clocks go forward, and 100 when they go back" {
  for (name, forward, back) in [
    ("Europe/Berlin", "2025-03-30", "2025-10-26"),
    ("America/New_York", "2025-03-09", "2025-11-02"),
    ("Australia/Sydney", "2025-10-05", "2025-04-06"),
    // These two change their clocks at midnight.
    ("America/Santiago", "2025-09-07", "2025-04-05"),
    ("America/Havana", "2025-03-09", "2025-11-02"),
  ] {
    place = clock(name)
    for number in day("2025-01-01")..=day("2025-12-31") {
      expected = if number == day(forward) { 92 } else if number == day(back) { 100 } else { 96 }
      expect place.quarters_in(number) == expected
    }
  }
}

test "the repeated hour has two instants, and the skipped one has none" {
  berlin = clock("Europe/Berlin")
  autumn = day("2026-10-25") * day_minutes
  expect berlin.instants_of(autumn + 150) == [autumn + 30, autumn + 90]
  expect berlin.instants_of(autumn + 180) == [autumn + 120]
  expect berlin.instants_of(day("2026-03-29") * day_minutes + 150).is_empty()
}

test "winter time is the same in either hemisphere's summer" {
  expect clock("Europe/Dublin").winter_offset(day("2026-07-01") * day_minutes) == 0
  expect clock("Australia/Sydney").winter_offset(day("2026-01-01") * day_minutes) == 600
}

test "every zone has a clock" {
  set_time_limit(120s)
  for name in tzdata.names() { expect WallClock.named(name) is not none }
  expect WallClock.named("Mars/Olympus") is none
}

test "every zone's days begin when the time zone database says that they do" {
  set_time_limit(120s)
  for name in tzdata.names() {
    (place, theirs) = (clock(name), tzdata.load(name) else panic("that's a zone"))
    for change in place.changes.filter(
      it => day("2020-01-01") <= it.at / day_minutes < day("2030-01-01")
    ) {
      for number in change.at / day_minutes - 1..=change.at / day_minutes + 2 {
        start = theirs.start_of_day(time.Date.from_day_number(number))
        expect (name, place.first_quarter(number) * quarter_hour) == (name, start.seconds() / 60)
      }
    }
  }
}
