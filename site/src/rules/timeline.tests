import ../helpers { midnight }
import ../wording

// Each day's date, the time at which it begins, and its quarter hours.
fn days_around(zone_name: Str, date: Str) -> List<Text> {
  zone = WallClock.named(zone_name) else panic("that's a zone")
  noon = zone.instants_of(midnight(date) + 720)[0]
  timeline = Timeline.covering(zone, noon - day_minutes, noon + day_minutes)
  timeline.days.map(
    day => "{day.date()} {wording.time(zone.stamp_at(timeline.instant_at(day.from)))} {day.size()}"
  )
}

test "a day begins at its local midnight, on either side of UTC" {
  expect days_around("America/Los_Angeles", "2025-11-02")
    == ["2025-11-01 00:00 96", "2025-11-02 00:00 100", "2025-11-03 00:00 96"]
  expect days_around("Pacific/Chatham", "2025-09-28")
    == ["2025-09-27 00:00 96", "2025-09-28 00:00 92", "2025-09-29 00:00 96"]
}

test "where midnight is skipped it begins at 01:00, and where it's repeated, at the first one" {
  expect days_around("America/Havana", "2025-03-09")
    == ["2025-03-08 00:00 96", "2025-03-09 01:00 92", "2025-03-10 00:00 96"]
  expect days_around("America/Havana", "2025-11-02")
    == ["2025-11-01 00:00 96", "2025-11-02 00:00 100", "2025-11-03 00:00 96"]
}

test "readings that fill a day exactly add no day on either side" {
  start = midnight("2026-07-01")
  expect Timeline.covering(WallClock.fixed(0), start, start + day_minutes).days.size == 1
}
