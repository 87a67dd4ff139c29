import ../helpers { berlin, export_of, from_noon, midnight, staged }
import ../reading/sheet { Sheet }
import ./clash { Clash, ClashKind }
import ./convention { Convention }
import ./energy { watt_hour }

fn rises_of(text: Str, size: RoofSize? = none, unit: Unit = :total_watt_hours) -> Shifted {
  convention = Convention { unit, timebase: :local, edge: :start }
  staged(Sheet.parse("Time,Meter\n{text}"), convention, berlin(), size: size).1
}

// Each span's start in minutes from midnight UTC, its length and its watt-hours.
fn spans(date: Str, readings: Str) -> List<(Int, Int, Int)> {
  rises_of(export_of(date, readings)).spans
    .map(span => (span.start - midnight(date), Int(span.minutes), span.energy / watt_hour))
}

fn newest_first(text: Str) -> Text { text.lines().reversed().join("\n") }

fn stop(text: Str, size: RoofSize? = none) -> (ClashKind, Int)? {
  _ = rises_of(text, size: size) catch Clash(clash) { return (clash.kind, clash.row.line) }
  none
}

test "readings that are one and a half intervals apart leave all the time between them missing" {
  noon = midnight("2026-07-01") + 600
  shifted = rises_of(export_of("2026-07-01", "12:00=0 12:10=1 12:20=3 12:34=6 12:49=10 12:59=15"))
  expect shifted.spans.map(span => (span.start - noon, Int(span.minutes), span.energy))
    == [(0, 10, 1000), (10, 10, 2000), (20, 14, 3000), (49, 10, 5000)]
  expect shifted.meter?.outages
    == [Outage { start: noon + 34, end: noon + 49, energy: 4000 }].list()
}

test "rises of less than a milliwatt-hour add up" {
  shifted = rises_of(from_noon("7.0009|7.0015|7.0021|7.0027|7.0033"))
  expect shifted.spans.map(span => span.energy) == [0, 1, 0, 1]
}

test "each pass through the repeated hour has its own rise, and copies count once" {
  once = "00:00=0 01:00=4 02:00=12 02:00=24 03:00=40 04:00=60"
  expect spans("2026-10-25", each(once, "{once} {once}", once.words().list().reversed().join(" ")))
    == [(-120, 60, 4), (-60, 60, 8), (0, 60, 12), (60, 60, 16), (120, 60, 20)]
}

test "in the skipped hour, just a line that repeats the reading before is left out" {
  idle = each("02:30=11", "02:00=11 02:15=11 02:30=11 02:45=11")
  expect spans("2026-03-29", "01:30=10 01:45=11 {idle} 03:00=13 03:15=16")
    == [(30, 15, 1), (45, 15, 2), (60, 15, 3)]
  for other in [0, 10, 12, 13] {
    expect stop(export_of("2026-03-29", "01:30=10 01:45=11 02:30={other} 03:00=13 03:15=16"))
      == (:skipped_time, 4)
  }

  expect stop(export_of("2026-03-29", "02:45=11 03:00=11 03:15=16")) == (:skipped_time, 2)
  expect stop(export_of("2026-03-29", "01:45=11 02:00=11")) == (:one_reading, 2)
}

test "a fall is a stop, which names the first line that's lower than the one before it in time" {
  expect stop(from_noon("1000|1500|0|2500|3000"), size: each(none, some(RoofSize(1))))
    == (:falls, 4)
  expect stop(from_noon("5|4|6|5.999999")) == (:falls, 3)
  expect stop(newest_first(from_noon("5|4|6|5.999999"))) == (:falls, 2)
  expect stop(from_noon("5|5|5")) is none
}

test "the size applies to a rise's power over all its time, and names its later line" {
  expect stop(from_noon("0|100|-|5100|5200"), size: 5) is none
  expect stop(from_noon("0|100|-|5101|5200"), size: 5) == (:over_size(10_002), 4)
  expect stop(from_noon("900000|902500|905000.000001"), size: 5) == (:over_size(10_001), 4)
  expect stop(newest_first(from_noon("0|1|2502")), size: 5) == (:over_size(10_004), 2)
  expect rises_of(from_noon("7|9.5|12.1"), size: 5, unit: :total_kilowatt_hours) fails Clash {
    kind: :over_size(10_400),
    ..,
  }
}

test "100 MWh is the limit on a rise, and not on the total" {
  expect stop(from_noon("500000000|600000000|-|700000000")) is none
  expect stop(from_noon("0|1|{each("", "-|")}100000002")) == (:too_large, 4)
  expect rises_of(from_noon("-1000000000|1000000000"), unit: :total_kilowatt_hours) fails Clash {
    kind: :too_large,
    ..,
  }
}
