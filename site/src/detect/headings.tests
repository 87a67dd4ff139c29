// A heading that names a roof's clock, against what its daylight seems to say.
import math { pi }
import ../helpers { berlin, midnight }
import ../reading/sheet { Sheet }
import ../rules/convention { Timebase }
import ../rules/shift
import ../rules/wall_clock { day_minutes, hour }
import ../wording
import ./suggest

// A clear day's output at an hour, from a sun that shines between two others.
fn arc(hours: F64, from: F64, to: F64) -> F64 {
  if from < hours < to { (pi * (hours - from) / (to - from)).sin() } else { 0.0 }
}

fn east(hours: F64) -> F64 {
  150.0 * arc(hours, 5.0, 21.5) + 1000.0 * arc(hours, 5.0, 17.0)
}

fn south(hours: F64) -> F64 {
  150.0 * arc(hours, 5.0, 21.5) + 1000.0 * arc(hours, 7.0, 19.5)
}

// Each day has the same stamps, whatever the clocks do.
fn sheet_of(heading: Str, date: Str, days: Int, output: fn(F64) -> F64, step: Int = 15) -> Sheet {
  lines = List.filled_by(days * day_minutes / step, at => {
    energy = output(F64(at * step % day_minutes) / F64(hour))
    "{wording.universal(midnight(date) + at * step).replace("Z", "")},{energy.to_fixed(0)}"
  })

  Sheet.parse("{heading},Energy (Wh)\n{lines.join("\n")}")
}

test "a roof that faces east keeps its heading's clock beside one that faces south" {
  sheets = [
    sheet_of("Start (local)", "2026-07-01", 7, east),
    sheet_of("Start (local)", "2026-07-01", 7, south),
  ]
  found = suggest.suggest(sheets, berlin())
  expect found.all(it => it.timebase.choice == :local)
  spans = shift.shift(sheets[0], found[0].convention(), berlin()).spans
  expect spans.first_where(span => span.start == midnight("2026-07-02") + 9 * hour)?.energy
    == 1_136_000
}

test "a roof that's headed UTC+1 isn't in universal time" {
  sheet = sheet_of("Start (UTC+1)", "2026-10-20", 10, hours => 1000.0 * arc(hours, 6.0, 16.0))
  expect suggest.suggest([sheet], berlin())[0].timebase.choice == :winter
}
