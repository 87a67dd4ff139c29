// How times and amounts are written, on the page and in the exported table.
import zone
import ./rules/energy { watt_hour }
import ./rules/roof_size { RoofSize, most_watts }
import ./rules/wall_clock { day_minutes, hour }

fn formatted(pattern: Str, minute: Int) -> Text {
  zone.format(pattern, Moment.from_seconds(minute * 60))
}

pub fn time(stamp: Int) -> Text { formatted("%H:%M", stamp) }
pub fn date_and_time(stamp: Int) -> Text { formatted("%-d %b %Y, %H:%M", stamp) }
pub fn universal(instant: Int) -> Text { formatted("%FT%H:%MZ", instant) }
pub fn short_day(day: Int) -> Text { formatted("%-d %b", day * day_minutes) }
pub fn day(number: Int) -> Text { formatted("%-d %b %Y", number * day_minutes) }
pub fn long_day(day: Int) -> Text { formatted("%A %-d %B %Y", day * day_minutes) }

pub fn offset(minutes: Int) -> Text {
  "UTC{if minutes < 0 { "-" } else { "+" }}{time(minutes.abs())}"
}

pub fn length(minutes: Int) -> Text {
  match (minutes / hour, minutes % hour) {
    (0, rest) => "{rest} min"
    (hours, 0) => "{hours} h"
    (hours, rest) => "{hours} h {rest} min"
  }
}

// Every digit of an energy, for a spreadsheet to add up.
pub fn exact_watt_hours(energy: Int) -> Text {
  "{sign(energy)}{energy.abs() / watt_hour}.{(energy.abs() % watt_hour).zero_pad(3)}"
}

// The same for a reader, with its thousands apart.
pub fn full_watt_hours(energy: Int) -> Text { rounded(energy, 1, 3) }

pub fn watt_hours(energy: Int) -> Text { rounded(energy, 100, 1) }
pub fn kilowatt_hours(energy: Int) -> Text { rounded(energy, 10 * watt_hour, 2) }
pub fn kilowatts(watts: Int) -> Text { rounded(watts, 100, 1) }

// For what's unplaced or estimated, which reads as zero only if it is.
pub fn some_watt_hours(energy: Int) -> Text { rounded(energy, 100, 1, above: 0) }
pub fn some_kilowatt_hours(energy: Int) -> Text { rounded(energy, 10 * watt_hour, 2, above: 0) }

// With the decimals that it takes to read as more than twice the size.
pub fn kilowatts_over(watts: Int, size: RoofSize?) -> Text {
  rounded(watts, 100, 1, above: size.map(most_watts) else 0)
}

// With just the decimals that it needs.
pub fn roof_size(kw: RoofSize) -> Text {
  var text = kw.text()
  while text.ends_with("0") { text.truncate(text.size - 1) }
  text.strip_suffix(".") else text
}

// Writes `amount` with `places` decimals, the last of which is worth `step`. If it's `above` some
// amount, whatever its sign, it gets as many more as it takes to show that.
fn rounded(amount: Int, step: Int, places: Int, above: Int? = none) -> Text {
  (steps, whole) = ((amount.abs() + step / 2) / step, Int(10).pow(places))
  if above is some(least) and steps * step <= least < amount.abs() {
    return rounded(amount, step / 10, places + 1, above: least)
  }

  "{if steps > 0 { sign(amount) } else { "" }}{(steps / whole).with_commas()}.{(steps % whole).zero_pad(places)}"
}

fn sign(amount: Int) -> Str {
  if amount < 0 { "-" } else { "" }
}

expect offset(330) == "UTC+05:30" and offset(-240) == "UTC-04:00"
expect [45, 120, 135].map(length) == ["45 min", "2 h", "2 h 15 min"]
expect exact_watt_hours(-5) == "-0.005" and exact_watt_hours(1_234_050) == "1234.050"
expect full_watt_hours(1_234_050) == "1,234.050"
expect watt_hours(1950) == "2.0" and watt_hours(-49) == "0.0" and watt_hours(-50) == "-0.1"
expect [0, 3000, 5000].map(some_kilowatt_hours) == ["0.00", "0.003", "0.01"]
expect roof_size(1000) == "1000" and roof_size(9.805) == "9.805"
expect kilowatt_hours(1_234_565_000) == "1,234.57"
