import ../example { Plant, Sky }
import ../helpers { Interval, berlin, midnight, plain_stamp }
import ./sheet { Sheet }

test "a meter's total is accepted, even if it stands below zero" {
  start = each(5000, -5000)
  meter = List.filled_by(24, at => "2026-10-25 {at}:00,{start + at.clamp(7, 17)}").join("\n")
  expect Sheet.parse(meter).keeps_rising
}

test "a meter's total is told if its days are out of order, or it leaves out the night" {
  shuffled = [2, 3, 0, 1].flat_map(
    day => List.filled_by(
      24,
      at => "2026-07-0{day + 1} {at}:00,{5000 + day * 10 + at.clamp(7, 17)}",
    )
  )
  daylight = List.filled_by(16, at => "2026-07-01 {at + 5}:00,{at * 3}")
  expect Sheet.parse(each(shuffled, daylight).join("\n")).keeps_rising
}

test "a clear morning isn't taken for a running total" {
  morning = List.filled_by(13, at => "2026-07-01 {at}:00,{max(at - 4, 0) * 500}")
  expect not Sheet.parse(morning[each(0, 5)..].join("\n")).keeps_rising
}

// The watt-hours that the example's first roof makes in each interval of some days.
fn simulated(date: Str, days: Int, interval: Interval, seed: Int) -> List<(Int, Int)> {
  plant = Plant { ..example.plants[0], step: interval.minutes, outages: [] }
  sky = Sky(berlin(), midnight(date) / day_minutes, days, seed)
  Sheet.parse(plant.export(sky, berlin())).rows.map(row => (row.stamp, row.figure / 1_000_000))
}

type Counter = each_interval | since_midnight | lifetime

test "a day or more of a running total is taken for one, and a roof's own output never is" (
  counter: Counter,
  interval: Interval,
  more_days: u8,
  first_pasted: u8,
  is_winter: Bool,
  has_nights: Bool,
  seed: u8,
) {
  days = 1 + Int(more_days % 4)

  // One short day of such a total can't be told from a clear morning.
  if counter == :since_midnight and is_winter and days == 1 { return }
  date = if is_winter { "2026-02-01" } else { "2026-07-01" }
  var lines = List<(Int, Text)>(), lifetime = 5_000_000, today = 0
  for (stamp, energy) in simulated(date, days, interval, seed) {
    today = energy + (if stamp % day_minutes == 0 { 0 } else { today })
    lifetime += energy
    shown = match counter {
      :each_interval => energy
      :since_midnight => today
      :lifetime => lifetime
    }

    place = (stamp / day_minutes + first_pasted) % days
    if has_nights or energy > 0 { lines.push((place, "{plain_stamp(stamp)},{shown}")) }
  }

  text = lines.sorted_by(line => line.0).map(line => line.1).join("\n")
  expect Sheet.parse(text).keeps_rising == (counter != :each_interval)
}

// A roof's stamps and watt-hours over some days. It may sleep at night.
data Weather { interval: Interval, more_days: u8, is_winter: Bool, has_nights: Bool, seed: u8 }

fn Weather.readings(self) -> List<(Int, Int)> {
  date = if @is_winter { "2026-12-01" } else { "2026-07-01" }
  simulated(date, (if @has_nights { 1 } else { 2 }) + Int(@more_days % 4), @interval, @seed)
    .filter(reading => @has_nights or reading.1 > 0)
}

fn is_taken_for_a_meter(readings: [(Int, Int)]) -> Bool {
  Sheet.parse(readings.map(it => "{plain_stamp(it.0)},{it.1}").join("\n")).keeps_rising
}

test "a day or more of a meter is taken for one, however coarse it is, and though it slips back" (
  weather: Weather,
  start: u8,
  digits: u8,
  slip: u8,
) {
  var total = [12_000_000, 300_000, -5_000_000][start % 3], shown = List<(Int, Int)>()
  last_digit = Int(10).pow(Int(digits % 4))
  for (stamp, energy) in weather.readings() {
    total += if energy > 0 { energy } else { -Int(slip % 3) }
    shown.push((stamp, total.floor_div(last_digit)))
  }

  // One that has gained next to nothing could be a roof whose output stands still.
  if shown[shown.size - 1].1 - shown[0].1 > max(2 * 288 / last_digit, 1) {
    expect is_taken_for_a_meter(shown)
  }
}

test "a roof's own output is no meter, though it ends on a morning far brighter than the days before" (
  weather: Weather,
  dimmed_by: u8,
  standby: i8,
  last_hour: u8,
) {
  days = Weather { ..weather, more_days: 1 + weather.more_days % 3 }.readings()
  last_day = days[days.size - 1].0 / day_minutes * day_minutes
  shown = days
    .filter(it => it.0 <= last_day + (9 + Int(last_hour % 15)) * hour)
    .map(((stamp, energy)) => {
      lit = if stamp < last_day { energy.ceil_div(1 + Int(dimmed_by % 20)) } else { energy }
      (stamp, if energy > 0 { 100 * lit } else { Int(standby % 3) })
    })

  expect not is_taken_for_a_meter(shown)
}
