// A made-up cooperative near Kassel, whose four roofs share one sky and report it in four ways.
import math { tau }
import random
import zone
import ./roof { Source }
import ./rules/convention { Convention }
import ./rules/wall_clock { WallClock, day_minutes, hour }

pub const zone_name = "Europe/Berlin"

// The example has the ten days from 20 October 2026.
pub const first_day = 20_746
pub const day_count = 10

// In degrees north and east.
pub data Site { latitude: F64, longitude: F64 }

const kassel = Site { latitude: 51.3, longitude: 9.5 }

// The sky is worked out this many minutes at a time.
const tick = 5

// `facing` is in degrees west of the equator's direction. Each outage is a start and a length, in
// minutes from the first midnight.
pub data Plant {
  name: Text,
  peak_watts: F64,
  facing: F64,
  convention: Convention,
  step: Int,
  heading: Text,
  pattern: Text = "%F %H:%M,",
  has_decimal_comma: Bool = false,
  sleeps_at_night: Bool = false,
  outages: List<(Int, Int)> = [],
}

pub const plants: List<Plant> = [
  Plant {
    name: "School gym",
    peak_watts: 14_000.0,
    facing: 0.0,
    step: 15,
    convention: Convention { unit: :watt_hours, timebase: :local, edge: :start },
    heading: "Time,Energy produced (Wh)",
    outages: [(at(5, 13), 75), (at(8, 11), 30)],
  },
  Plant {
    name: "Bakery",
    peak_watts: 8500.0,
    facing: -35.0,
    step: 5,
    convention: Convention { unit: :watts, timebase: :universal, edge: :end },
    heading: "timestamp,ac_power_w",
    pattern: "%FT%T,",
    outages: [(at(2, 12) + 20, 10), (at(5, 10), 45)],
  },
  Plant {
    name: "Weber barn",
    peak_watts: 19_000.0,
    facing: 25.0,
    step: 60,
    convention: Convention { unit: :kilowatt_hours, timebase: :local, edge: :end },
    heading: "Datum;Uhrzeit;Ertrag [kWh]",
    pattern: "%d.%m.%Y;%H:%M;",
    has_decimal_comma: true,
  },
  Plant {
    name: "Fire station",
    peak_watts: 5500.0,
    facing: 10.0,
    step: 15,
    convention: Convention { unit: :kilowatts, timebase: :winter, edge: :end },
    heading: "Date\tPower",
    pattern: "%m/%d/%Y %-I:%M %p\t",
    sleeps_at_night: true,
    outages: [(at(7, 9), 5 * hour)],
  },
]

fn at(day: Int, hours: Int) -> Int { day * day_minutes + hours * hour }

// How much sun gets through in each tick from the instant `start`, from 0 to 1.
pub data Sky { start: Int, clearness: List<F64>, site: Site }

pub fn Sky.new(place: WallClock, day: Int, days: Int, seed: Int, site: Site = kassel) -> Sky {
  start = place.first_quarter(day) * wall_clock.quarter_hour
  end = place.first_quarter(day + days) * wall_clock.quarter_hour
  var dice = random.new(seed), cloud = 0.0, weather = 0.0, clearness = List<F64>()
  for minute in 0..end - start by tick {
    if minute % day_minutes == 0 { weather = dice.float() * 2.6 - 0.6 }
    cloud = 0.88 * cloud + 0.6 * dice.normal()
    clearness.push(1.0 / (1.0 + (-weather - cloud).exp()))
  }

  Sky { start, clearness, site }
}

// The text that a plant's logger would export.
pub fn Plant.export(self, sky: Sky, place: WallClock) -> Text {
  clock = @convention.timebase.clock(place, sky.start)
  var text = "{@heading}\n"
  for from in 0..=sky.clearness.size * tick - @step by @step {
    if @outages.any(((start, length)) => start <= from < start + length) { continue }
    watts = @mean_watts(sky, from)
    if @sleeps_at_night and watts == 0.0 { continue }
    instant = sky.start + from + (if @convention.edge == :end { @step } else { 0 })
    text.add(zone.format(@pattern, Moment.from_seconds(clock.stamp_at(instant) * 60)))
    text.add("{@figure(watts)}\n")
  }

  text
}

fn Plant.figure(self, watts: F64) -> Text {
  hours = F64(@step) / 60.0
  written = match @convention.unit {
    :watts => watts.to_fixed(0)
    :kilowatts => (watts / 1000.0).to_fixed(3)
    :watt_hours => (watts * hours).to_fixed(0)
    :kilowatt_hours => (watts * hours / 1000.0).to_fixed(3)
    :total_watt_hours | :total_kilowatt_hours => panic("no plant has a running total")
  }

  if @has_decimal_comma { written.replace(".", ",") } else { written }
}

fn Plant.mean_watts(self, sky: Sky, from: Int) -> F64 {
  var sum = 0.0
  for minute in from..from + @step by tick {
    // A cloud's edge doesn't cross every roof alike.
    patchiness = 1.0 + 0.06 * (F64(minute) * 0.037 + @facing).sin()
    sum += patchiness
      * sunlight(sky.site, sky.start + minute + tick / 2, @facing, sky.clearness[minute / tick])
  }

  @peak_watts * sum / F64(@step / tick)
}

// The share of its peak that a panel tilted at 30 degrees makes.
fn sunlight(site: Site, instant: Int, facing: F64, clearness: F64) -> F64 {
  days = F64(instant) / F64(day_minutes)

  // South of the equator it's all a mirror image, with the seasons the other way around.
  hemisphere = if site.latitude < 0.0 { -1.0 } else { 1.0 }
  declination = (-23.44 * hemisphere * (tau * (days + 10.0) / 365.2422).cos()).to_radians()
  hour_angle = tau * (days - days.floor() - 0.5) + site.longitude.to_radians()
  (north, tilt, turn) = (site.latitude.abs().to_radians(), (30.0).to_radians(), facing.to_radians())
  up = north.sin() * declination.sin() + north.cos() * declination.cos() * hour_angle.cos()
  if up <= 0.0 { return 0.0 }
  south = north.sin() * declination.cos() * hour_angle.cos() - north.cos() * declination.sin()
  west = declination.cos() * hour_angle.sin()
  direct = max(up * tilt.cos() + tilt.sin() * (south * turn.cos() + west * turn.sin()), 0.0)
  0.95 * direct * clearness * (-0.12 / up).exp() + 0.16 * up
}

// The example's exports by id, as if they had been pasted.
pub fn sources() -> Map<Text, Source> {
  place = WallClock.named(zone_name) else panic("the example's zone is a real one")
  sky = Sky(place, first_day, day_count, 1)
  var pasted = Map<Text, Source>()
  for number, plant in plants {
    pasted["example-{number}"] = Source { number, name: plant.name, text: plant.export(sky, place) }
  }

  pasted
}
