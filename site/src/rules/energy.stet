// Energy is counted in whole milliwatt-hours, so that adding and splitting it never rounds.
import ../reading/figure { Figure }
import ./convention { Unit }

pub const watt_hour = 1000

// No roof makes 100 MWh in one reading, and under this limit no total can overflow.
pub const most_energy = 100_000_000 * watt_hour

// How long a reading lasts. Hourly is the coarsest, and the rest allows for a logger that runs
// late.
pub type Length = Int where 1 <= it <= 90

pub data Reading { figure: Figure, minutes: Length }

// A reading's exact energy, in parts of which `unit.divisor` make a milliwatt-hour.
fn parts(reading: Reading, unit: Unit) -> Int {
  if unit.is_power { reading.figure * reading.minutes } else { reading.figure }
}

// The same from the units' definitions, for claims. A figure is in millionths, so this is in
// microwatt-minutes.
pub spec fn worth(figure: Int, minutes: Int, unit: Unit) -> Int {
  match unit {
    :watts => figure * minutes
    :kilowatts => 1000 * figure * minutes
    :watt_hours | :total_watt_hours => figure * 60
    :kilowatt_hours | :total_kilowatt_hours => 1000 * figure * 60
  }
}

// What a milliwatt-hour is worth.
pub const milliwatt_hour = 1000 * 60

// What a reading is worth, for code.
pub fn exact(reading: Reading, unit: Unit) -> i128 {
  claim result == worth(reading.figure, reading.minutes, unit)

  i128(parts(reading, unit)) * (milliwatt_hour / unit.divisor)
}

// Converts each reading to energy. A watt for five minutes isn't a whole number of milliwatt-hours,
// so what's left over is carried to the next reading, and the total is off by less than one.
pub fn energies(readings: [Reading], unit: Unit) -> List<Int> {
  claim result.size == readings.size
  claim result.sum()
    == readings.sum(it => worth(it.figure, it.minutes, unit)).floor_div(milliwatt_hour)
  claim every at, reading in readings {
    (result[at] * milliwatt_hour - worth(reading.figure, reading.minutes, unit)).abs()
      < milliwatt_hour
  }

  var converted = List<Int>(), carried = 0
  for at, reading in readings {
    invariant 0 <= carried < unit.divisor
    invariant converted.sum() * milliwatt_hour + carried * (milliwatt_hour / unit.divisor)
      == readings[..at].sum(it => worth(it.figure, it.minutes, unit))

    due = parts(reading, unit) + carried
    converted.push(due.floor_div(unit.divisor))
    carried = due.floor_mod(unit.divisor)
  }

  converted
}

test "power is multiplied by its time, and energy isn't" {
  ten_minutes = [Reading { figure: 3_000_000, minutes: 10 }]
  units = Unit.all.filter(unit => not unit.is_total)
  expect units.map(unit => energies(ten_minutes, unit)[0]) == [500, 500_000, 3000, 3_000_000]
}

test "a watt for an hour makes a watt-hour, in pieces that aren't whole" {
  expect energies(List.filled(12, Reading { figure: 1_000_000, minutes: 5 }), :watts).sum()
    == watt_hour
}
