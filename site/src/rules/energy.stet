// Energy is counted in whole milliwatt-hours, so that adding and splitting it never rounds.
import ../reading/figure { Figure }
import ./convention { Unit }

pub const watt_hour = 1000

// How long a reading lasts. Hourly is the coarsest, and the rest allows for a logger that runs
// late.
pub type Length = Int where 1 <= it <= 90

pub data Reading { figure: Figure, minutes: Length }

// A reading's exact energy, in parts of which `unit.divisor` make a milliwatt-hour.
fn parts(reading: Reading, unit: Unit) -> Int {
  if unit.is_power { reading.figure * reading.minutes } else { reading.figure }
}

// Converts each reading to energy. A watt for five minutes isn't a whole number of milliwatt-hours,
// so what's left over is carried to the next reading, and the total is off by less than one.
pub fn energies(readings: [Reading], unit: Unit) -> List<Int> {
  claim result.size == readings.size
  claim 0
    <= readings.sum(reading => parts(reading, unit)) - result.sum() * unit.divisor
    < unit.divisor
  claim every i in 0..readings.size {
    (result[i] * unit.divisor - parts(readings[i], unit)).abs() < unit.divisor
  }

  var converted = List<Int>(), carried = 0
  for at, reading in readings {
    invariant 0 <= carried < unit.divisor
    invariant converted.sum() * unit.divisor + carried
      == readings[..at].sum(done => parts(done, unit))

    due = parts(reading, unit) + carried
    converted.push(due.floor_div(unit.divisor))
    carried = due.floor_mod(unit.divisor)
  }

  converted
}

test "power is multiplied by its time, and energy isn't" {
  ten_minutes = [Reading { figure: 3_000_000, minutes: 10 }]
  expect Unit.all.map(unit => energies(ten_minutes, unit)[0]) == [500, 500_000, 3000, 3_000_000]
}

test "a watt for an hour makes a watt-hour, in pieces that aren't whole" {
  expect energies(List.filled(12, Reading { figure: 1_000_000, minutes: 5 }), :watts).sum()
    == watt_hour
}
