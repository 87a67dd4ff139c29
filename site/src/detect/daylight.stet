import math { tau }
import ../rules/wall_clock { day_minutes }

// The minute of the day that's in the middle of the daylight, from pairs of a time and an output.
//
// It takes the best output at each time of day, which sees past clouds and gaps, and then flattens
// that curve, so that dawn and dusk count for more than the way that the roof faces. The mean is
// taken around a circle, since in universal time the daylight can run through midnight.
pub fn midday(points: [(Int, Int)], step: Int) -> Int? {
  var best = List.filled(day_minutes / step + 1, (0, 0))
  for (time, output) in points {
    minute = time.floor_mod(day_minutes)
    if output > best[minute / step].1 { best[minute / step] = (minute, output) }
  }

  var x = 0.0, y = 0.0
  for (minute, output) in best {
    (angle, weight) = (tau * F64(minute) / F64(day_minutes), F64(output).pow(0.25))
    x += weight * angle.cos()
    y += weight * angle.sin()
  }

  if x == 0.0 and y == 0.0 { return none }
  (y.atan2(x) / tau * F64(day_minutes)).round().to_int_clamped().floor_mod(day_minutes)
}

// How far one time of day is after another, by the shorter way around the clock.
pub fn minutes_after(time: Int, other: Int) -> Int {
  (time - other + day_minutes / 2).floor_mod(day_minutes) - day_minutes / 2
}

expect midday([(600, 5), (720, 9), (840, 5), (2160, 1)], 60) == 720
expect midday([(1380, 5), (1500, 5)], 60) == 0
expect midday([(600, 0)], 60) is none
expect minutes_after(10, 1430) == 20 and minutes_after(1430, 10) == -20
