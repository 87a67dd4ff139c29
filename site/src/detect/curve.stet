// An export's daylight curve as it would lie under one clock and edge.
import ../reading/sheet { Sheet }
import ../rules/convention { Edge, Timebase }
import ../rules/likeness { likeness }
import ../rules/wall_clock { WallClock, quarter_hour }
import ./daylight

// `points` has every `stride`th quarter hour, beginning with the one numbered `first * stride`.
// `midday` is in universal time.
pub data Curve { first: Int, points: List<F64?>, midday: Int? }

// Each quarter hour is compared with this many on either side of it.
const reach = 6

// A roof that faces east peaks hours before one that faces west, so their broad shapes say little
// about their clocks. What they share is dawn, dusk and each passing cloud. So a curve keeps only
// how each quarter hour differs from those around it.
pub fn Curve.new(
  sheet: Sheet,
  timebase: Timebase,
  clock: WallClock,
  edge: Edge,
  stride: Int,
) -> Curve {
  lead = if edge == :end { Int(sheet.step) } else { 0 }
  starts =
    sheet.rows.map(row => (rough_instant(row.stamp_by(timebase) - lead, clock), Int(row.figure)))
  first = (starts.map(it => it.0).min() else 0) / quarter_hour / stride
  levels = levels_from(first * stride, starts, sheet.step)
  Curve {
    first,
    points: List.filled_by(levels.size.ceil_div(stride), at => ripple(levels, at * stride)),
    midday: daylight.midday(
      starts.map(((start, output)) => (start + sheet.step / 2, output)),
      sheet.step,
    ),
  }
}

// This may be an hour out on the night of a clock change, when there's no daylight to compare.
pub fn rough_instant(stamp: Int, clock: WallClock) -> Int {
  stamp - clock.offset_at(stamp - clock.offset_at(stamp))
}

// The square root of each quarter hour's mean output, which lifts dawn and dusk into view.
fn levels_from(first_quarter: Int, starts: [(Int, Int)], step: Int) -> List<F64?> {
  size = ((starts.map(it => it.0).max() else 0) + step) / quarter_hour - first_quarter + 1
  var sums = List.filled(size, 0.0), counts = List.filled(size, 0.0)
  for (start, output) in starts {
    for minute in start + min(step, quarter_hour) / 2..start + step by quarter_hour {
      sums[minute / quarter_hour - first_quarter] += F64(max(output, 0))
      counts[minute / quarter_hour - first_quarter] += 1.0
    }
  }

  List.filled_by(size, at => if counts[at] > 0.0 {
    some((sums[at] / counts[at]).sqrt())
  } else {
    none
  })
}

fn ripple(levels: [F64?], at: Int) -> F64? {
  level = try levels[at]
  var sum = 0.0, count = 0.0
  for distance in 1..=min(reach, min(at, levels.size - 1 - at)) {
    if levels[at - distance] is some(before) and levels[at + distance] is some(after) {
      sum += before + after
      count += 2.0
    }
  }

  if count > 0.0 { level - sum / count } else { none }
}

// From -1 to 1, or none if they share too little daylight.
pub fn Curve.match_with(self, other: Curve) -> F64? {
  from = max(@first, other.first)
  if from >= min(@first + @points.size, other.first + other.points.size) { return none }
  likeness(@points[from - @first..], other.points[from - other.first..])
}

// A year has far more quarter hours than a comparison needs. These strides share no factor with 96,
// so each still visits every time of day.
pub fn stride_for(sheets: [Sheet]) -> Int {
  minutes = sheets.map(sheet => sheet.last_stamp - sheet.first_stamp).max() else 0
  [1, 5, 7].first_where(stride => minutes / quarter_hour / stride <= 6000) else 11
}
