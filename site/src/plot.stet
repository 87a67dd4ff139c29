// The shapes in the chart of one day. Across, a unit is a minute of that day, and down, it's a
// hundredth of a lane's height.
import math
import ./rules/alignment { Alignment, RoofColumn }
import ./rules/entry { Entry }
import ./rules/timeline { Day, Timeline }
import ./rules/wall_clock { day_minutes, hour, quarter_hour }

pub table Stage | label: Str  | meaning: Str {
  pasted        | "As pasted" | "Each reading begins at the time that's written beside it, so the same cloud may come at different times."
  shifted       | "Shifted"   | "Each reading is moved to the time when it was really made."
  resampled     | "Resampled" | "The readings are added up or split into quarter hours, and keep every watt-hour."
  filled        | "Filled"    | "Short gaps take a neighbor's shape, at this roof's size or with a running total's own rise. Longer ones stay empty."
}

pub data Bar { from: Int, to: Int, watts: F64 }

fn watts(energy: Int, minutes: Int) -> F64 { F64(energy) / 1000.0 * F64(hour) / F64(minutes) }

// What a roof measured, as it stands after a stage.
pub fn measured_bars(roof: RoofColumn, timeline: Timeline, day: Day, stage: Stage) -> List<Bar> {
  if stage is :resampled | :filled {
    return quarter_bars(
      roof,
      day,
      entry => if entry.mark == :empty or entry.mark == :estimated and entry.measured == 0 {
        none
      } else {
        entry.measured
      },
    )
  }

  (start, end) = (timeline.instant_at(day.from), timeline.instant_at(day.to))
  first = roof.spans.partition_point(span => span.end() <= start)
  last = roof.spans.partition_point(span => span.start < end)
  roof.spans[first..max(first, last)].map(span => {
    error = if stage == :pasted { span.row.stamp - timeline.zone.stamp_at(span.start) } else { 0 }
    from = span.start + error - start
    Bar { from, to: from + span.minutes, watts: watts(span.energy, span.minutes) }
  })
}

// These reach from the ground to the top of the estimate, and are drawn behind what was measured.
pub fn estimated_bars(roof: RoofColumn, day: Day) -> List<Bar> {
  quarter_bars(roof, day, entry => if entry.mark == :estimated { entry.energy() } else { none })
}

fn quarter_bars(roof: RoofColumn, day: Day, energy_of: fn(Entry) -> Int?) -> List<Bar> {
  var bars = List<Bar>()
  for at, entry in roof.entries[day.from..day.to] {
    energy = energy_of(entry) else continue
    bars.push(Bar {
      from: at * quarter_hour,
      to: (at + 1) * quarter_hour,
      watts: watts(energy, quarter_hour),
    })
  }

  bars
}

// The stretches of daylight that have no reading, or only part of one, after a stage.
pub fn holes(aligned: Alignment, roof: Int, day: Day, stage: Stage) -> List<(Int, Int)> {
  var found = List<(Int, Int)>()
  if stage is :pasted | :shifted { return found }
  for at, entry in aligned.roofs[roof].entries[day.from..day.to] {
    is_open = entry.is_missing() or (stage == :resampled and entry.mark == :estimated)
    if not is_open or aligned.is_night[day.from + at] { continue }
    if found.last()?.1 == at * quarter_hour {
      found[found.size - 1].1 += quarter_hour
    } else {
      found.push((at * quarter_hour, (at + 1) * quarter_hour))
    }
  }

  found
}

// The other roofs' mean curve, scaled to make as much as this one does while both have readings.
pub fn others_bars(aligned: Alignment, roof: Int, day: Day) -> List<Bar> {
  shapes = List.filled_by(aligned.roofs.size, at => shape(aligned.roofs[at], day))
  var bars = List<Bar>(), own_sum = 0.0, mean_sum = 0.0
  for at, own in aligned.roofs[roof].entries[day.from..day.to] {
    theirs = (shapes[..roof] + shapes[roof + 1..]).filter_map(other => other[at])
    if theirs.is_empty() { continue }
    mean = math.sum(theirs) / F64(theirs.size)
    bars.push(Bar { from: at * quarter_hour, to: (at + 1) * quarter_hour, watts: mean })
    if not own.is_missing() {
      (own_sum, mean_sum) = (own_sum + watts(own.energy(), quarter_hour), mean_sum + mean)
    }
  }

  if own_sum <= 0.0 or mean_sum <= 0.0 { return [] }
  bars.map(bar => Bar { ..bar, watts: bar.watts * own_sum / mean_sum })
}

// Each quarter hour as a share of the day's best, so that a large roof doesn't drown a small one.
fn shape(roof: RoofColumn, day: Day) -> List<F64?> {
  entries = roof.entries[day.from..day.to]
  best = entries.map(entry => entry.energy()).max() else 0
  entries.map(entry => if entry.is_missing() or best <= 0 {
    none
  } else {
    some(F64(entry.energy()) / F64(best))
  })
}

// The most power that a roof shows on a day at any stage, so that its scale holds still between
// them.
pub fn peak_watts(roof: RoofColumn, timeline: Timeline, day: Day) -> F64 {
  var peak = 0.0
  for bar in measured_bars(roof, timeline, day, :shifted) + estimated_bars(roof, day) {
    peak = max(peak, bar.watts)
  }

  peak
}

// Leaves some room above the peak for the other roofs' line.
fn height(bar: Bar, peak: F64) -> Text {
  (100.0 - 88.0 * (bar.watts / max(peak, 1.0)).clamp(0.0, 1.12)).to_fixed(1)
}

// An SVG path around the bars, which is broken wherever one doesn't meet the next.
pub fn outline(bars: [Bar], peak: F64) -> Text {
  var path = ""
  for at, bar in bars {
    if at == 0 or bars[at - 1].to != bar.from { path.add("M{bar.from} 100") }
    path.add("V{height(bar, peak)}H{bar.to}")
    if bars.get(at + 1)?.from != bar.to { path.add("V100") }
  }

  path
}

// An SVG path through the middle of each bar's top.
pub fn line(bars: [Bar], peak: F64) -> Text {
  var path = ""
  for at, bar in bars {
    pen = if at > 0 and bars[at - 1].to == bar.from { "L" } else { "M" }
    path.add("{pen}{F64(bar.from + bar.to) / 2.0} {height(bar, peak)}")
  }

  path
}

// Where the clock shows each third hour, as pairs of a minute of the day and a stamp.
pub fn ticks(timeline: Timeline, day: Day) -> List<(Int, Int)> {
  all = List.filled_by(
    day.size(),
    at => (at * quarter_hour, timeline.zone.stamp_at(timeline.instant_at(day.from + at))),
  )
  all.filter(((_, stamp)) => stamp % (3 * hour) == 0)
}

// The minute of the day at which the clocks change, and how far they go forward.
pub fn clock_change(timeline: Timeline, day: Day) -> (Int, Int)? {
  jump = day_minutes - day.size() * quarter_hour
  if jump == 0 { return none }
  (start, end) = (timeline.instant_at(day.from), timeline.instant_at(day.to))
  change = try timeline.zone.changes.first_where(it => start <= it.at <= end)
  (change.at - start, jump)
}
