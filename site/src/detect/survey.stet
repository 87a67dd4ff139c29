// The ways in which one roof's stamps could be read, and how likely each is by itself.
import ../reading/sheet { Sheet }
import ../rules/convention { Edge, Timebase }
import ../rules/wall_clock { WallClock, day_minutes, hour }
import ./clues { Clue }
import ./curve { Curve }
import ./daylight

// One way to read a roof's stamps. `midday` is where that puts the middle of its daylight, in
// winter time.
pub data Option {
  timebase: Timebase,
  edge: Edge,
  curve: Curve,
  midday: Int?,
  edge_clues: List<Clue<Edge>>,
}

pub data Survey { clock_clues: List<Clue<Timebase>>, options: List<Option> }

// Most places lie a little west of their zone's meridian.
const usual_midday = 12 * hour + 15

pub fn Survey.new(sheet: Sheet, zone: WallClock, stride: Int) -> Survey {
  near = sheet.first_stamp
  var options = List<Option>()
  for timebase in distinct_timebases(sheet, zone) {
    clock = timebase.clock(zone, near)
    edge_clues = clues.edge_clues(sheet, clock, zone)
    for edge in Edge.all {
      curve = Curve(sheet, clock, edge, stride)
      midday =
        curve.midday.map(minute => (minute + zone.winter_offset(near)).floor_mod(day_minutes))
      options.push(Option { timebase, edge, curve, midday, edge_clues })
    }
  }

  Survey { clock_clues: clues.clock_clues(sheet, zone), options }
}

// In January, winter time is local time, and in London both are universal time. A clock that puts
// every row where an earlier one does isn't a rival to it.
fn distinct_timebases(sheet: Sheet, zone: WallClock) -> List<Timebase> {
  if sheet.has_offsets() { return [:universal] }
  var seen = Set<List<Int>>(), distinct = List<Timebase>()
  for timebase in Timebase.all {
    clock = timebase.clock(zone, sheet.first_stamp)
    offsets = sheet.rows.map(row => Int(clock.offset_at(row.stamp)))
    if not seen.has(offsets) { distinct.push(timebase) }
    seen.add(offsets)
  }

  distinct
}

// What the roof's own clues say for an option, in points.
pub fn Survey.evidence(self, option: Option) -> F64 {
  var points = 0.0
  for clue in @clock_clues {
    if clue.choices.has(option.timebase) { points += clue.points }
  }

  for clue in option.edge_clues {
    if clue.choices.has(option.edge) { points += clue.points }
  }

  points
}

// The same, with what's usual taken into account.
pub fn Survey.plausibility(self, option: Option) -> F64 {
  usual = habit(option.timebase) + (if option.edge == :start { 0.1 } else { 0.0 })

  // The site's longitude isn't known, so only a midday that's far off counts against an option.
  minutes_off = daylight.minutes_after(option.midday else usual_midday, usual_midday).abs()
  @evidence(option) + usual - F64(max(minutes_off - 40, 0)) / 40.0
}

// How common each clock is, for when nothing else decides.
table habit(timebase: Timebase) -> F64 {
  :local     => 0.6
  :universal => 0.4
  :winter    => 0.0
}
