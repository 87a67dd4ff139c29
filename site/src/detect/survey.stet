// The ways in which one roof's stamps could be read, and how likely each is by itself. What a
// heading says of the clock is left to named_clock.stet.
import ../reading/sheet { Sheet }
import ../rules/convention { Edge, Timebase }
import ../rules/wall_clock { WallClock, day_minutes, hour }
import ./clues { Clue, points_for }
import ./curve { Curve }
import ./daylight
import ./rough_rises

// One way to read a roof's stamps. `timebases` has each clock that gives these times, the first of
// which is the one to suggest. `midday` is where that puts the middle of its daylight, in winter
// time.
pub data Option {
  timebases: List<Timebase>,
  edge: Edge,
  curve: Curve,
  midday: Int?,
  edge_clues: List<Clue<Edge>>,
}

pub fn Option.timebase(self) -> Timebase { @timebases[0] }

pub fn Option.defies_edge_clues(self) -> Bool {
  @edge_clues.any(clue => not clue.choices.has(@edge))
}

// What the treasurer has said about a roof's stamps.
pub data Known { timebase: Timebase? = none, edge: Edge? = none }

pub fn Known.allows(self, option: Option) -> Bool {
  option.timebases.has(@timebase else option.timebase()) and option.edge == (@edge else option.edge)
}

// `is_brief` says that the export has under a week of days, so its curve may match another by
// chance.
pub data Survey { clock_clues: List<Clue<Timebase>>, options: List<Option>, is_brief: Bool }

// Most places lie a little west of their zone's meridian.
const usual_midday = 12 * hour + 15

pub fn Survey.new(sheet: Sheet, zone: WallClock, stride: Int, is_total: Bool) -> Survey {
  rises = if is_total { some(rough_rises.of(sheet)) } else { none }
  near = sheet.first_stamp
  var options = List<Option>()
  for timebases in alike_timebases(sheet, zone) {
    clock = timebases[0].clock(zone, near)
    var edge_clues = clues.edge_clues(sheet, clock, zone)

    // A meter's whole days may begin with the reading at midnight, or with the one after it.
    if is_total {
      for edit clue in edge_clues { clue.choices = Edge.all }
    }

    for edge in Edge.all {
      curve = Curve(rises else sheet, timebases[0], clock, edge, stride)
      midday =
        curve.midday.map(minute => (minute + zone.winter_offset(near)).floor_mod(day_minutes))
      options.push(Option { timebases, edge, curve, midday, edge_clues })
    }
  }

  Survey {
    clock_clues: clues.clock_clues(sheet, zone, rises: rises),
    options,
    is_brief: sheet.last_stamp - sheet.first_stamp <= 6 * day_minutes,
  }
}

// In January, winter time is local time, and in London both are universal time. A clock that puts
// every row where an earlier one does isn't a rival to it.
fn alike_timebases(sheet: Sheet, zone: WallClock) -> List<List<Timebase>> {
  in_order: List<Timebase> = if sheet.has_offsets() {
    [:universal, :local, :winter]
  } else {
    Timebase.all
  }

  var by_offsets = Map<List<Int>, List<Timebase>>()
  for timebase in in_order {
    clock = timebase.clock(zone, sheet.first_stamp)
    offsets = sheet.rows.map(row => clock.offset_at(row.stamp) + row.stamp - row.stamp_by(timebase))
    by_offsets.get_or_insert(offsets, []).push(timebase)
  }

  by_offsets.values()
}

// What the roof's own clues say for an option, in points.
pub fn Survey.evidence(self, option: Option) -> F64 {
  points_for(option.timebase(), @clock_clues) + points_for(option.edge, option.edge_clues)
}

// The `evidence` for an option, with what's usual taken into account.
pub fn Option.plausibility(self, evidence: F64) -> F64 {
  usual = habit(@timebase()) + (if @edge == :start { 0.1 } else { 0.0 })

  // The site's longitude isn't known, so only a midday that's far off counts against an option.
  minutes_off = daylight.minutes_after(@midday else usual_midday, usual_midday).abs()
  evidence + usual - F64(max(minutes_off - 40, 0)) / 40.0
}

// How common each clock is, for when nothing else decides.
pub table habit(timebase: Timebase) -> F64 {
  :local     => 0.6
  :universal => 0.4
  :winter    => 0.0
}
