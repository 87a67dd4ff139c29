// The ways in which one roof's stamps could be read, and how likely each is by itself.
import ../reading/heading { StatedClock, stated_clock }
import ../reading/sheet { Sheet }
import ../rules/convention { Edge, Timebase }
import ../rules/wall_clock { WallClock, day_minutes, hour }
import ./clues { Clue }
import ./curve { Curve }
import ./daylight
import ./rough_rises

// One way to read a roof's stamps. `timebases` has each clock that gives these times, the first of
// which is the one to suggest. `midday` is where that puts the middle of its daylight, in winter
// time. It `is_barred` if the roof's heading rules it out, and no clock change speaks for it.
pub data Option {
  timebases: List<Timebase>,
  edge: Edge,
  curve: Curve,
  midday: Int?,
  edge_clues: List<Clue<Edge>>,
  is_barred: Bool = false,
}

pub fn Option.timebase(self) -> Timebase { @timebases[0] }

pub fn Option.defies_edge_clues(self) -> Bool {
  @edge_clues.any(clue => not clue.choices.has(@edge))
}

// What the treasurer has said about a roof's stamps.
pub data Known { timebase: Timebase? = none, edge: Edge? = none }

pub fn Known.allows(self, option: Option) -> Bool {
  option.timebases.has(@timebase else option.timebase()) and option.edge == (@edge else option.edge)
}

// `is_brief` says that the export has under a week of days, so its curve may match another by
// chance. `clock_heading` is the heading that says something of its clock, if either does.
pub data Survey {
  clock_clues: List<Clue<Timebase>>,
  options: List<Option>,
  is_brief: Bool,
  clock_heading: Text?,
}

// Most places lie a little west of their zone's meridian.
const usual_midday = 12 * hour + 15

pub fn Survey.new(sheet: Sheet, zone: WallClock, stride: Int, is_total: Bool) -> Survey {
  rises = if is_total { some(rough_rises.of(sheet)) } else { none }
  near = sheet.first_stamp
  var options = List<Option>()
  for timebases in alike_timebases(sheet, zone) {
    clock = timebases[0].clock(zone, near)
    var edge_clues = clues.edge_clues(sheet, clock, zone)

    // A meter's whole days may begin with the reading at midnight, or with the one after it.
    if is_total {
      for edit clue in edge_clues { clue.choices = Edge.all }
    }

    for edge in Edge.all {
      curve = Curve(rises else sheet, timebases[0], clock, edge, stride)
      midday =
        curve.midday.map(minute => (minute + zone.winter_offset(near)).floor_mod(day_minutes))
      options.push(Option { timebases, edge, curve, midday, edge_clues })
    }
  }

  clock_clues = clues.clock_clues(sheet, zone, rises: rises)
  clock_heading =
    [sheet.stamp_heading, sheet.heading].first_where(it => stated_clock(it) is not none)
  if not sheet.has_offsets() and stated_clock(clock_heading else "") is some(stated) {
    bar_others(edit options, stated, clock_clues.filter(clue => clue.reason is not :heading(_)))
  }

  Survey {
    clock_clues,
    options,
    is_brief: sheet.last_stamp - sheet.first_stamp <= 6 * day_minutes,
    clock_heading,
  }
}

fn bar_others(edit options: List<Option>, stated: StatedClock, at_changes: [Clue<Timebase>]) {
  var to_beat = 0.0
  for option in options {
    if option.fits(stated) {
      to_beat = max(to_beat, points_for(option.timebase(), at_changes))
    }
  }

  for edit option in options {
    option.is_barred =
      not option.fits(stated) and points_for(option.timebase(), at_changes) <= to_beat
  }
}

fn Option.fits(self, stated: StatedClock) -> Bool {
  match stated {
    :local => @timebases.has(:local)
    :universal => @timebases.has(:universal)
    :offset => not @timebases.has(:universal)
  }
}

// In January, winter time is local time, and in London both are universal time. A clock that puts
// every row where an earlier one does isn't a rival to it.
fn alike_timebases(sheet: Sheet, zone: WallClock) -> List<List<Timebase>> {
  in_order: List<Timebase> = if sheet.has_offsets() {
    [:universal, :local, :winter]
  } else {
    Timebase.all
  }

  var by_offsets = Map<List<Int>, List<Timebase>>()
  for timebase in in_order {
    clock = timebase.clock(zone, sheet.first_stamp)
    offsets = sheet.rows.map(row => clock.offset_at(row.stamp) + row.stamp - row.stamp_by(timebase))
    by_offsets.get_or_insert(offsets, []).push(timebase)
  }

  by_offsets.values()
}

// What the roof's own clues say for an option, in points.
pub fn Survey.evidence(self, option: Option) -> F64 {
  points_for(option.timebase(), @clock_clues) + points_for(option.edge, option.edge_clues)
}

fn points_for<T: Equal>(choice: T, clues: [Clue<T>]) -> F64 {
  var points = 0.0
  for clue in clues {
    if clue.choices.has(choice) { points += clue.points }
  }

  points
}

// No curves can make up for this. It's finite, so that they still show what they'd make of it.
pub const barred_points = -1_000_000.0

// The same, with what's usual and what's barred taken into account.
pub fn Survey.plausibility(self, option: Option) -> F64 {
  usual = habit(option.timebase()) + (if option.edge == :start { 0.1 } else { 0.0 })

  // The site's longitude isn't known, so only a midday that's far off counts against an option.
  minutes_off = daylight.minutes_after(option.midday else usual_midday, usual_midday).abs()
  @evidence(option) + usual - F64(max(minutes_off - 40, 0)) / 40.0 + option.penalty()
}

fn Option.penalty(self) -> F64 {
  if @is_barred { barred_points } else { 0.0 }
}

// Whether the roof's midday, or its curve among the others, is for a clock that its heading bars.
// `best` and `totals` are as in a Verdict.
pub fn Survey.is_disputed(self, best: Int, totals: [F64]) -> Bool {
  chosen = @options[best]
  for at, rival in @options {
    if chosen.is_barred or not rival.is_barred or not totals[at].is_finite() { continue }

    // With midday an hour out, a clock loses half a point, and that may be just the longitude.
    needed = 1.0 + @presumption(rival) - @presumption(chosen)
    if totals[at] - totals[best] > needed { return true }
    if rival.edge == chosen.edge and @plausibility(rival) - @plausibility(chosen) > needed {
      return true
    }
  }

  false
}

// The part of a clock's plausibility that owes nothing to the readings.
fn Survey.presumption(self, option: Option) -> F64 {
  by_headings = @clock_clues.filter(clue => clue.reason is :heading(_))
  points_for(option.timebase(), by_headings) + habit(option.timebase()) + option.penalty()
}

// How common each clock is, for when nothing else decides.
table habit(timebase: Timebase) -> F64 {
  :local     => 0.6
  :universal => 0.4
  :winter    => 0.0
}
