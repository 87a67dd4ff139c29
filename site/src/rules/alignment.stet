// Runs the later stages over every roof, to put them all on one timeline.
import ../reading/sheet { most_days }
import ./entry { Entry, Total, is_total_of }
import ./fill { Gap, Outcome }
import ./likeness { likeness }
import ./night
import ./resample { Measured, energy_in }
import ./shift { Span }
import ./timeline { Timeline }
import ./wall_clock { WallClock, day_minutes }

// `neighbor` is the position of the roof that fills this one's gaps, or none for the best match.
pub data Input { spans: List<Span>, neighbor: Int? = none }

// There's an entry for each quarter hour of the timeline, and a total for each of its days.
pub data Roof {
  spans: List<Span>,
  entries: List<Entry>,
  totals: List<Total>,
  gaps: List<(Gap, Outcome)>,
}

// The neighbor that a quarter hour was estimated from, if it was.
pub fn Roof.neighbor_at(self, position: Int) -> Int? {
  (gap, outcome) = try @gaps.get(@gaps.partition_point(((gap, _)) => gap.to <= position))
  if gap.from <= position and outcome is :filled(neighbor) { neighbor } else { none }
}

// `is_night` has an answer for each quarter hour.
pub data Alignment { timeline: Timeline, roofs: List<Roof>, is_night: List<Bool> }

pub type Unaligned = no_roofs | too_long(first_day: Int, last_day: Int)

// `limit` is the longest gap to fill, in quarter hours.
pub fn align(inputs: [Input], zone: WallClock, limit: Int) -> Alignment {
  claim if succeeds {
    result.roofs.size == inputs.size
      and every at in 0..inputs.size { keeps_energy(result.roofs[at], inputs[at]) }
  }

  claim if succeeds {
    result.timeline.zone == zone and every at in 0..inputs.size {
      keeps_time(result.roofs[at], inputs[at].spans, result.timeline)
    }
  }

  timeline = timeline_for(inputs, zone)
  measured = inputs.map(input => resample.resample(input.spans, timeline.first, timeline.size))
  curves = measured.map(quarters => curve(quarters))
  var roofs = List<Roof>()
  for at, input in inputs {
    neighbors = if input.neighbor is some(chosen) {
      [chosen].list()
    } else {
      most_alike(at, curves)
    }

    filled = fill.fill(measured[at], measured, neighbors, limit)
    entries = entries_of(measured[at], filled.estimates)
    totals = daily_totals(entries, timeline)
    prove has_quarters(entries, input.spans, timeline)
    prove every day in timeline.days {
      entries[day.from..day.to].sum(entry => entry.measured)
        == energy_in(input.spans, timeline.first + day.from, timeline.first + day.to)
    } by {
      quarters_add_up(entries, input.spans, timeline, day.from, day.to)
    }

    roofs.push(Roof { spans: input.spans, entries, totals, gaps: filled.gaps })
  }

  output = List.filled_by(timeline.size, at => measured.sum(quarters => quarters[at].energy))
  Alignment { is_night: night.nights(output), timeline, roofs }
}

// What a roof measured is all in its quarter hours, and all in its daily totals.
spec fn keeps_energy(roof: Roof, input: Input) -> Bool {
  measured = input.spans.sum(span => span.energy)
  roof.entries.sum(entry => entry.measured) == measured
    and roof.totals.sum(total => total.measured) == measured
}

// Each quarter hour has what the roof measured during it, and so has each day. No energy moves from
// one to another.
pub spec fn keeps_time(roof: Roof, spans: [Span], timeline: Timeline) -> Bool {
  has_quarters(roof.entries, spans, timeline)
    and has_days(roof.totals, roof.entries, spans, timeline)
}

spec fn has_quarters(entries: [Entry], spans: [Span], timeline: Timeline) -> Bool {
  entries.size == timeline.size and every at, entry in entries {
    entry.measured == energy_in(spans, timeline.first + at, timeline.first + at + 1)
  }
}

spec fn has_days(totals: [Total], entries: [Entry], spans: [Span], timeline: Timeline) -> Bool {
  totals.size == timeline.days.size and every at, day in timeline.days {
    0 <= day.from <= day.to <= entries.size
      and is_total_of(totals[at], entries[day.from..day.to])
      and totals[at].measured
        == energy_in(spans, timeline.first + day.from, timeline.first + day.to)
  }
}

proof fn quarters_add_up(entries: [Entry], spans: [Span], timeline: Timeline, from: Int, to: Int) {
  require has_quarters(entries, spans, timeline) and 0 <= from <= to <= entries.size
  claim entries[from..to].sum(entry => entry.measured)
    == energy_in(spans, timeline.first + from, timeline.first + to)
  decreases to - from

  if from < to {
    quarters_add_up(entries, spans, timeline, from, to - 1)
    resample.stretches_add_up(
      spans,
      timeline.first + from,
      timeline.first + to - 1,
      timeline.first + to,
    )
  }
}

fn timeline_for(inputs: [Input], zone: WallClock) -> Timeline {
  from = inputs.filter_map(input => input.spans.first()?.start).min() else fail Unaligned.no_roofs
  to = inputs.filter_map(input => input.spans.last()?.end()).max() else from
  if to - from > most_days * day_minutes {
    fail Unaligned.too_long(zone.day_at(from), zone.day_at(to - 1))
  }

  Timeline.covering(zone, from, to)
}

fn entries_of(measured: [Measured], estimates: [Int?]) -> List<Entry> {
  claim result.sum(entry => entry.measured) == measured.sum(quarter => quarter.energy)
  claim result.size == measured.size
  claim every at, quarter in measured { result[at].measured == quarter.energy }

  var found = List<Entry>()
  for at, quarter in measured { found.push(Entry(quarter, estimates[at])) }
  found
}

fn daily_totals(entries: [Entry], timeline: Timeline) -> List<Total> {
  require entries.size == timeline.size
  claim result.sum(total => total.measured) == entries.sum(entry => entry.measured)
  claim result.size == timeline.days.size
  claim every at, day in timeline.days {
    0 <= day.from <= day.to <= entries.size and is_total_of(result[at], entries[day.from..day.to])
  }

  var totals = List<Total>()
  for at, day in timeline.days {
    invariant totals.sum(total => total.measured)
      == entries[..if at == 0 { 0 } else { timeline.days[at - 1].to }].sum(entry => entry.measured)

    totals.push(Total.of(entries[day.from..day.to]))
  }

  totals
}

fn curve(quarters: [Measured]) -> List<F64?> {
  quarters.map(quarter => if quarter.is_whole() { some(F64(quarter.energy)) } else { none })
}

// The other roofs, beginning with the one whose output follows this one's most closely.
fn most_alike(roof: Int, curves: [List<F64?>]) -> List<Int> {
  scores = curves.map(other => ((likeness(curves[roof], other) else 0.0) * 1e6).to_int_clamped())
  List.filled_by(curves.size, at => at).filter(at => at != roof).sorted_by(at => -scores[at])
}

// How many of a roof's quarter hours in this range lack energy that the sun may have given.
pub fn Alignment.missing_in_daylight(self, roof: Int, from: Int, to: Int) -> Int {
  var count = 0
  for at in from..to {
    if @roofs[roof].entries[at].is_missing() and not @is_night[at] { count += 1 }
  }

  count
}

pub fn Alignment.every_roof(self) -> List<Int> { List.filled_by(@roofs.size, at => at) }

// Some of the roofs together, over a range of the timeline.
pub fn Alignment.total(self, roofs: [Int], from: Int, to: Int) -> Total {
  Total.of(roofs.flat_map(roof => @roofs[roof].entries[from..to].list()))
}
