// Runs the later stages over every roof, to put them all on one timeline.
import ../reading/sheet { most_days }
import ./entry { Entry, Total, is_total_of }
import ./fill { Filled, Gap, Outcome }
import ./likeness { likeness }
import ./night
import ./promises
import ./resample { Measured, energy_in }
import ./rises { Outage }
import ./shares
import ./shift { Span }
import ./timeline { Timeline }
import ./wall_clock { WallClock, day_minutes }

part proofs/alignment

// `neighbor` is the position of the roof chosen to fill this one's gaps, or none for the best
// match. Only a running total has `outages`.
pub data Input { spans: List<Span>, neighbor: Int? = none, outages: List<Outage>? = none }

fn Input.start(self) -> Int? {
  [@spans.first()?.start, @outages?.first()?.start].filter_map(it => it).min()
}

fn Input.end(self) -> Int? {
  [@spans.last()?.end(), @outages?.last()?.end].filter_map(it => it).max()
}

// There's an entry for each quarter hour of the timeline, and a total for each of its days.
// A running total has `unplaced`, with the energy that's in no entry, by the quarter hour of its
// last missing minute.
pub data RoofColumn {
  spans: List<Span>,
  entries: List<Entry>,
  totals: List<Total>,
  gaps: List<(Gap, Outcome)>,
  unplaced: List<Int>? = none,
}

pub fn RoofColumn.unplaced_in(self, from: Int, to: Int) -> Int? { (try @unplaced)[from..to].sum() }

// What a column holds of its roof's own energy. Only a running total has any `unplaced`.
pub data Holding { in_quarter_hours: Int, unplaced: Int? = none }

pub fn Holding.energy(self) -> Int { @in_quarter_hours + (@unplaced else 0) }

// A running total's estimates are shares of its own rise, and any other roof's aren't its own.
pub fn RoofColumn.holding(self) -> Holding {
  if @unplaced is some(unplaced) {
    Holding { in_quarter_hours: @entries.sum(entry => entry.energy()), unplaced: unplaced.sum() }
  } else {
    Holding { in_quarter_hours: @entries.sum(entry => entry.measured) }
  }
}

// The neighbor that a quarter hour was estimated from, if it was.
pub fn RoofColumn.neighbor_at(self, position: Int) -> Int? {
  (gap, outcome) = try @gaps.get(@gaps.partition_point(((gap, _)) => gap.to <= position))
  if gap.from <= position and outcome is :filled(neighbor) { neighbor } else { none }
}

// `is_night` has an answer for each quarter hour.
pub data Alignment { timeline: Timeline, roofs: List<RoofColumn>, is_night: List<Bool> }

pub type Unaligned = no_roofs | too_long(first_day: Int, last_day: Int)

// `limit` is the longest gap to fill, in quarter hours.
pub fn align(inputs: [Input], zone: WallClock, limit: Int) -> Alignment {
  claim if succeeds {
    result.timeline.zone == zone
      and result.roofs.size == inputs.size
      and every at in 0..inputs.size {
        promises.are_kept(result.roofs[at], inputs[at], inputs, result.timeline, limit)
      }
  }

  timeline = timeline_for(inputs, zone)
  measured = inputs.map(input => resample.resample(input.spans, timeline.first, timeline.size))
  curves = measured.map(quarters => curve(quarters))
  var roofs = List<RoofColumn>()
  for at in 0..inputs.size {
    invariant roofs.size == at and every done in 0..at {
      promises.are_kept(roofs[done], inputs[done], inputs, timeline, limit)
    }

    neighbors = most_alike(at, curves)
    roofs.push(
      if inputs[at].outages is some(outages) {
        align_total(at, inputs, measured, neighbors, timeline, limit, outages)
      } else {
        align_roof(at, inputs, measured, neighbors, timeline, limit)
      }
    )
  }

  output = List.filled_by(timeline.size, at => measured.sum(quarters => quarters[at].energy))
  Alignment { is_night: night.nights(output), timeline, roofs }
}

fn align_roof(
  at: Int,
  inputs: [Input],
  measured: [List<Measured>],
  neighbors: [Int],
  timeline: Timeline,
  limit: Int,
) -> RoofColumn {
  proved require 0 <= at < inputs.size and measured.size == inputs.size
  proved require every roof, input in inputs { is_resampled(measured[roof], input.spans, timeline) }
  claim promises.keeps_energy(result, inputs[at].spans)
  claim promises.has_quarters(result.entries, inputs[at].spans, timeline)
  claim promises.has_days(result, inputs[at].spans, timeline)
  claim promises.keeps_limit(result.entries, limit)
  claim promises.has_modest_estimates(result.entries)
  claim promises.lists_gaps(result, limit)
  claim promises.follows_neighbors(result, inputs[at], inputs, timeline.first)
  claim promises.takes_no_zeros_in_sun(result, inputs, timeline.first)
  claim promises.has_no_rises(result)

  spans = inputs[at].spans
  filled = fill.fill(measured[at], measured, neighbors, limit, chosen: inputs[at].neighbor)
  entries = entries_of(measured[at], filled.estimates)
  totals = daily_totals(entries, timeline)
  proof filling_carries_over(entries, filled, at, inputs, measured, timeline)
  prove every listed in filled.gaps {
    if listed.1 is :filled(other) {
      promises.is_shaped_like(entries, listed.0, spans, inputs[other].spans, timeline.first)
    }
  } by {
    if listed.1 is :filled(other) {
      shape_carries_over(
        entries,
        filled.estimates,
        listed.0,
        measured[at],
        measured[other],
        spans,
        inputs[other].spans,
        timeline,
      )
    }
  }

  RoofColumn { spans, entries, totals, gaps: filled.gaps }
}

fn align_total(
  at: Int,
  inputs: [Input],
  measured: [List<Measured>],
  neighbors: [Int],
  timeline: Timeline,
  limit: Int,
  outages: [Outage],
) -> RoofColumn {
  proved require 0 <= at < inputs.size and measured.size == inputs.size
  proved require every roof, input in inputs { is_resampled(measured[roof], input.spans, timeline) }
  claim promises.keeps_energy(result, inputs[at].spans)
  claim promises.has_quarters(result.entries, inputs[at].spans, timeline)
  claim promises.has_days(result, inputs[at].spans, timeline)
  claim promises.keeps_limit(result.entries, limit)
  claim promises.lists_gaps(result, limit)
  claim promises.takes_no_zeros_in_sun(result, inputs, timeline.first)
  claim promises.keeps_rises(result, outages)
  claim promises.shares_rises(result, outages, timeline.first)
  claim promises.follows_choice(result, inputs[at], inputs, timeline.first)
  claim promises.has_modest_shapes(result)

  spans = inputs[at].spans
  (filled, unplaced) = shares.share(
    measured[at],
    measured,
    neighbors,
    limit,
    inputs[at].neighbor,
    outages,
    timeline.first,
  )
  entries = entries_of(measured[at], filled.estimates)
  totals = with_unplaced(daily_totals(entries, timeline), unplaced, timeline)
  proof filling_carries_over(entries, filled, at, inputs, measured, timeline)
  prove every listed in filled.gaps {
    entries[listed.0.from..listed.0.to].sum(entry => entry.estimated)
      == filled.estimates[listed.0.from..listed.0.to].sum(it => it else 0)
  } by {
    estimates_carry_over(entries, measured[at], filled.estimates, listed.0.from, listed.0.to)
  }

  RoofColumn { spans, entries, totals, gaps: filled.gaps, unplaced }
}

spec fn is_resampled(quarters: [Measured], spans: [Span], timeline: Timeline) -> Bool {
  promises.has_room(timeline, spans)
    and quarters.size == timeline.size
    and quarters.sum(it => it.energy) == spans.sum(span => span.energy)
    and every at, quarter in quarters {
      quarter.energy == energy_in(spans, timeline.first + at, timeline.first + at + 1)
        and quarter.minutes == resample.minutes_in(spans, timeline.first + at)
    }
}

fn timeline_for(inputs: [Input], zone: WallClock) -> Timeline {
  from = inputs.filter_map(input => input.start()).min() else fail Unaligned.no_roofs
  to = inputs.filter_map(input => input.end()).max() else from
  if to - from > most_days * day_minutes {
    fail Unaligned.too_long(zone.day_at(from), zone.day_at(to - 1))
  }

  Timeline.covering(zone, from, to)
}

fn entries_of(measured: [Measured], estimates: [Int?]) -> List<Entry> {
  claim result.sum(entry => entry.measured) == measured.sum(quarter => quarter.energy)
  claim are_entries_of(result, measured, estimates)

  var found = List<Entry>()
  for at, quarter in measured { found.push(Entry(quarter, estimates[at])) }
  found
}

spec fn are_entries_of(entries: [Entry], measured: [Measured], estimates: [Int?]) -> Bool {
  entries.size == measured.size
    and estimates.size >= measured.size
    and every at, quarter in measured { entries[at] == Entry(quarter, estimates[at]) }
}

fn daily_totals(entries: [Entry], timeline: Timeline) -> List<Total> {
  require entries.size == timeline.size
  claim result.sum(total => total.measured) == entries.sum(entry => entry.measured)
  claim result.sum(total => total.estimated) == entries.sum(entry => entry.estimated)
  claim result.size == timeline.days.size and every total in result { total.unplaced == 0 }
  claim every at, day in timeline.days {
    0 <= day.from <= day.to <= entries.size and is_total_of(result[at], entries[day.from..day.to])
  }

  var totals = List<Total>()
  for at, day in timeline.days {
    invariant totals.sum(total => total.measured)
      == entries[..if at == 0 { 0 } else { timeline.days[at - 1].to }].sum(entry => entry.measured)
    invariant totals.sum(total => total.estimated)
      == entries[..if at == 0 { 0 } else { timeline.days[at - 1].to }].sum(entry => entry.estimated)

    totals.push(Total.of(entries[day.from..day.to]))
  }

  totals
}

fn with_unplaced(totals: [Total], unplaced: [Int], timeline: Timeline) -> List<Total> {
  proved require totals.size == timeline.days.size and unplaced.size == timeline.size
  claim result.size == totals.size and result.sum(total => total.unplaced) == unplaced.sum()
  claim result.sum(total => total.measured) == totals.sum(total => total.measured)
  claim result.sum(total => total.estimated) == totals.sum(total => total.estimated)
  claim every at, total in result { total == Total { ..totals[at], unplaced: total.unplaced } }

  var found = List<Total>()
  for at, day in timeline.days {
    invariant found.sum(total => total.unplaced)
      == unplaced[..if at == 0 { 0 } else { timeline.days[at - 1].to }].sum()

    found.push(Total { ..totals[at], unplaced: unplaced[day.from..day.to].sum() })
  }

  found
}

fn curve(quarters: [Measured]) -> List<F64?> {
  quarters.map(quarter => if quarter.is_whole() { some(F64(quarter.energy)) } else { none })
}

// The other roofs, beginning with the one whose output follows this one's most closely.
fn most_alike(roof: Int, curves: [List<F64?>]) -> List<Int> {
  scores = curves.map(other => ((likeness(curves[roof], other) else 0.0) * 1e6).to_int_clamped())
  List.filled_by(curves.size, at => at).filter(at => at != roof).sorted_by(at => -scores[at])
}

// How many of a roof's quarter hours in this range lack energy that the sun may have given.
pub fn Alignment.missing_in_daylight(self, roof: Int, from: Int, to: Int) -> Int {
  var count = 0
  for at in from..to {
    if @roofs[roof].entries[at].is_missing() and not @is_night[at] { count += 1 }
  }

  count
}

pub fn Alignment.every_roof(self) -> List<Int> { List.filled_by(@roofs.size, at => at) }

// Some of the roofs' quarter hours together, over a range of the timeline.
pub fn Alignment.total(self, roofs: [Int], from: Int, to: Int) -> Total {
  Total.of(roofs.flat_map(roof => @roofs[roof].entries[from..to].list()))
}

// The same for a range of whole days, with their unplaced energy.
pub fn Alignment.days_total(self, roofs: [Int], from: Int, to: Int) -> Total {
  unplaced = roofs.sum(roof => @roofs[roof].unplaced_in(from, to) else 0)
  Total { ..@total(roofs, from, to), unplaced }
}
