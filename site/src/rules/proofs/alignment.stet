// Lemmas that carry what's proved of the stages over to the table's entries.
part of alignment

proof fn days_add_up(entries: [Entry], spans: [Span], timeline: Timeline) {
  require promises.has_quarters(entries, spans, timeline)
  require every day in timeline.days { 0 <= day.from <= day.to <= entries.size }
  claim every day in timeline.days {
    entries[day.from..day.to].sum(entry => entry.measured)
      == energy_in(spans, timeline.first + day.from, timeline.first + day.to)
  } by {
    quarters_add_up(entries, spans, timeline, day.from, day.to)
  }
}

proof fn quarters_add_up(entries: [Entry], spans: [Span], timeline: Timeline, from: Int, to: Int) {
  require promises.has_quarters(entries, spans, timeline) and 0 <= from <= to <= entries.size
  claim entries[from..to].sum(entry => entry.measured)
    == energy_in(spans, timeline.first + from, timeline.first + to)
  decreases to - from

  if from < to { quarters_add_up(entries, spans, timeline, from, to - 1) }
}

proof fn gaps_carry_over(entries: [Entry], measured: [Measured], estimates: [Int?]) {
  require are_entries_of(entries, measured, estimates)
  require every at, quarter in measured {
    quarter.minutes < wall_clock.quarter_hour or estimates[at] is none
  }

  claim every gap: Gap { promises.is_gap(entries, gap) == fill.is_gap(measured, gap) }
}

proof fn shape_carries_over(
  entries: [Entry],
  estimates: [Int?],
  gap: Gap,
  own: [Measured],
  theirs: [Measured],
  own_spans: [Span],
  their_spans: [Span],
  timeline: Timeline,
) {
  require are_entries_of(entries, own, estimates) and 0 <= gap.from and gap.to <= own.size
  require is_resampled(own, own_spans, timeline) and is_resampled(theirs, their_spans, timeline)
  require any scale: F64 {
    any ceiling: Int { fill.is_scaled(estimates, gap, own, theirs, scale, ceiling) }
  }

  claim promises.is_shaped_like(entries, gap, own_spans, their_spans, timeline.first)

  prove every scale: F64 {
    every ceiling: Int {
      if fill.is_scaled(estimates, gap, own, theirs, scale, ceiling) {
        promises.is_scaled(entries, gap, own_spans, their_spans, timeline.first, scale, ceiling)
      }
    }
  }
}

proof fn measured_adds_up(
  quarters: [Measured],
  spans: [Span],
  timeline: Timeline,
  from: Int,
  to: Int,
) {
  require is_resampled(quarters, spans, timeline) and 0 <= from <= to <= quarters.size
  claim quarters[from..to].sum(quarter => quarter.energy)
    == energy_in(spans, timeline.first + from, timeline.first + to)
  decreases to - from

  if from < to { measured_adds_up(quarters, spans, timeline, from, to - 1) }
}

proof fn estimates_carry_over(
  entries: [Entry],
  measured: [Measured],
  estimates: [Int?],
  from: Int,
  to: Int,
) {
  require are_entries_of(entries, measured, estimates) and 0 <= from <= to <= entries.size
  claim entries[from..to].sum(entry => entry.estimated) == estimates[from..to].sum(it => it else 0)
  decreases to - from

  if from < to {
    estimates_carry_over(entries, measured, estimates, from, to - 1)
  }
}
