// Lemmas that carry what's proved of the stages over to the table's entries.
part of alignment

// What holds of the entries of the roof at `at`, however its gaps were `filled`.
proof fn filling_carries_over(
  entries: [Entry],
  filled: Filled,
  at: Int,
  inputs: [Input],
  measured: [List<Measured>],
  timeline: Timeline,
) {
  require 0 <= at < inputs.size and measured.size == inputs.size
  require every roof, input in inputs { is_resampled(measured[roof], input.spans, timeline) }
  require are_entries_of(entries, measured[at], filled.estimates)
  require promises.has_quarters(entries, inputs[at].spans, timeline)
  require every day in timeline.days { 0 <= day.from <= day.to <= entries.size }
  require every listed in filled.gaps { fill.is_gap(measured[at], listed.0) }
  require every position, quarter in measured[at] {
    quarter.minutes < wall_clock.quarter_hour or filled.estimates[position] is none
  }

  // Each day has its share of the readings.
  claim every day in timeline.days {
    entries[day.from..day.to].sum(entry => entry.measured)
      == energy_in(inputs[at].spans, timeline.first + day.from, timeline.first + day.to)
  } by {
    quarters_add_up(entries, inputs[at].spans, timeline, day.from, day.to)
  }

  // The gaps are the same, and so are the sun around each and what the neighbors made in it.
  claim every gap: Gap {
    promises.is_gap(entries, gap) == fill.is_gap(measured[at], gap)
  }

  claim every listed in filled.gaps {
    promises.has_sun_around(entries, listed.0) == fill.has_sun_around(measured[at], listed.0)
  }

  claim every listed in filled.gaps {
    every other, input in inputs {
      fill.made_in(measured[other], listed.0)
        == energy_in(input.spans, timeline.first + listed.0.from, timeline.first + listed.0.to)
    }
  } by {
    measured_adds_up(measured[other], input.spans, timeline, listed.0.from, listed.0.to)
  }
}

proof fn quarters_add_up(entries: [Entry], spans: [Span], timeline: Timeline, from: Int, to: Int) {
  require promises.has_quarters(entries, spans, timeline) and 0 <= from <= to <= entries.size
  claim entries[from..to].sum(entry => entry.measured)
    == energy_in(spans, timeline.first + from, timeline.first + to)
  decreases to - from

  if from < to { quarters_add_up(entries, spans, timeline, from, to - 1) }
}

proof fn shape_carries_over(
  entries: [Entry],
  estimates: [Int?],
  gap: Gap,
  own: [Measured],
  theirs: [Measured],
  own_spans: [Span],
  their_spans: [Span],
  timeline: Timeline,
) {
  require are_entries_of(entries, own, estimates) and 0 <= gap.from and gap.to <= own.size
  require is_resampled(own, own_spans, timeline) and is_resampled(theirs, their_spans, timeline)
  require any scale: F64 {
    any ceiling: Int { fill.is_scaled(estimates, gap, own, theirs, scale, ceiling) }
  }

  claim promises.is_shaped_like(entries, gap, own_spans, their_spans, timeline.first)

  prove every scale: F64 {
    every ceiling: Int {
      if fill.is_scaled(estimates, gap, own, theirs, scale, ceiling) {
        promises.is_scaled(entries, gap, own_spans, their_spans, timeline.first, scale, ceiling)
      }
    }
  }
}

proof fn measured_adds_up(
  quarters: [Measured],
  spans: [Span],
  timeline: Timeline,
  from: Int,
  to: Int,
) {
  require is_resampled(quarters, spans, timeline) and 0 <= from <= to <= quarters.size
  claim quarters[from..to].sum(quarter => quarter.energy)
    == energy_in(spans, timeline.first + from, timeline.first + to)
  decreases to - from

  if from < to { measured_adds_up(quarters, spans, timeline, from, to - 1) }
}

proof fn estimates_carry_over(
  entries: [Entry],
  measured: [Measured],
  estimates: [Int?],
  from: Int,
  to: Int,
) {
  require are_entries_of(entries, measured, estimates) and 0 <= from <= to <= entries.size
  claim entries[from..to].sum(entry => entry.estimated) == estimates[from..to].sum(it => it else 0)
  decreases to - from

  if from < to {
    estimates_carry_over(entries, measured, estimates, from, to - 1)
  }
}
