// What the aligned table promises about a roof, in terms of its readings. `align` claims all of it.
import ./alignment { Input, RoofColumn }
import ./entry { Entry, Total, is_total_of }
import ./fill { Gap, Outcome, scaled }
import ./resample { energy_in, minutes_in }
import ./rises { Outage }
import ./shares { rise_in }
import ./shift { Span }
import ./timeline { Timeline }
import ./wall_clock { quarter_hour }

pub spec fn are_kept(
  roof: RoofColumn,
  input: Input,
  inputs: [Input],
  timeline: Timeline,
  limit: Int,
) -> Bool {
  keeps_energy(roof, input.spans)
    and has_room(timeline, input.spans)
    and has_quarters(roof.entries, input.spans, timeline)
    and has_days(roof, input.spans, timeline)
    and keeps_limit(roof.entries, limit)
    and lists_gaps(roof, limit)
    and takes_no_zeros_in_sun(roof, inputs, timeline.first)
    and if input.outages is some(outages) {
      keeps_rises(roof, outages)
        and shares_rises(roof, outages, timeline.first)
        and follows_choice(roof, input, inputs, timeline.first)
        and has_modest_shapes(roof)
    } else {
      has_modest_estimates(roof.entries)
        and follows_neighbors(roof, input, inputs, timeline.first)
        and has_no_rises(roof)
    }
}

// What a roof measured is all in its quarter hours, and all in its daily totals.
pub spec fn keeps_energy(roof: RoofColumn, spans: [Span]) -> Bool {
  measured = spans.sum(span => span.energy)
  roof.entries.sum(entry => entry.measured) == measured
    and roof.totals.sum(total => total.measured) == measured
}

pub spec fn has_room(timeline: Timeline, spans: [Span]) -> Bool {
  every span in spans {
    timeline.first * quarter_hour <= span.start
      and span.start + span.minutes <= (timeline.first + timeline.size) * quarter_hour
  }
}

// Each quarter hour has what the roof measured during it, and is marked by how much of it that
// covers.
pub spec fn has_quarters(entries: [Entry], spans: [Span], timeline: Timeline) -> Bool {
  entries.size == timeline.size
    and every at, entry in entries { is_entry_for(entry, spans, timeline.first + at) }
}

pub spec fn is_entry_for(entry: Entry, spans: [Span], quarter: Int) -> Bool {
  minutes = minutes_in(spans, quarter)
  entry.measured == energy_in(spans, quarter, quarter + 1)
    and is_whole(entry) == (minutes >= quarter_hour)
    and (entry.mark == :estimated or (entry.mark == :empty) == (minutes == 0))
}

pub spec fn is_whole(entry: Entry) -> Bool { entry.mark is :measured | :spread }

// Each day's total is that of its own quarter hours, so no energy moves from one day to another.
pub spec fn has_days(roof: RoofColumn, spans: [Span], timeline: Timeline) -> Bool {
  roof.totals.size == timeline.days.size and every at, day in timeline.days {
    0 <= day.from <= day.to <= roof.entries.size
      and is_total_of(roof.totals[at], roof.entries[day.from..day.to])
      and roof.totals[at].measured
        == energy_in(spans, timeline.first + day.from, timeline.first + day.to)
  }
}

pub spec fn is_gap(entries: [Entry], gap: Gap) -> Bool {
  0 < gap.from < gap.to < entries.size
    and is_whole(entries[gap.from - 1])
    and is_whole(entries[gap.to])
    and every at in gap.from..gap.to { not is_whole(entries[at]) }
}

// Nothing is estimated outside a gap that's within the limit.
pub spec fn keeps_limit(entries: [Entry], limit: Int) -> Bool {
  every at, entry in entries {
    if entry.mark == :estimated {
      any gap: Gap {
        is_gap(entries, gap) and gap.from <= at < gap.to and gap.to - gap.from <= limit
      }
    }
  }
}

// An estimate is never negative, or more than the roof measured in some quarter hour.
pub spec fn has_modest_estimates(entries: [Entry]) -> Bool {
  every entry in entries {
    entry.estimated == 0 or any best in entries { 0 < entry.estimated <= best.measured }
  }
}

// Every gap is listed, in order, and just those over the limit are called too long. One that's
// called filled is marked all through, and any other has no estimate.
pub spec fn lists_gaps(roof: RoofColumn, limit: Int) -> Bool {
  fill.are_in_order(roof.gaps)
    and (every gap: Gap {
      if is_gap(roof.entries, gap) {
        any listed in roof.gaps { listed.0 == gap }
      }
    })
    and every listed in roof.gaps { is_listed_truly(listed.0, listed.1, roof.entries, limit) }
}

spec fn is_listed_truly(gap: Gap, outcome: Outcome, entries: [Entry], limit: Int) -> Bool {
  is_gap(entries, gap)
    and (outcome == :too_long) == (gap.to - gap.from > limit)
    and every at in gap.from..gap.to {
      (entries[at].mark == :estimated) == (outcome is :filled(_) | :evenly)
    }
}

// A filled gap has its neighbor's shape.
pub spec fn follows_neighbors(roof: RoofColumn, input: Input, inputs: [Input], first: Int) -> Bool {
  follows_choice(roof, input, inputs, first) and every listed in roof.gaps {
    if listed.1 is :filled(neighbor) {
      is_shaped_like(roof.entries, listed.0, input.spans, inputs[neighbor].spans, first)
    }
  }
}

// A gap is filled from the neighbor that was chosen, if one was and it isn't passed over.
pub spec fn follows_choice(roof: RoofColumn, input: Input, inputs: [Input], first: Int) -> Bool {
  every listed in roof.gaps {
    if listed.1 is :filled(neighbor) {
      wanted = input.neighbor else neighbor
      0 <= neighbor < inputs.size
        and (wanted == neighbor
          or (0 <= wanted < inputs.size
            and is_passed_over(roof.entries, listed.0, inputs[wanted].spans, first)))
    }
  }
}

// The gap has sun on both sides, and the neighbor has readings in it that come to nothing.
pub spec fn is_passed_over(entries: [Entry], gap: Gap, theirs: [Span], first: Int) -> Bool {
  has_sun_around(entries, gap)
    and energy_in(theirs, first + gap.from, first + gap.to) <= 0
    and any at in gap.from..gap.to { minutes_in(theirs, first + at) > 0 }
}

// No gap with sun on both sides is filled from a neighbor that made nothing in it.
pub spec fn takes_no_zeros_in_sun(roof: RoofColumn, inputs: [Input], first: Int) -> Bool {
  every listed in roof.gaps {
    if listed.1 is :filled(neighbor) and has_sun_around(roof.entries, listed.0) {
      0 <= neighbor < inputs.size
        and energy_in(inputs[neighbor].spans, first + listed.0.from, first + listed.0.to) > 0
    }
  }
}

// The quarter hours just before and just after the gap both have over 5% of the roof's best.
pub spec fn has_sun_around(entries: [Entry], gap: Gap) -> Bool {
  0 < gap.from <= gap.to < entries.size and every entry in entries {
    20 * entries[gap.from - 1].measured > entry.measured
      and 20 * entries[gap.to].measured > entry.measured
  }
}

// Each estimate comes from what the neighbor measured in that very quarter hour, and the whole gap
// has one scale.
pub spec fn is_shaped_like(
  entries: [Entry],
  gap: Gap,
  own: [Span],
  theirs: [Span],
  first: Int,
) -> Bool {
  any scale: F64 {
    any ceiling: Int { is_scaled(entries, gap, own, theirs, first, scale, ceiling) }
  }
}

pub spec fn is_scaled(
  entries: [Entry],
  gap: Gap,
  own: [Span],
  theirs: [Span],
  first: Int,
  scale: F64,
  ceiling: Int,
) -> Bool {
  0 <= gap.from and gap.to <= entries.size and every at in gap.from..gap.to {
    minutes_in(theirs, first + at) >= quarter_hour
      and entries[at].estimated == scaled(
        energy_in(theirs, first + at, first + at + 1),
        minutes_in(own, first + at),
        scale,
        ceiling,
      )
  }
}

// Only a running total has an even share, or anything unplaced.
pub spec fn has_no_rises(roof: RoofColumn) -> Bool {
  roof.unplaced is none
    and (every total in roof.totals { total.unplaced == 0 })
    and every listed in roof.gaps { listed.1 != :evenly }
}

// The rise over a running total's outages is all either shared out or unplaced, by the quarter hour
// and by the day. Neither part is ever negative.
pub spec fn keeps_rises(roof: RoofColumn, outages: [Outage]) -> Bool {
  missing = outages.sum(it => it.energy)
  roof.unplaced is some(unplaced)
    and roof.entries.sum(entry => entry.estimated) + unplaced.sum() == missing
    and roof.totals.sum(total => total.estimated) + roof.totals.sum(total => total.unplaced)
      == missing
    and (every entry in roof.entries { entry.estimated >= 0 })
    and every energy in unplaced { energy >= 0 }
}

// Every gap that isn't too long is filled, with exactly the rise over the outages inside it.
pub spec fn shares_rises(roof: RoofColumn, outages: [Outage], first: Int) -> Bool {
  every listed in roof.gaps {
    (gap, outcome) = listed
    outcome == :too_long
      or (outcome != :no_neighbor
        and 0 <= gap.from <= gap.to <= roof.entries.size
        and roof.entries[gap.from..gap.to].sum(entry => entry.estimated)
          == rise_in(gap, outages, first))
  }
}

// A neighbor's shape never puts a quarter hour above the best that the roof measured.
pub spec fn has_modest_shapes(roof: RoofColumn) -> Bool {
  every listed in roof.gaps {
    if listed.1 is :filled(_) {
      every at in listed.0.from..listed.0.to {
        energy = roof.entries[at].measured + roof.entries[at].estimated
        energy <= 0 or any best in roof.entries { energy <= best.measured }
      }
    }
  }
}
