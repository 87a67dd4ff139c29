// What the stages' promises come to together, from an export's rows to its column of the table.
import ../reading/sheet { Sheet }
import ./alignment { Input, RoofColumn }
import ./convention { Convention }
import ./energy { milliwatt_hour, worth }
import ./entry { Entry }
import ./placing { Passes }
import ./promises
import ./resample { energy_in, minutes_in }
import ./rise_promises
import ./rises { Meter }
import ./roof_size { RoofSize }
import ./row_promises { are_in_order, stamped }
import ./shift { Shifted, Span }
import ./timeline { Timeline }
import ./wall_clock { quarter_hour }

part proofs/end_to_end

// An export, the treasurer's choices, and what the stages made of them.
pub data Journey {
  sheet: Sheet,
  convention: Convention,
  size: RoofSize?,
  limit: Int,
  shifted: Shifted,
  column: RoofColumn,
  timeline: Timeline,
}

// `roof.align` claims this of every roof that `Roof.new` made for the same zone.
pub spec fn Journey.keeps_promises(self) -> Bool {
  has_rows = if @convention.unit.is_total {
    rise_promises.are_kept(@shifted, @sheet, @convention, @timeline.zone, @size)
      and @shifted.meter is some(meter)
      and promises.keeps_rises(@column, meter.outages)
  } else {
    row_promises.are_kept(@shifted, @sheet, @convention, @timeline.zone)
      and roof_size.is_kept(@shifted.spans, @convention.unit, @size)
      and promises.has_no_rises(@column)
  }

  has_rows
    and promises.keeps_energy(@column, @shifted.spans)
    and promises.has_room(@timeline, @shifted.spans)
    and promises.has_quarters(@column.entries, @shifted.spans, @timeline)
    and promises.keeps_limit(@column.entries, @limit)
}

// The daily totals come to what the rows are worth, apart from those that add nothing.
pub proof fn totals_match_the_rows(journey: Journey) {
  require journey.keeps_promises() and not journey.convention.unit.is_total

  spec exact =
    journey.shifted.spans.sum(span => worth(span.row.figure, span.minutes, journey.convention.unit))
  claim journey.column.totals.sum(total => total.measured) == exact.floor_div(milliwatt_hour)
}

// A running total's quarter hours and unplaced energy add up to its last reading less its first,
// whatever the limit and the neighbors. So do its daily totals.
pub proof fn running_total_adds_up(journey: Journey, meter: Meter) {
  require journey.keeps_promises() and journey.convention.unit.is_total
  require journey.shifted.meter == some(meter)

  spec rise = rise_promises.whole_rise(meter.readings, journey.convention.unit)
  claim journey.column.unplaced is some(unplaced)
    and journey.column.entries.sum(entry => entry.measured + entry.estimated) + unplaced.sum()
      == rise
  claim journey.column.totals.sum(total => total.measured + total.estimated + total.unplaced)
    == rise
}

// None of a running total's quarter hours is negative.
pub proof fn running_total_is_never_negative(journey: Journey) {
  require journey.keeps_promises() and journey.convention.unit.is_total
  claim every entry in journey.column.entries { entry.measured >= 0 and entry.estimated >= 0 }

  prove every at in 0..journey.column.entries.size { journey.column.entries[at].measured >= 0 } by {
    shares_are_not_negative(journey.shifted.spans, journey.timeline.first + at)
  }
}

// The repeated hour is in the table twice, with the first line's reading and then the second's.
pub proof fn table_has_both_passes(journey: Journey, passes: Passes) {
  require journey.keeps_promises() and not journey.convention.unit.is_total

  spec stamps = row_promises.stamps_of(journey.sheet, journey.convention)
  spec clock = journey.convention.timebase.clock(journey.timeline.zone, journey.sheet.first_stamp)

  require placing.are_both_passes(stamps, passes, clock, journey.convention.edge)

  claim journey.shows_line(passes.first, passes.early)
  claim journey.shows_line(passes.second, passes.late)

  spec spans = journey.shifted.spans
  spec kept = row_promises.placed_of(spans, journey.convention.edge)
  prove every at in 0..spans.size {
    kept[at].row == spans[at].row
      and kept[at].instant == stamped(spans[at], journey.convention.edge)
  }

  prove any at in 0..spans.size {
    kept[at].row == journey.sheet.rows[passes.first] and kept[at].instant == passes.early
  }

  prove any at in 0..spans.size {
    kept[at].row == journey.sheet.rows[passes.second] and kept[at].instant == passes.late
  }

  prove every at in 0..spans.size {
    shows(journey.column.entries, journey.timeline, spans[at])
  } by {
    reading_shows(journey.column.entries, spans, journey.timeline, at)
  }
}

spec fn Journey.shows_line(self, line: Int, instant: Int) -> Bool {
  any span in @shifted.spans {
    span.row == @sheet.rows[line]
      and stamped(span, @convention.edge) == instant
      and shows(@column.entries, @timeline, span)
  }
}

// No quarter hour that the reading touches is empty, and one that it covers has just its share.
spec fn shows(entries: [Entry], timeline: Timeline, span: Span) -> Bool {
  promises.has_room(timeline, [span])
    and entries.size == timeline.size
    and every at, entry in entries {
      quarter = timeline.first + at
      minutes = minutes_in([span], quarter)
      (minutes == 0 or entry.mark != :empty)
        and (minutes < quarter_hour
          or (promises.is_whole(entry)
            and entry.measured == energy_in([span], quarter, quarter + 1)))
    }
}

// If a roof has no reading from the instant `from` up to `to`, and that's longer than the limit,
// then no quarter hour that touches that time is estimated, and those within it are empty.
pub proof fn long_silence_stays_empty(journey: Journey, from: Int, to: Int, at: Int) {
  require journey.keeps_promises() and 0 <= at < journey.column.entries.size
  require is_silent(journey.shifted.spans, from, to)
    and to - from > journey.limit * quarter_hour >= 0

  spec entry = journey.column.entries[at]
  spec quarter = journey.timeline.first + at
  claim if overlaps(quarter, from, to) { entry.mark != :estimated }
  claim if is_within(quarter, from, to) {
    entry.mark == :empty and entry.measured == 0 and entry.estimated == 0
  }

  spec spans = journey.shifted.spans
  silence_is_not_estimated(
    journey.column.entries, spans, journey.timeline, journey.limit, from, to, at,
  )
  if is_within(quarter, from, to) { silence_is_blank(spans, from, to, quarter) }
}

spec fn is_silent(spans: [Span], from: Int, to: Int) -> Bool {
  every span in spans { span.start + span.minutes <= from or to <= span.start }
}

spec fn overlaps(quarter: Int, from: Int, to: Int) -> Bool {
  from < (quarter + 1) * quarter_hour and quarter * quarter_hour < to
}

spec fn is_within(quarter: Int, from: Int, to: Int) -> Bool {
  from <= quarter * quarter_hour and (quarter + 1) * quarter_hour <= to
}
