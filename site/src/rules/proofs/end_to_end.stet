// Lemmas about spans that are in order, and so never count a minute twice.
part of end_to_end

proof fn reading_shows(entries: [Entry], spans: [Span], timeline: Timeline, own: Int) {
  require are_in_order(spans) and 0 <= own < spans.size
  require promises.has_room(timeline, spans) and promises.has_quarters(entries, spans, timeline)
  claim shows(entries, timeline, spans[own])

  prove every at in 0..entries.size { is_alone(spans, own, timeline.first + at) } by {
    others_keep_out(spans, own, timeline.first + at)
  }
}

spec fn is_alone(spans: [Span], own: Int, quarter: Int) -> Bool {
  minutes = minutes_in([spans[own]], quarter)
  minutes_in(spans, quarter) >= minutes >= 0
    and (minutes < quarter_hour
      or energy_in(spans, quarter, quarter + 1) == energy_in([spans[own]], quarter, quarter + 1))
}

proof fn others_keep_out(spans: [Span], own: Int, quarter: Int) {
  require are_in_order(spans) and 0 <= own < spans.size
  claim is_alone(spans, own, quarter)

  spec before = spans[..own]
  spec after = spans[own + 1..]

  if minutes_in([spans[own]], quarter) >= quarter_hour {
    silence_is_blank(before, spans[own].start, spans[own].start + spans[own].minutes, quarter)
    silence_is_blank(after, spans[own].start, spans[own].start + spans[own].minutes, quarter)
  }
}

proof fn silence_is_blank(spans: [Span], from: Int, to: Int, quarter: Int) {
  require is_silent(spans, from, to) and is_within(quarter, from, to)
  claim minutes_in(spans, quarter) == 0 and energy_in(spans, quarter, quarter + 1) == 0
}

// The spans cover no more of a quarter hour than lies before their end, less a minute that they
// miss.
proof fn minute_is_missed(spans: [Span], quarter: Int, minute: Int) {
  require are_in_order(spans) and is_silent(spans, minute, minute + 1)

  spec start = quarter * quarter_hour

  require start <= minute < start + quarter_hour

  spec end = if spans.last() is some(last) { last.start + last.minutes } else { start }
  claim minutes_in(spans, quarter)
    <= (end - start).clamp(0, quarter_hour) - (if minute < end { 1 } else { 0 })

  decreases spans.size

  if spans.size > 0 { minute_is_missed(spans[..spans.size - 1], quarter, minute) }
}

proof fn silence_is_not_estimated(
  entries: [Entry],
  spans: [Span],
  timeline: Timeline,
  limit: Int,
  from: Int,
  to: Int,
  at: Int,
) {
  require are_in_order(spans)
    and is_silent(spans, from, to)
    and to - from > limit * quarter_hour >= 0
  require promises.has_quarters(entries, spans, timeline) and promises.keeps_limit(entries, limit)
  require 0 <= at < entries.size
  claim if overlaps(timeline.first + at, from, to) { entries[at].mark != :estimated }

  prove every other in 0..entries.size {
    if overlaps(timeline.first + other, from, to) { not promises.is_whole(entries[other]) }
  } by {
    minute_is_missed(
      spans,
      timeline.first + other,
      max(from, (timeline.first + other) * quarter_hour),
    )
  }
}

proof fn shares_are_not_negative(spans: [Span], quarter: Int) {
  require every span in spans { span.energy >= 0 }
  claim energy_in(spans, quarter, quarter + 1) >= 0
  decreases spans.size

  if spans.size > 0 {
    shares_are_not_negative(spans[..spans.size - 1], quarter)
    resample.shares_are_fair(spans[spans.size - 1], quarter, quarter + 1)
  }
}
