// The second stage: shares each span's energy among the quarter hours that it touches.
import ./shift { Span }
import ./wall_clock { quarter_hour }

// What a roof measured in one quarter hour, and for how many of its minutes. `is_spread` says that
// some of the energy is a share of a reading that reaches outside it.
pub data Measured { energy: Int = 0, minutes: Int = 0, is_spread: Bool = false }

pub fn Measured.is_whole(self) -> Bool { @minutes >= quarter_hour }

// Returns the `count` quarter hours that begin with the one numbered `first`.
pub fn resample(spans: [Span], first: Int, count: Size) -> List<Measured> {
  require every span in spans {
    first * quarter_hour <= span.start
      and span.start + span.minutes <= (first + count) * quarter_hour
  }

  claim result.size == count

  // Not a milliwatt-hour is lost or gained, and nor is a minute.
  claim result.sum(it => it.energy) == spans.sum(span => span.energy)
  claim result.sum(it => it.minutes) == spans.sum(span => span.minutes)

  // No energy is moved to a time that no reading covers.
  claim every at in 0..count {
    result[at] == Measured {} or any span in spans { touches(span, first + at) }
  }

  // Each quarter hour has its own share of every reading.
  claim every at in 0..count {
    result[at].energy == energy_in(spans, first + at, first + at + 1)
      and result[at].minutes == minutes_in(spans, first + at)
  }

  var quarters = List.filled(count, Measured {})
  for done, span in spans {
    invariant every at in 0..count {
      quarters[at].energy == energy_in(spans[..done], first + at, first + at + 1)
        and quarters[at].minutes == minutes_in(spans[..done], first + at)
    }

    spread(span, first, edit quarters)
  }

  quarters
}

// What the readings measured in the quarter hours numbered from `from` up to `to`.
pub spec fn energy_in(spans: [Span], from: Int, to: Int) -> Int {
  spans.sum(span => energy_before(span, to) - energy_before(span, from))
}

// How many minutes of a quarter hour the readings cover.
pub spec fn minutes_in(spans: [Span], quarter: Int) -> Int {
  spans.sum(span => minutes_before(span, quarter + 1) - minutes_before(span, quarter))
}

spec fn minutes_before(span: Span, quarter: Int) -> Int {
  (quarter * quarter_hour - span.start).clamp(0, span.minutes)
}

spec fn energy_before(span: Span, quarter: Int) -> Int {
  (span.energy * minutes_before(span, quarter)).floor_div(span.minutes)
}

// A reading gives a stretch of time all of its energy if it's inside, and none if it's outside.
// Otherwise it gives its minutes' worth, to within a milliwatt-hour.
pub proof fn shares_are_fair(span: Span, from: Int, to: Int) {
  require from <= to

  spec inside =
    min(span.start + span.minutes, to * quarter_hour) - max(span.start, from * quarter_hour)
  spec share = energy_in([span], from, to)
  claim if inside == span.minutes { share == span.energy }
  claim if inside <= 0 { share == 0 }
  claim if inside > 0 {
    (share * span.minutes - span.energy * inside).abs() < span.minutes
  }
}

spec fn touches(span: Span, quarter: Int) -> Bool {
  span.start < (quarter + 1) * quarter_hour and quarter * quarter_hour < span.start + span.minutes
}

// Each share is the difference of two running totals, so the rounding can't add up to anything.
fn spread(span: Span, first: Int, edit quarters: List<Measured>) {
  require first * quarter_hour <= span.start
  require span.start + span.minutes <= (first + quarters.size) * quarter_hour
  claim quarters.size == old quarters.size
  claim quarters.sum(it => it.energy) == (old quarters).sum(it => it.energy) + span.energy
  claim quarters.sum(it => it.minutes) == (old quarters).sum(it => it.minutes) + span.minutes
  claim every at in 0..quarters.size {
    quarters[at] == (old quarters)[at] or touches(span, first + at)
  }

  claim every at in 0..quarters.size {
    gains_share((old quarters)[at], quarters[at], span, first + at)
  }

  var minutes_given = 0, energy_given = 0
  while minutes_given < span.minutes {
    invariant quarters.sum(it => it.energy) == (old quarters).sum(it => it.energy) + energy_given
    invariant if minutes_given >= span.minutes { energy_given == span.energy }
    invariant energy_given == (span.energy * minutes_given).floor_div(span.minutes)
    invariant minutes_given == 0
      or minutes_given == span.minutes
      or (span.start + minutes_given).floor_mod(quarter_hour) == 0
    invariant every at in 0..quarters.size {
      if minutes_before(span, first + at + 1) <= minutes_given {
        gains_share((old quarters)[at], quarters[at], span, first + at)
      } else {
        quarters[at] == (old quarters)[at]
      }
    }

    quarter = (span.start + minutes_given).floor_div(quarter_hour)
    minutes_due = min((quarter + 1) * quarter_hour - span.start, span.minutes)
    energy_due = (span.energy * minutes_due).floor_div(span.minutes)
    so_far = quarters[quarter - first]
    quarters[quarter - first] = Measured {
      energy: so_far.energy + energy_due - energy_given,
      minutes: so_far.minutes + minutes_due - minutes_given,
      is_spread: so_far.is_spread
        or (span.energy != 0 and minutes_due - minutes_given < span.minutes),
    }

    (minutes_given, energy_given) = (minutes_due, energy_due)
  }
}

spec fn gains_share(before: Measured, after: Measured, span: Span, quarter: Int) -> Bool {
  after.energy - before.energy == energy_before(span, quarter + 1) - energy_before(span, quarter)
    and after.minutes - before.minutes
      == minutes_before(span, quarter + 1) - minutes_before(span, quarter)
}
