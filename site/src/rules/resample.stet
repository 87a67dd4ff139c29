// The second stage: shares each span's energy among the quarter hours that it touches.
import ./shift { Span }
import ./wall_clock { quarter_hour }

// What a roof measured in one quarter hour, and for how many of its minutes. `is_spread` says that
// some of the energy is a share of a reading that reaches outside it.
pub data Measured { energy: Int = 0, minutes: Int = 0, is_spread: Bool = false }

pub fn Measured.is_whole(self) -> Bool { @minutes >= quarter_hour }

// Returns the `count` quarter hours that begin with the one numbered `first`.
pub fn resample(spans: [Span], first: Int, count: Size) -> List<Measured> {
  require every span in spans {
    first * quarter_hour <= span.start
      and span.start + span.minutes <= (first + count) * quarter_hour
  }

  claim result.size == count

  // Not a milliwatt-hour is lost or gained, and nor is a minute.
  claim result.sum(it => it.energy) == spans.sum(span => span.energy)
  claim result.sum(it => it.minutes) == spans.sum(span => span.minutes)

  // No energy is moved to a time that no reading covers.
  claim every at in 0..count {
    result[at] == Measured {} or any span in spans { touches(span, first + at) }
  }

  var quarters = List.filled(count, Measured {})
  for span in spans { spread(span, first, edit quarters) }
  quarters
}

spec fn touches(span: Span, quarter: Int) -> Bool {
  span.start < (quarter + 1) * quarter_hour and quarter * quarter_hour < span.start + span.minutes
}

// Each share is the difference of two running totals, so the rounding can't add up to anything.
fn spread(span: Span, first: Int, edit quarters: List<Measured>) {
  require first * quarter_hour <= span.start
  require span.start + span.minutes <= (first + quarters.size) * quarter_hour
  claim quarters.size == old quarters.size
  claim quarters.sum(it => it.energy) == (old quarters).sum(it => it.energy) + span.energy
  claim quarters.sum(it => it.minutes) == (old quarters).sum(it => it.minutes) + span.minutes
  claim every at in 0..quarters.size {
    quarters[at] == (old quarters)[at] or touches(span, first + at)
  }

  var minutes_given = 0, energy_given = 0
  while minutes_given < span.minutes {
    invariant quarters.sum(it => it.energy) == (old quarters).sum(it => it.energy) + energy_given
    invariant if minutes_given >= span.minutes { energy_given == span.energy }

    quarter = (span.start + minutes_given).floor_div(quarter_hour)
    minutes_due = min((quarter + 1) * quarter_hour - span.start, span.minutes)
    energy_due = (span.energy * minutes_due).floor_div(span.minutes)
    so_far = quarters[quarter - first]
    quarters[quarter - first] = Measured {
      energy: so_far.energy + energy_due - energy_given,
      minutes: so_far.minutes + minutes_due - minutes_given,
      is_spread: so_far.is_spread
        or (span.energy != 0 and minutes_due - minutes_given < span.minutes),
    }

    (minutes_given, energy_given) = (minutes_due, energy_due)
  }
}
