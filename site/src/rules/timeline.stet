// The quarter hours that all of the roofs share, in whole local days.
import time
import ./wall_clock { WallClock, day_minutes, quarter_hour }

// `from` and `to` are positions on the timeline.
pub data Day { key number: Int, from: Int, to: Int }

pub fn Day.size(self) -> Int { @to - @from }
pub fn Day.date(self) -> time.Date { time.Date.from_day_number(@number) }

// `first` is the number of the quarter hour at position 0.
pub type Timeline {
  pub readonly zone: WallClock,
  pub readonly first: Int,
  pub readonly size: Int,
  pub readonly days: List<Day>,
}
  // The days follow each other with nothing between, and each is as long as the zone's clock makes
  // it.
  claim @days.size > 0 and @days[0].from == 0 and @days[@days.size - 1].to == @size
  claim every at in 1..@days.size { @days[at].from == @days[at - 1].to }
  claim every day in @days { day.to - day.from == @zone.quarters_in(day.number) }

  // No date is skipped or repeated, and each day begins when the zone's clock reaches its date.
  claim every at, day in @days { day.number == @days[0].number + at }
  claim every day in @days {
    @zone.begins_day(day.number, @first + day.from)
      and @zone.begins_day(day.number + 1, @first + day.to)
  }

// Returns the days that it takes to hold every minute from the instant `from` up to `to`.
pub fn Timeline.covering(take zone: WallClock, from: Int, to: Int) -> Timeline {
  claim result.zone == zone
  claim result.first * quarter_hour <= from and to <= (result.first + result.size) * quarter_hour

  var number = zone.day_at(from)
  while zone.first_quarter(number) * quarter_hour > from { number -= 1 }
  first = zone.first_quarter(number)
  var days = List<Day>(), size = 0
  while days.is_empty() or (first + size) * quarter_hour < to {
    invariant if days.is_empty() {
      size == 0
    } else {
      days[0].from == 0 and days[days.size - 1].to == size
    }

    invariant every at, day in days { day.number == number - days.size + at }

    end = size + zone.quarters_in(number)
    days.push(Day { number, from: size, to: end })
    (number, size) = (number + 1, end)
  }

  Timeline { zone, first, size, days }
}

pub fn Timeline.instant_at(self, position: Int) -> Int { (@first + position) * quarter_hour }

// The position in `days` of the day that has this position on the timeline.
pub fn Timeline.day_index(self, position: Int) -> Int {
  @days.partition_point(day => day.to <= position)
}

// A day begins at 00:00 on its own date, unless the clocks change just then.
pub proof fn begins_at_midnight(timeline: Timeline, day: Day) {
  require timeline.days.has(day)

  spec start = (timeline.first + day.from) * quarter_hour

  require timeline.zone.shows(start) - timeline.zone.shows(start - quarter_hour) == quarter_hour

  claim timeline.zone.shows(start) == day.number * day_minutes
}
