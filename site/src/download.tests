// Compares the download, cell by cell, with a plain model that knows each minute's true energy.
import tzdata
import zone { Zone }
import ./chain { download_of, roofs_of }
import ./helpers { IntervalUnit, midnight }
import ./roof { Choices }
import ./rules/convention { Edge, Timebase }
import ./rules/wall_clock { WallClock }

table Place | zone_name: Str       | date: Str    | winter_offset: Int | quarters: Int {
  berlin    | "Europe/Berlin"      | "2025-10-26" | 60                 | 100
  new_york  | "America/New_York"   | "2025-03-09" | -300               | 92
  adelaide  | "Australia/Adelaide" | "2025-04-06" | 570                | 100
  chatham   | "Pacific/Chatham"    | "2025-09-28" | 765                | 92
  santiago  | "America/Santiago"   | "2025-04-05" | -240               | 100
  havana    | "America/Havana"     | "2025-03-09" | -300               | 92
  kolkata   | "Asia/Kolkata"       | "2025-10-26" | 330                | 96
}

table Interval | minutes: Int {
  five         | 5
  ten          | 10
  quarter      | 15
  half         | 30
  hourly       | 60
}

type Minutes = Int where 0 <= it <= 180
type Limit = Int where 0 <= it <= 8

// It runs for 36 hours from about 18:00 on the eve of the place's date, and is off for a while on
// that day.
data Logger {
  place: Place,
  unit: IntervalUnit,
  timebase: Timebase,
  edge: Edge,
  interval: Interval,
  late: Minutes,
  off_from: Minutes,
  off_for: Minutes,
}

fn Logger.start(self) -> Int { midnight(@place.date) - @place.winter_offset - 360 + @late }
fn Logger.zone(self) -> Zone { tzdata.load(@place.zone_name) else panic("that's a zone") }

fn Logger.is_off(self, reading: Int) -> Bool {
  0 <= reading * @interval.minutes - 900 - @off_from < @off_for
}

// Always a multiple of 120, so that this roof and one of half its size make whole watt-hours a
// minute.
fn watts(reading: Int) -> Int { 120 * (1 + reading * 7 % 11) }

fn moment(minute: Int) -> Moment { Moment.from_seconds(minute * 60) }

// The neighbor is half the size, and is never off.
fn Logger.text(self, is_neighbor: Bool) -> Text {
  (step, local) = (@interval.minutes, @zone())
  var text = ""
  for reading in 0..36 * 60 / step {
    if @is_off(reading) and not is_neighbor { continue }
    instant = @start() + reading * step + (if @edge == :end { step } else { 0 })
    time = match @timebase {
      :local => local.format("%F %H:%M", moment(instant))
      :universal => zone.format("%F %H:%M", moment(instant))
      :winter => zone.format("%F %H:%M", moment(instant + @place.winter_offset))
    }

    power = F64(watts(reading)) / (if is_neighbor { 2.0 } else { 1.0 })
    figure = match @unit {
      :watts => power
      :kilowatts => power / 1000.0
      :watt_hours => power * F64(step) / 60.0
      :kilowatt_hours => power * F64(step) / 60_000.0
      else => panic("this logger keeps no total")
    }

    text.add("{time},{figure.to_fixed(4)}\n")
  }

  text
}

fn Logger.download(self, limit: Int) -> List<List<Text>> {
  clock = WallClock.named(@place.zone_name) else panic("that's a zone")
  choices = Choices { unit: @unit, timebase: @timebase, edge: @edge }
  download_of(roofs_of([@text(false), @text(true)], clock, choices: choices), clock, limit)
}

// In milliwatt-hours, what the sun gave the roof in a quarter hour and what its logger saw of that.
data Truth { given: Int = 0, seen: Int = 0, minutes_seen: Int = 0 }

fn Logger.truth(self, start: Int) -> Truth {
  var truth = Truth {}
  for minute in start - @start()..start + 15 - @start() {
    if minute < 0 or minute >= 36 * 60 { continue }
    reading = minute / @interval.minutes
    truth.given += watts(reading) * 1000 / 60
    if @is_off(reading) { continue }
    truth.seen += watts(reading) * 1000 / 60
    truth.minutes_seen += 1
  }

  truth
}

fn estimate(truths: [Truth], at: Int, limit: Int) -> Int? {
  back = try truths[..at].reversed().find_where(it => it.minutes_seen == 15)
  ahead = try truths[at..].find_where(it => it.minutes_seen == 15)
  if ahead == 0 or back + ahead > limit { return none }
  truths[at].given * (15 - truths[at].minutes_seen) / 15
}

fn amount(cell: Str) -> Int? { cell.replace(".", "").to_int() }

fn compare(logger: Logger, limit: Int) {
  (rows, local) = (logger.download(limit), logger.zone())
  quarters = rows.filter(row => row[0] == "quarter hour")
  first = local.start_of_day(local.to_local(moment(logger.start())).date).seconds() / 60
  truths = List.filled_by(quarters.size, at => logger.truth(first + at * 15))
  for at, row in quarters {
    (start, truth, estimated) = (moment(first + at * 15), truths[at], estimate(truths, at, limit))
    expect row[1..5].join(" ")
      == "{local.format("%F %H:%M UTC%:z", start)} {zone.format("%FT%H:%MZ", start)}"
    is_empty = truth.minutes_seen == 0 and estimated is none
    expect amount(row[6]) == if is_empty { none } else { some(truth.seen + (estimated else 0)) }
    expect amount(row[7]) == estimated and amount(row[13]) == estimated
    expect (row[8] == "estimated from B") == (estimated is not none)
    expect row[14].contains("estimated") == (estimated is not none)
    expect (row[8] == "empty") == is_empty
    expect (row[8] is "measured" | "spread") == (truth.minutes_seen == 15)
    expect (amount(row[9]) else 0) == truth.given / 2 and row[10] == ""
    expect (amount(row[12]) else 0) == (amount(row[6]) else 0) + truth.given / 2
  }

  totals = rows.filter(row => row[0] == "day total")
  expect totals.map(row => row[5]) == ["96", "{logger.place.quarters}", "96"]
  for total in totals {
    day = quarters.filter(row => row[1] == total[1])
    expect total[5] == "{day.size}"
    for column in [6, 7, 9, 10, 12, 13] {
      expect (amount(total[column]) else 0) == day.sum(row => amount(row[column]) else 0)
    }

    estimates = day.count(row => row[7] != "")
    expect total[8].starts_with("{estimates} estimated") == (estimates > 0)
  }
}

test "the download has what the roof made, by any convention and in any zone" (
  logger: Logger,
  limit: Limit,
) {
  set_time_limit(120s)
  compare(logger, limit)
}

test "an outage is filled at the limit, and left empty under it" {
  set_time_limit(120s)
  logger = Logger {
    place: each(Place.all),
    unit: :watts,
    timebase: :local,
    edge: :end,
    interval: :five,
    late: 0,
    off_from: 10,
    off_for: 25,
  }

  for limit in [2, 3] {
    compare(logger, limit)
    expect logger.download(limit).count(row => row[8] == "estimated from B")
      == if limit == 3 { 3 } else { 0 }
  }
}
