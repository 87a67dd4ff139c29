// What a place's clocks show at each instant, and how long that makes its days.
//
// Time is counted in whole minutes from the start of 1970. An *instant* counts them in UTC, and a
// *stamp* counts them as a clock's face shows them. Days and quarter hours are numbered from there
// too.
import tzdata

pub const quarter_hour = 15
pub const hour = 60
pub const day_minutes = 24 * hour
pub const usual_quarters = 96

const widest_offset = 15 * hour

// Every zone has been a whole number of quarter hours from UTC since before 2000.
pub type Offset = Int where -widest_offset <= it <= widest_offset and it % quarter_hour == 0

// From the instant `at`, the clocks are `offset` minutes ahead of UTC.
pub data Change { at: Int, offset: Offset }

pub type WallClock { first: Offset, pub readonly changes: List<Change>, offsets: List<Offset> }
  claim @offsets.has(@first) and every change in @changes { @offsets.has(change.offset) }
  claim every at in 1..@changes.size { @changes[at - 1].at <= @changes[at].at }

pub fn WallClock.new(first: Offset, take changes: List<Change>) -> WallClock {
  require every at in 1..changes.size { changes[at - 1].at <= changes[at].at }

  var offsets: List<Offset> = [first]
  for change in changes {
    if not offsets.has(change.offset) { offsets.push(change.offset) }
  }

  WallClock { first, changes, offsets }
}

pub fn WallClock.fixed(offset: Offset) -> WallClock { WallClock(offset, []) }

// Returns the clock of a time zone such as "Europe/Berlin", for the years 2000 to 2099.
pub fn WallClock.named(name: Str) -> WallClock? {
  zone = try tzdata.load(name)
  var moment = Moment.from_seconds(946_000_000), changes = List<Change>()
  first = try Offset.of(zone.offset_at(moment).seconds / 60)
  while zone.next_change(moment) is some(next) and next.seconds() < 4_103_000_000 {
    offset = try Offset.of(zone.offset_at(next).seconds / 60)
    changes.push(Change { at: next.seconds() / 60, offset })
    moment = next
  }

  WallClock(first, changes)
}

pub fn WallClock.offset_at(self, instant: Int) -> Offset {
  claim @offsets.has(result)

  // Each change holds until the next.
  claim every at, change in @changes {
    if change.at <= instant and (at + 1 == @changes.size or instant < @changes[at + 1].at) {
      result == change.offset
    }
  }

  passed = @changes.partition_point(change => change.at <= instant)
  if passed == 0 { @first } else { @changes[passed - 1].offset }
}

// What the clock shows, for claims, whose numbers have no limit.
pub spec fn WallClock.shows(self, instant: Int) -> Int {
  instant + @offset_at(instant.clamp(Int.min_value(), Int.max_value()))
}

pub fn WallClock.stamp_at(self, instant: Int) -> Int { instant + @offset_at(instant) }

// Returns each instant at which the clock shows `stamp`, earliest first. There are two in the hour
// that's repeated when the clocks go back, and none in the hour that's skipped when they go
// forward.
pub fn WallClock.instants_of(self, stamp: Int) -> List<Int> {
  claim every at in 1..result.size { result[at - 1] <= result[at] }
  claim every instant in result { @shows(instant) == stamp }
  claim every instant: Int {
    if @shows(instant) == stamp { result.has(instant) }
  }

  var instants = List<Int>()
  for at, offset in @offsets {
    invariant every tried in @offsets[..at] {
      if @offset_at(stamp - tried) == tried { instants.has(stamp - tried) }
    }

    if @offset_at(stamp - offset) == offset { instants.push(stamp - offset) }
  }

  instants.sort()
  instants
}

// The offset without daylight saving, which is the least one in the year from `instant`.
pub fn WallClock.winter_offset(self, instant: Int) -> Offset {
  var least = @offset_at(instant)
  for season in 1..4 {
    least = min(least, @offset_at(instant + season * 91 * day_minutes))
  }

  least
}

// The day that the clock shows at an instant.
pub fn WallClock.day_at(self, instant: Int) -> Int { @stamp_at(instant).floor_div(day_minutes) }

// The first quarter hour in which the clock has reached `day`. That isn't always at midnight, since
// some places skip midnight.
pub fn WallClock.first_quarter(self, day: Int) -> Int {
  claim @begins_day(day, result)

  var quarter = day * usual_quarters - widest_offset / quarter_hour
  while @stamp_at(quarter * quarter_hour) < day * day_minutes { quarter += 1 }
  quarter
}

pub spec fn WallClock.begins_day(self, day: Int, quarter: Int) -> Bool {
  @has_reached(day, quarter) and not @has_reached(day, quarter - 1) and every earlier: Int {
    if earlier < quarter { not @has_reached(day, earlier) }
  }
}

spec fn WallClock.has_reached(self, day: Int, quarter: Int) -> Bool {
  @shows(quarter * quarter_hour) >= day * day_minutes
}

pub fn WallClock.quarters_in(self, day: Int) -> Int {
  @first_quarter(day + 1) - @first_quarter(day)
}

// A day on which the clocks go forward an hour has 92 quarter hours, one on which they go back has
// 100, and one on which they stay as they are has 96. `change` is the quarter hour at which the
// offset goes from `before` to `after`, and no other change is near.
pub proof fn day_lengths(clock: WallClock, day: Int, change: Int, before: Offset, after: Offset) {
  require 0 <= day <= 100_000
  require every quarter in (day - 1) * usual_quarters..(day + 2) * usual_quarters {
    clock.offset_at(quarter * quarter_hour) == if quarter < change { before } else { after }
  }

  require day * day_minutes <= change * quarter_hour + before <= (day + 1) * day_minutes
  require day * day_minutes <= change * quarter_hour + after <= (day + 1) * day_minutes
  claim if after == before + hour { clock.quarters_in(day) == 92 }
  claim if after == before - hour { clock.quarters_in(day) == 100 }
  claim if after == before { clock.quarters_in(day) == 96 }

  spec start = day * usual_quarters - before / quarter_hour
  spec end = (day + 1) * usual_quarters - after / quarter_hour
  prove clock.has_reached(day, start)
  prove clock.has_reached(day + 1, end)

  // The day begins at midnight by the old offset, and ends at midnight by the new one.
  prove clock.first_quarter(day) == start and clock.first_quarter(day + 1) == end
}

// The days on either side of a change have 96, like any other.
pub proof fn days_beside_a_change(
  clock: WallClock,
  day: Int,
  change: Int,
  before: Offset,
  after: Offset,
) {
  require 0 <= day <= 100_000
  require every quarter in (day - 1) * usual_quarters..(day + 2) * usual_quarters {
    clock.offset_at(quarter * quarter_hour) == if quarter < change { before } else { after }
  }

  spec is_over = change * quarter_hour + max(before, after) <= day * day_minutes
  spec is_ahead = change * quarter_hour + min(before, after) >= (day + 1) * day_minutes

  require is_over or is_ahead

  claim clock.quarters_in(day) == 96

  spec start = day * usual_quarters - (if is_over { after } else { before }) / quarter_hour
  prove clock.has_reached(day, start)
  prove clock.has_reached(day + 1, start + usual_quarters)
  prove clock.first_quarter(day) == start and clock.first_quarter(day + 1) == start + usual_quarters
}
