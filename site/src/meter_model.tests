// Compares a running total's download with a plain model that goes minute by minute.
import zone
import ./chain { download_of, roofs_from }
import ./helpers { berlin, midnight }
import ./roof { Choices }

type Digit = Int where 0 <= it <= 9
type Limit = Int where 0 <= it <= 12

// From one reading to the next, the meter rises by ten times `rate` watt-hours a minute.
data Leg { skipped: Digit, is_skipping: Bool, rate: Digit }

// It's first read in the two hours before a midnight or a clock change. Between the legs that are
// drawn come enough plain ones to settle its interval.
data Meter {
  night: Digit,
  early: u8,
  interval: Digit,
  before: List<Leg>,
  after: List<Leg>,
  plain_rate: Digit,
  is_in_kilowatt_hours: Bool,
  is_newest_first: Bool,
}

// `from` and `to` are instants.
data Rise { from: Int, to: Int, watt_hours: Int, is_missing: Bool }

fn Meter.rises(self) -> List<Rise> {
  step = [5, 10, 15, 30, 60][@interval % 5]
  legs = @before[..min(@before.size, 6)].list()
    + List.filled(13, Leg { skipped: 0, is_skipping: false, rate: @plain_rate })
    + @after[..min(@after.size, 6)].list()
  var now =
    midnight(["2026-07-01", "2026-03-29", "2026-10-25"][@night % 3]) - 121 - Int(@early % 120)
  var rises = List<Rise>()
  for leg in legs {
    minutes = step * (if leg.is_skipping { 1 + leg.skipped } else { 1 })
    rises.push(Rise {
      from: now,
      to: now + minutes,
      watt_hours: 10 * leg.rate * minutes,
      is_missing: minutes > step,
    })

    now += minutes
  }

  rises
}

fn universal(instant: Int) -> Text { zone.format("%FT%H:%MZ", Moment.from_seconds(instant * 60)) }

fn Meter.text(self) -> Text {
  var total = 123_456_789, readings = [(@rises()[0].from, total)].list()
  for rise in @rises() {
    total += rise.watt_hours
    readings.push((rise.to, total))
  }

  if @is_newest_first { readings.reverse() }
  scale = if @is_in_kilowatt_hours { 1000.0 } else { 1.0 }
  readings
    .map(((instant, shown)) => "{universal(instant)};{(F64(shown) / scale).to_fixed(4)}")
    .join("\n")
}

// The neighbor's watt-hours in the quarter hour that begins at an instant.
fn sun(pattern: [Digit], instant: Int) -> Int {
  if pattern.is_empty() { 0 } else { pattern[instant / 15 % pattern.size] }
}

fn download(meter: Meter, pattern: [Digit], limit: Int) -> List<List<Text>> {
  rises = meter.rises()
  (first, last) = (rises[0].from / 15, (rises[rises.size - 1].to - 1) / 15)
  neighbor = List.filled_by(
    last - first + 1,
    at => "{universal((first + at) * 15)};{sun(pattern, (first + at) * 15)}",
  )
  own = Choices {
    unit: if meter.is_in_kilowatt_hours { :total_kilowatt_hours } else { :total_watt_hours },
  }

  theirs = Choices { unit: :watt_hours, edge: :start }
  roofs = roofs_from([(meter.text(), own), (neighbor.join("\n"), theirs)], berlin())
  download_of(roofs, berlin(), limit)
}

// In watt-hours. `unplaced` is what had its last missing minute here.
data Quarter {
  measured: F64 = 0.0,
  minutes: Int = 0,
  share: F64 = 0.0,
  status: Text = "",
  unplaced: Int = 0,
}

// The shares for each quarter hour from the instant `start`, or none if a rise has nowhere to go.
fn shared(rises: [Rise], start: Int, count: Int, height: fn(Int) -> Int) -> List<F64>? {
  var shares = List.filled(count, 0.0)
  for rise in rises {
    whole = List.filled_by(rise.to - rise.from, at => height(rise.from + at)).sum()
    if whole == 0 { return none }
    for minute in rise.from..rise.to {
      shares[(minute - start) / 15] += F64(rise.watt_hours * height(minute)) / F64(whole)
    }
  }

  shares
}

fn model(rises: [Rise], pattern: [Digit], limit: Int, start: Int, count: Int) -> List<Quarter> {
  var quarters = List.filled(count, Quarter {})
  for rise in rises.filter(it => not it.is_missing) {
    for minute in rise.from..rise.to {
      quarters[(minute - start) / 15].measured += F64(rise.watt_hours / (rise.to - rise.from))
      quarters[(minute - start) / 15].minutes += 1
    }
  }

  var best = 0.0
  for quarter in quarters { best = max(best, quarter.measured) }
  whole = List.filled_by(count, at => at).filter(at => quarters[at].minutes == 15)
  var left = rises.filter(it => it.is_missing)
  for next in 1..whole.size {
    (from, to) = (whole[next - 1] + 1, whole[next])
    if to - from > limit { continue }
    inside = left.filter(it => start + from * 15 <= it.from < start + to * 15)
    left.retain(it => not inside.has(it))

    // A neighbor isn't picked if it made too little outside the gap to compare the two by.
    in_gap = List.filled_by(to - from, at => sun(pattern, start + (from + at) * 15)).sum()
    is_picked = 4 * whole.sum(at => sun(pattern, start + at * 15)) >= in_gap
    var shares = shared(inside, start, count, _ => 1) else panic("each has a minute")
    var status = "estimated evenly"
    if is_picked
        and shared(inside, start, count, minute => sun(pattern, minute)) is some(shaped)
        and List
          .filled_by(count, at => quarters[at].measured + shaped[at])
          .all(it => it < best + 1e-6) {
      (shares, status) = (shaped, "estimated from B")
    }

    for at in from..to {
      (quarters[at].share, quarters[at].status) = (shares[at], status)
    }
  }

  for rise in left {
    quarters[(rise.to - 1 - start) / 15].unplaced += rise.watt_hours
  }

  quarters
}

// In milliwatt-hours.
fn amount(cell: Str) -> Int { cell.replace(".", "").to_int() else 0 }

test "a running total's download agrees with the model, and adds up to its whole rise" (
  meter: Meter,
  pattern: List<Digit>,
  limit: Limit,
) {
  set_time_limit(120s)
  (rows, rises) = (download(meter, pattern, limit), meter.rises())
  quarters = rows.filter(row => row[0] == "quarter hour")
  start = berlin().first_quarter(midnight(quarters[0][1]) / 1440) * 15
  expected = model(rises, pattern, limit, start, quarters.size)
  for at, row in quarters {
    quarter = expected[at]
    expect row[4] == universal(start + at * 15) and amount(row[6]) >= 0
    expect amount(row[6]) - amount(row[7]) == (quarter.measured * 1000.0).to_int()

    // Each rise's share is rounded to a milliwatt-hour.
    touching = rises.count(
      it => it.is_missing and it.from < start + (at + 1) * 15 and start + at * 15 < it.to
    )
    expect (F64(amount(row[7])) - quarter.share * 1000.0).abs() <= F64(touching)
    expect row[8].replace("spread", "measured") == match quarter.minutes {
      _ if quarter.status != "" => quarter.status
      0 => "empty"
      15 => "measured"
      else => "partial"
    }
  }

  for at, total in rows {
    if total[0] != "day total" { continue }
    day = List.filled_by(quarters.size, it => it).filter(it => quarters[it][1] == total[1])
    unplaced = 1000 * day.sum(it => expected[it].unplaced)
    expect (if rows[at - 1][0] == "unplaced" { some(amount(rows[at - 1][6])) } else { none })
      == (if unplaced > 0 { some(unplaced) } else { none })
    for column in [6, 12] {
      expect amount(total[column]) == day.sum(it => amount(quarters[it][column])) + unplaced
      expect amount(total[column + 1]) == day.sum(it => amount(quarters[it][7]))
      expect total[column + 2].ends_with("unplaced") == (unplaced > 0)
    }
  }

  expect rows.filter(row => row[0] == "day total").sum(row => amount(row[6]))
    == 1000 * rises.sum(rise => rise.watt_hours)
}
