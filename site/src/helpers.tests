import time
import ./reading/sheet { Sheet }
import ./rules/convention { Convention, Unit }
import ./rules/corrections { Corrections }
import ./rules/first_stage
import ./rules/roof_size { RoofSize }
import ./rules/shift { Shifted }
import ./rules/wall_clock { WallClock, day_minutes }
import ./wording

pub fn berlin() -> WallClock { WallClock.named("Europe/Berlin") else panic("that's a zone") }

// The start of a date such as "2026-10-25", as a stamp or an instant.
pub fn midnight(date: Str) -> Int {
  (time.Date.read(date) else panic("that's a date")).day_number() * day_minutes
}

// A stamp as an export writes it, with no offset.
pub fn plain_stamp(stamp: Int) -> Text { wording.universal(stamp).replace("Z", "") }

// An export for one date, from readings such as "02:00=5 02:15=7".
pub fn export_of(date: Str, readings: Str) -> Text {
  readings.words().list().map(word => "{date} {word.replace("=", ",")}").join("\n")
}

// Lines 15 minutes apart from noon, from values such as "5|-|7". A dash is a missing line.
pub fn from_noon(values: Str, date: Str = "2026-07-01", separator: Str = ",") -> Text {
  var text = ""
  for at, value in values.split('|').list() {
    if value != "-" {
      text.add("{date} {12 + at / 4}:{(at % 4 * 15).zero_pad(2)}{separator}{value}\n")
    }
  }

  text
}

// Power or energy, which has a figure for each interval.
pub type IntervalUnit = Unit where not it.is_total

// What a meter would have shown beside an export with headings, end stamps and whole watt-hours.
pub fn as_running_total(text: Str) -> Text {
  var lines = [Text(text.lines()[0])].list(), total = 5_000_000
  for line in text.lines()[1..] {
    (stamp, energy) = line.cut(',')
    total += energy?.to_int() else panic("that's a whole number")
    lines.push("{stamp},{total}")
  }

  lines.join("\n")
}

// Readings of one value such as "12:00=5 12:15=5", some minutes apart from a minute of the day.
pub fn evenly(from: Int, minutes: Int, count: Int, value: Int) -> Text {
  List.filled_by(count, at => "{wording.time(from + at * minutes)}={value}").join(" ")
}

// The first stage by itself. It fails with the Clash that would hold the roof back.
pub fn staged(
  sheet: Sheet,
  convention: Convention,
  zone: WallClock,
  size: RoofSize? = none,
  corrects: Bool = false,
) -> (Corrections?, Shifted) {
  (found, standing) = first_stage.run(sheet, convention, zone, size, corrects)
  match standing {
    :shifted(shifted) => (found, shifted)
    :held_back(clash) => fail clash
  }
}

pub fn shifted_by(sheet: Sheet, convention: Convention, zone: WallClock) -> Shifted {
  staged(sheet, convention, zone).1
}

// Three quarter hours from noon in local time, of 100, 200 and 300.
pub fn noon(heading: Str) -> Text {
  "Start (local),{heading}\n" + export_of("2026-07-01", "12:00=100 12:15=200 12:30=300")
}

pub fn with_watts(values: Str) -> Text { "Start (local),Power (W)\n" + from_noon(values) }

pub fn with_energies(values: Str) -> Text { "Time,Energy (Wh)\n" + from_noon(values) }

// How far apart a logger's readings are.
pub table Interval | minutes: Int {
  five             | 5
  quarter          | 15
  half             | 30
  hourly           | 60
}
