// Reads a date and time in the forms that inverters and their portals write.
import time
import ../rules/wall_clock { Offset, day_minutes, hour }

// Which comes first in a date such as 03/04/2026. One that begins with its year needs neither.
pub type DateOrder = day_first | month_first

// `minute` is the time as it's written, to the nearest minute. `offset` is there if the text gave
// one.
pub data Stamp { minute: Int, offset: Offset? = none }

const half_day = 12 * 3600
const time_characters = ascii_set("0123456789:.")
const date_marks = ascii_set("-./")
const date_ends = ascii_set(" T")

// The years 2000 to 2099, which are the ones that a WallClock knows.
const first_known_day = 10_957
const last_known_day = 47_481

pub fn Stamp.parse(text: Str, order: DateOrder) -> Stamp? {
  stamp = try (unix_time(text) else date_and_time(text, order))
  if first_known_day <= stamp.minute / day_minutes <= last_known_day { stamp } else { none }
}

fn unix_time(text: Str) -> Stamp? {
  if text.size != 10 and text.size != 13 { return none }
  seconds = try text.first_bytes(10).parse_digits(10)
  _ = try text.parse_digits(10)
  Stamp { minute: nearest_minute(Int(seconds)), offset: 0 }
}

fn date_and_time(text: Str, order: DateOrder) -> Stamp? {
  date_size = try text.bytes.find_in(date_ends)
  day = try day_number(text[..date_size].strip_suffix(",") else text[..date_size], order)
  rest = text[date_size + 1..].trim()
  time_size = rest.bytes.skip(0, time_characters)
  seconds = try second_of_day(rest[..time_size])
  suffix = rest[time_size..].trim()
  midnight = day * day_minutes
  match suffix {
    "" => Stamp { minute: midnight + nearest_minute(seconds) }
    "AM" | "am" | "PM" | "pm" if seconds >= half_day + 3600 => none
    "AM" | "am" => Stamp { minute: midnight + nearest_minute(seconds % half_day) }
    "PM" | "pm" => Stamp { minute: midnight + nearest_minute(seconds % half_day + half_day) }
    "Z" | "UTC" | "GMT" => Stamp { minute: midnight + nearest_minute(seconds), offset: 0 }
    else => Stamp { minute: midnight + nearest_minute(seconds), offset: try written_offset(suffix) }
  }
}

fn nearest_minute(seconds: Int) -> Int { (seconds + 30) / 60 }

fn day_number(text: Str, order: DateOrder) -> Int? {
  [first, second, third] =
    try numbers(text, text[try text.bytes.find_in(date_marks)]) else return none
  (year, month, day) = match order {
    _ if first > 31 => (first, second, third)
    :day_first => (third, second, first)
    :month_first => (third, first, second)
  }

  date = try time.Date.of(if year < 100 { 2000 + year } else { year }, month, day)
  date.day_number()
}

// 24:00 is the end of the day, which is how some exports stamp its last interval.
fn second_of_day(text: Str) -> Int? {
  (whole, _) = text.cut('.')
  parts = try numbers(whole, ':')
  if parts.size != 2 and parts.size != 3 { return none }
  seconds = parts.get(2) else 0
  if parts[1] > 59 or seconds > 59 { return none }
  total = parts[0] * 3600 + parts[1] * 60 + seconds
  if total <= 2 * half_day { total } else { none }
}

// Reads +02:00, +0200 or +02.
fn written_offset(text: Str) -> Offset? {
  sign = if text.starts_with("+") { 1 } else if text.starts_with("-") { -1 } else { return none }
  figures = text[1..].replace(":", "")
  if figures.size != 2 and figures.size != 4 { return none }
  number = Int(try figures.pad_end(4, '0').parse_digits(10))
  Offset.of(sign * (number / 100 * hour + number % 100))
}

fn numbers(text: Str, mark: Ascii) -> List<Int>? {
  var found = List<Int>()
  for part in text.split(mark) {
    if part.size > 4 { return none }
    found.push(Int(try part.parse_digits(10)))
  }

  found
}
