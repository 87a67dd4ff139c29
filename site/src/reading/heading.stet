// What a column's heading says about its numbers or its stamps.
import ../rules/convention { Unit }

// Whether a heading has one of these as a whole word, as "ac_power_w" has "w".
pub fn mentions(heading: Str, words: [Str]) -> Bool {
  words_of(heading).any(word => words.has(word))
}

fn words_of(heading: Str) -> List<Text> {
  var spaced = ""
  for byte in heading.lower_ascii().bytes {
    spaced.push(if byte is 'a'..='z' { byte } else { ' ' })
  }

  spaced.words().list().map(word => Text(word))
}

// It's none if the heading has two, as "Barn 10 kW (Wh)" does.
pub fn stated_unit(heading: Str) -> Unit? {
  units = units_in(heading)
  if units.all(unit => unit == units[0]) { units.first() } else { none }
}

// The same for a running total, which can't be in W or kW.
pub fn stated_total(heading: Str) -> Unit? {
  units = units_in(heading)
  match (units.has(:watt_hours), units.has(:kilowatt_hours)) {
    (true, false) => :total_watt_hours
    (false, true) => :total_kilowatt_hours
    else => none
  }
}

fn units_in(heading: Str) -> List<Unit> {
  words = words_of(heading)
  var units = List<Unit>()
  for at, word in words {
    has_hours = (words.get(at + 1) else "") is "h" | "hr" | "hrs" | "hour" | "hours"
    match word {
      "w" | "watt" | "watts" => units.push(if has_hours { :watt_hours } else { :watts })
      "kw" | "kilowatt" | "kilowatts" =>
        units.push(if has_hours { :kilowatt_hours } else { :kilowatts })
      "wh" | "whr" => units.push(:watt_hours)
      "kwh" | "kwhr" => units.push(:kilowatt_hours)
      else => {}
    }
  }

  units
}

// Whether it gives a unit that none of the page's four can stand for.
pub fn has_other_unit(heading: Str) -> Bool {
  tight = heading.lower_ascii().replace(" ", "")
  if ["w/m2", "w/m²", "wh/m2", "wh/m²", "/kwp"].any(sign => tight.contains(sign)) { return true }

  // Beside one of the four, only the end counts, since a roof's name can look like anything.
  words = words_of(heading)
  from = if stated_unit(heading) is none { 0 } else { words.size - 1 }
  words[from..].any(word => word is "mw" | "mwh" | "kj" | "mj")
    or ["%", "%)", "%]"].any(sign => tight.ends_with(sign))
}

// How likely a column is to be the roof's output, beside the others in its export.
pub fn promise(heading: Str) -> Int {
  if is_temperature(heading) and units_in(heading).is_empty() { return -200 }
  has_unit = stated_unit(heading) is not none
  if has_other_unit(heading) or (not has_unit and is_other_quantity(heading)) { return -100 }
  lower = heading.lower_ascii()
  signs = ["produc", "generat", "solar", "pv", "power", "energy", "yield", "wh", "kw", "(w)", "[w]"]
  warnings = ["total", "lifetime", "today", "consum", "import", "export", "grid", "batter"]
  doubts = warnings.count(word => lower.contains(word))
    + (if mentions(heading, ["dc", "load"]) { 1 } else { 0 })
  (if signs.any(word => lower.contains(word)) { 1 } else { 0 })
    + (if has_unit { 1 } else { 0 })
    - 3 * doubts
}

fn is_temperature(heading: Str) -> Bool {
  tight = heading.lower_ascii().replace(" ", "")
  ["°c", "°f", "(c)", "(f)", "[c]", "[f]"].any(sign => tight.contains(sign))
    or mentions(heading, ["temp", "temperature"])
}

fn is_other_quantity(heading: Str) -> Bool {
  ["(v)", "[v]", "(a)", "[a]"].any(sign => heading.lower_ascii().contains(sign))
    or mentions(heading, ["voltage", "irradiance", "frequency", "factor", "reactive"])
}

// An `offset` other than zero may be for all year or just for winter, so it names no one clock.
pub type StatedClock = local | universal | offset

// It's none if the heading has both "local" and "UTC", with no offset to explain that.
pub fn stated_clock(heading: Str) -> StatedClock? {
  says_local = mentions(heading, ["local", "ortszeit"])
  if offset_digits(heading) is some(digits) {
    if says_local { return :local }
    return if digits.any(it => it is '1'..='9') { :offset } else { :universal }
  }

  match (says_local, mentions(heading, ["utc", "gmt"])) {
    (true, false) => :local
    (false, true) => :universal
    else => none
  }
}

const offset_characters = ascii_set("0123456789:.")

// The 1 of "UTC+1" or the 05:00 of "(-05:00)", but not the 15 of "UTC - 15 min".
fn offset_digits(heading: Str) -> List<u8>? {
  tight = heading.lower_ascii().replace(" ", "").replace("−", "-").replace("–", "-").bytes.list()
  for at, byte in tight {
    if byte is not '+' | '-' { continue }
    (before, end) = (tight[..at], tight.skip(at + 1, offset_characters))
    digits = tight[at + 1..end]
    is_bare = digits.has(':') and (before.ends_with("(") or before.ends_with("["))
    if (is_bare or before.ends_with("utc") or before.ends_with("gmt"))
        and not digits.is_empty()
        and not ["min", "-min"].any(unit => tight[end..].starts_with(unit)) {
      return digits.list()
    }
  }

  none
}
