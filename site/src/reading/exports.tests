// Writes known readings as portals and spreadsheets do, well or badly. Each export has to be read
// as it was meant, or else refused for a fault that it really has.
import zone
import ../explain
import ../helpers { Interval, midnight, plain_stamp }
import ../rules/wall_clock { day_minutes, hour }
import ../wording
import ./figure { Mark }
import ./layout { Layout }
import ./sheet { Sheet }
import ./stamp { DateOrder }

// A stamp, and a number of thousandths.
type Reading = (Int, Int)

fn readings_in(sheet: Sheet) -> List<Reading> {
  sheet.rows.map(row => (row.stamp, row.figure / 1000))
}

// Quarter hours from noon, the first two of which are under 1.
fn afternoon(amounts: [u32]) -> List<Reading> {
  all = [250, 500].list() + amounts.map(amount => Int(amount) % 9_000_000)
  List.filled_by(min(all.size, 40), at => (midnight("2026-07-01") + 12 * hour + at * 15, all[at]))
}

table Separator | text: Str {
  tab           | "\t"
  semicolon     | ";"
  comma         | ","
  bar           | "|"
}

// What's between a number's thousands.
type Grouping = nothing | other_mark | space | no_break | narrow_no_break | apostrophe | curly

data Style {
  separator: Separator,
  mark: Mark,
  grouping: Grouping,
  is_quoted: Bool,
  ends_in_separator: Bool,
}

fn Style.number(self, amount: Int) -> Text {
  between = match @grouping {
    :nothing => ""
    :other_mark => @mark.grouping
    :space => " "
    :no_break => "\u{a0}"
    :narrow_no_break => "\u{202f}"
    :apostrophe => "'"
    :curly => "’"
  }

  whole = (amount / 1000).with_commas().replace(",", between)
  "{whole}{@mark.decimal}{(amount % 1000).zero_pad(3)}"
}

fn Style.line(self, cells: [Text]) -> Text {
  joined = cells.map(cell => if @is_quoted { "\"{cell}\"" } else { cell }).join(@separator.text)
  "{joined}{if @ends_in_separator { @separator.text } else { "" }}\n"
}

// Whether this cell would fall in two.
fn Style.splits(self, cell: Str) -> Bool { not @is_quoted and cell.contains(@separator.text) }

// What's above the readings.
type Top = headings | title | stamp_heading_alone | nothing

test "a number is read whole, whatever its marks and whatever is between the cells" (
  style: Style,
  amounts: List<u32>,
  has_status: Bool,
  top: Top,
) {
  (truth, width) = (afternoon(amounts), if has_status { 3 } else { 2 })
  headings: List<Text> = ["Time", "Power (W)", "Status"]
  var text: Text = match top {
    :headings => style.line(headings[..width])
    :title => "Plant 7\n"
    :stamp_heading_alone => style.line(headings[..1])
    :nothing => ""
  }

  for (stamp, amount) in truth {
    text.add(style.line([plain_stamp(stamp), style.number(amount), "ok"][..width]))
  }

  sheet = Sheet.parse(text) catch _ {
    expect truth.any(reading => style.splits(style.number(reading.1)))
    return
  }

  expect readings_in(sheet) == truth
}

test "with no headings, two cells are refused just if they could be one number" {
  (above, stamp) = ("1782900000,7\n", "1782900900")
  for cells in [
    "0,75", "-0,75", "1,250", "1,250.5", "1,250,000", "1.250,5", "1 250,5", "0,75 kWh", "0.5,3,25",
  ] {
    expect Sheet.parse("{above}{stamp},{cells}") fails :needs_headings(2)
  }

  for cells in [
    "0.75,230", "75,2.5", "75,-2", "75,ok", "75,", "75,,2", "75, 2", "\"0,75\"", "75,12:30",
    "75,2026-07-01",
  ] {
    expect Sheet.parse("{above}{stamp},{cells}") succeeds
  }

  expect Sheet.parse("0,75,2026-07-01 12:00,ok\n0,80,2026-07-01 12:15,ok") fails :needs_headings(1)
  expect Sheet.parse("2026-07-01 12:00;0;75\n2026-07-01 12:15;0;80") succeeds
}

// What follows a time. An offset is in quarter hours behind UTC.
type Suffix = nothing | offset(u8) | range

test "whatever follows a time, its reading is put at that time" (
  suffix: Suffix,
  interval: Interval,
  from_hour: u8,
  more: u8,
) {
  (step, start) = (interval.minutes, midnight("2026-07-01") + Int(from_hour % 24) * hour)
  stamps = List.filled_by(6 + Int(more), at => start + at * step)
  behind = if suffix is :offset(quarters) { Int(quarters % 49) * 15 } else { 0 }
  lines = stamps.map(stamp => match suffix {
    :nothing => "{plain_stamp(stamp)},1"
    :offset(_) => "{plain_stamp(stamp)}-{wording.time(behind)},1"
    :range => "{plain_stamp(stamp)}-{wording.time(stamp + step)},1"
  })

  sheet = Sheet.parse(lines.join("\n")) catch _ {
    expect suffix == :range
    return
  }

  expect sheet.rows.map(row => row.plain_stamp()) == stamps.map(stamp => stamp + behind)
}

// One of several exports that are pasted together. It has two readings of 1,500 W.
data Part {
  is_universal: Bool,
  in_kilowatts: Bool,
  has_use_first: Bool,
  has_title: Bool,
  has_footer: Bool,
}

fn Part.headings(self) -> List<Text> {
  clock: Text = if @is_universal { "Time (UTC)" } else { "Time" }
  output: Text = if @in_kilowatts { "Produced (kW)" } else { "Produced (W)" }
  if @has_use_first { [clock, "Consumed (W)", output] } else { [clock, output, "Consumed (W)"] }
}

fn Part.text(self, day: Int) -> Text {
  output = if @in_kilowatts { "1.5" } else { "1500" }
  var text = "{if @has_title { "Plant,Ash,Ash\n" } else { "" }}{@headings().join(",")}\n"
  for minute in [720, 735] {
    stamp = plain_stamp(midnight("2026-07-01") + day * day_minutes + minute)
    text.add(if @has_use_first { "{stamp},7,{output}\n" } else { "{stamp},{output},7\n" })
  }

  if @has_footer { text + "Total,sum,sum\n" } else { text }
}

test "exports that are pasted together are read if their headings agree, and otherwise refused" (
  first: Part,
  others: List<Part>,
) {
  parts = [first].list() + others[..min(others.size, 3)]
  text = List.filled_by(parts.size, day => parts[day].text(day)).join("")
  if parts.all(part => part.headings() == first.headings()) {
    expect readings_in(Sheet.parse(text)).map(reading => reading.1)
      == List.filled(2 * parts.size, if first.in_kilowatts { 1500 } else { 1_500_000 })
  } else {
    expect Sheet.parse(text) fails _
  }
}

type Damage = intact | date_alone | zone_name | no_number | ditto_mark | open_quote

test "however its lines are damaged, each of an export's readings is read or listed" (
  style: Style,
  damages: List<Damage>,
  is_cut_short: Bool,
) {
  // Enough stay intact that the readings are usually less than an hour apart, as they have to be.
  all = damages[..min(damages.size, 30)] + List.filled(9, Damage.intact)
  truth = afternoon(List.filled(all.size - 2, u32(0)))
  var text = style.line(["Time", "Wh", "Note"])
  for at, damage in all {
    stamp = plain_stamp(truth[at].0)
    text.add(match damage {
      :intact => style.line([stamp, "5", "ok"])
      :date_alone => style.line([stamp.cut('T').0, "5", "ok"])
      :zone_name => style.line(["{stamp} BST", "5", "ok"])
      :no_number => "{stamp}\n"
      :ditto_mark => "{stamp}{style.separator.text}5{style.separator.text}\"\n"
      :open_quote => "{stamp}{style.separator.text}5{style.separator.text}\"wet\n"
    })
  }

  sheet = Sheet.parse(if is_cut_short { text[..text.size - 4] } else { text[..] })
  expect (sheet.rows.map(row => row.line) + sheet.skipped_lines).sorted()
    == List.filled_by(all.size, at => at + 2)
  expect sheet.heading == "Wh"
  for at, damage in all[..all.size - 1] {
    if damage == :intact { expect readings_in(sheet).has((truth[at].0, 5000)) }
  }
}

test "dates in either order are read rightly, unless the page asks which it is" (
  order: DateOrder,
  month: u8,
  day: u8,
  interval: Interval,
  more_days: u8,
  has_end_stamps: Bool,
) {
  // Days that could be months are the hard ones, and above all the one that's the same as its
  // month.
  date = "2026-{(month % 12 + 1).zero_pad(2)}-{(month % 12 + 1 + day % 2).zero_pad(2)}"
  (step, pattern) =
    (interval.minutes, if order == :day_first { "%d/%m/%Y %H:%M" } else { "%m/%d/%Y %H:%M" })
  start = midnight(date) + (if has_end_stamps { step } else { 0 })
  stamps = List.filled_by((1 + Int(more_days % 3)) * day_minutes / step, at => start + at * step)
  lines = stamps.map(stamp => "{zone.format(pattern, Moment.from_seconds(stamp * 60))},1")
  layout = Layout.find(lines.join("\n")) else panic("it has stamps")
  expect sheet.flaw_in(layout) is none
  sheet = Sheet.read(layout, order: layout.date_order() else order)
  expect sheet.rows.map(row => row.stamp) == stamps
}

const output_headings: List<Text> = [
  "Pac(W)",
  "AC power (kW)",
  "Energy produced (Wh)",
  "Ertrag [kWh]",
  "ac_power_w",
  "Production",
  "Power",
]

const other_headings: List<Text> = [
  "Vpv1(V)",
  "Ipv1(A)",
  "PV voltage",
  "PV1 current [A]",
  "Solar irradiance (W/m2)",
  "Power factor",
  "PV module temperature",
  "Reactive power (kvar)",
  "Battery power (W)",
  "Load power (W)",
  "DC power (W)",
  "Grid frequency (Hz)",
  "Total yield (kWh)",
  "Consumed (Wh)",
  "Site number",
]

test "the roof's output is picked from among any other columns, wherever it stands" (
  output: u8,
  others: List<u8>,
  place: u8,
) {
  wanted = output_headings[output % output_headings.size]
  var headings = others[..min(others.size, 8)].map(at => other_headings[at % other_headings.size])
  headings.insert(place % (headings.size + 1), wanted)
  cells = ",1".repeat(headings.size)
  text = "Time,{headings.join(",")}\n2026-07-01 12:00{cells}\n2026-07-01 12:15{cells}"
  expect Sheet.parse(text).heading == wanted
}

const temperature_headings: List<Text> = [
  "Temp", "TEMP.", "temp_1", "PV temp", "Temperature", "°C", "Solar module [°F]", "Modul ° C",
  "Inverter (C)", "Power stage (F)", "Panel [C]",
]

// Each has one of the four units, and something that could count against it.
const doubtful_headings: List<Text> = [
  "Total Power (W)",
  "Total DC export to grid today (kWh)",
  "Temp roof (Wh)",
  "Barn (C) kW",
  "Temp roof 10 kW (Wh)",
  "Yield (kWh/kWp)",
]

test "a temperature comes after every column that has a unit, however doubtful" (
  temperatures: List<u8>,
  outputs: List<u8>,
) {
  var headings = temperatures[..min(temperatures.size, 4)].map(
    at => temperature_headings[at % temperature_headings.size]
  )
  wanted = outputs[..min(outputs.size, 3)].map(at => doubtful_headings[at % doubtful_headings.size])
  for at, heading in wanted {
    headings.insert(outputs[at] / 8 % (headings.size + 1), heading)
  }

  layout = Layout.find("Time,{headings.join(",")}\n2026-07-01 12:00{",1".repeat(headings.size)}")
    else return
  offered = sheet.number_columns(layout).map(column => column.heading)
  expect offered[..wanted.size].sorted() == wanted.sorted()
}

const titles: List<Text> = [
  "Plant 7",
  "Plant;7",
  "Exported;01.08.2026 09:30",
  "01.08.2026 09:30;Plant 7",
  "01.08.2026 09:30;",
  "01.07.2026 - 31.07.2026",
  "",
]

test "titles above the headings change nothing" (chosen: List<u8>) {
  plain = "Time;Energy (Wh)\n01.07.2026 12:00;9\n01.07.2026 12:15;8\n01.07.2026 12:30;7"
  above = chosen[..min(chosen.size, 5)].map(at => titles[at % titles.size])
  sheet = Sheet.parse("{above.join("\n")}\n{plain}")
  expect readings_in(sheet) == readings_in(Sheet.parse(plain))
  expect sheet.heading == "Energy (Wh)" and sheet.skipped_lines.is_empty()
}

test "an export is refused just if its numbers add up to less than zero" (
  amounts: List<i32>,
  nudge: i8,
) {
  // The last number brings the sum to within a few thousandths of zero.
  drawn = [0].list() + amounts[..min(amounts.size, 6)].map(amount => Int(amount))
  all = drawn + [nudge % 3 - drawn.sum()]
  text = helpers.from_noon(all.map(amount => (F64(amount) / 1000.0).to_fixed(3)).join("|"))
  if all.sum() < 0 {
    expect Sheet.parse(text) fails :negative_output
  } else {
    expect readings_in(Sheet.parse(text)).map(reading => reading.1) == all
  }
}

// Where an export has its stamps.
table Shape     | headings: Str {
  stamp_first   | "Time,Wh"
  date_and_time | "Date,Time,Wh"
  name_first    | "Roof,Time,Wh"
  number_first  | "Wh,Note,Time"
}

fn Shape.cells(self, stamp: Int) -> List<Text> {
  written = plain_stamp(stamp)
  match self {
    :stamp_first => [written, "5"]
    :date_and_time => [written[..10], written[11..], "5"]
    :name_first => ["Ash", written, "5"]
    :number_first => ["5", "ok", written]
  }
}

// One of several exports that are pasted together, each on a day of its own.
data Piece { separator: Separator, shape: Shape, is_quoted: Bool, has_headings: Bool, more: u8 }

fn Piece.size(self) -> Int { 1 + Int(@more % 70) }

fn Piece.lines(self, day: Int) -> List<Text> {
  quote = if @is_quoted { "\"" } else { "" }
  start = midnight("2026-07-01") + day * day_minutes
  readings = List.filled_by(@size(), at => @shape.cells(start + at * 15))
  headings = @shape.headings.split(',').list().map(it => Text(it))
  (if @has_headings { [headings].list() + readings } else { readings }).map(
    cells => cells.map(cell => "{quote}{cell}{quote}").join(@separator.text)
  )
}

test "whatever is pasted together, each reading is read or listed, or the text is refused" (
  pieces: (Piece, Piece, Piece?),
  stamp_damage: u8,
  line_end: u8,
) {
  var text = "", reading_lines = List<Int>(), count = 0
  for day, piece in [some(pieces.0), some(pieces.1), pieces.2].filter_map(it => it) {
    for at, line in piece.lines(day) {
      count += 1
      if at > 0 or not piece.has_headings { reading_lines.push(count) }

      // The first export may have stamps that can't be read, and its own kind of line end.
      is_damaged = day == 0 and stamp_damage % 4 == 3
      text.add(if is_damaged { line.replace("-07-", "-Jul-") } else { line })
      text.add(if day == 0 { ["\n", "\r\n", "\r"][line_end % 3] } else { "\n" })
    }
  }

  sheet = Sheet.parse(text) catch _ { return }
  named = sheet.rows.map(row => row.line) + sheet.skipped_lines
  expect reading_lines.all(line => named.has(line))
}

test "two exports are read if they have one form, and otherwise refused at the second" (
  first: Piece,
  second: Piece,
  title: u8,
) {
  // The page needs two readings, and within 50 lines, one with a cell after its stamp.
  pieces = [first, second].map(it => Piece { ..it, has_headings: true, more: max(it.more % 70, 1) })
  if first.shape == :number_first and (second.shape == :number_first or pieces[0].size() > 45) {
    return
  }

  above = [titles[title % titles.size]].list() + pieces[0].lines(0)
  text = (above + pieces[1].lines(1)).join("\n")
  sheet = Sheet.parse(text) catch problem {
    expect (first.separator, first.shape) != (second.separator, second.shape)
    expect explain.unreadable(problem).starts_with("Line {above.size + 2} ")
    return
  }

  expect (first.separator, first.shape) == (second.separator, second.shape)
  expect sheet.rows.size == pieces.sum(it => it.size())
}
