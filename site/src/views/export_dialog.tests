// The form: what it refuses, how it opens a file, and which column it reads.
import test_tabs { BrowserTab, becomes_true, css, role }
import ../helpers { evenly, export_of, from_noon, noon, with_watts }
import ../steps { add_roof, open_page }

with test_tabs

test "the form says what it lacks, and adds nothing until it has it" {
  set_time_limit(120s)
  tab = open_page()
  add_roof(tab, "", "")
  expect tab.texts(role(:alert)) == ["Paste the roof's readings first."]
  tab.type("Readings", "2026-07-01 00:00,5\n2026-07-02 00:00,6")
  tab.click("Add roof")
  expect tab.is_visible("These readings are 24 h apart. They need to be hourly or finer.")
  tab.type("Readings", noon("W") + "\nTotal,600")
  expect tab.is_visible(
    "3 readings, every 15 min, from 1 Jul 2026, 12:00 to 1 Jul 2026, 12:30. Line 5 has no reading."
  )
  tab.click("Add roof")
  expect tab.texts(role(:alert)) == ["Give the roof a name."]
  tab.click("Cancel")
  expect tab.is_visible("Example") and tab.count(css("h3")) == 4
}

test "two roofs can't share a name, but one that's edited keeps its own" {
  set_time_limit(120s)
  tab = open_page()
  add_roof(tab, "Ash", noon("W"))
  add_roof(tab, "ash", noon("Wh"))
  expect tab.texts(role(:alert)) == ["The table already has a column called “ash”."]
  tab.type("Name", "Birch")
  tab.click("Add roof")
  tab.click("Edit Ash")
  tab.type("Readings", noon("kW"))
  tab.click("Save")
  expect tab.texts(css("h3")) == ["Ash", "Birch"]
  expect tab.texts(css(".name small")) == ["150.00 kWh", "0.60 kWh"]
}

test "the column and the order of an ambiguous date can be chosen" {
  set_time_limit(120s)
  tab = open_page()
  tab.click("Add a roof")
  tab.type("Name", "Ash")
  tab.type("Readings", "Time,East (Wh),West (Wh)\n03/04/2026 12:00,1,10\n03/04/2026 12:15,2,20")
  tab.type("Column to use", "West (Wh)")
  tab.type("These dates can be read two ways", "Month, then day")
  tab.click("Add roof")
  expect tab.is_visible("Wednesday 4 March 2026") and tab.texts(css("article dd"))[0] == "30.000 Wh"
}

test "a file in UTF-16 is opened, and names its roof" {
  set_time_limit(120s)
  tab = open_page()
  tab.add_file(
    "Mill.csv",
    "text/csv",
    [u8(0xff), 0xfe].list() + noon("Wh").bytes.flat_map(byte => [byte, 0].list()),
  )
  tab.click("Add a roof")
  tab.drop_files(css(".drop-zone"), ["Mill.csv"])
  expect becomes_true(5s, () => tab.value("Name") == "Mill")
  tab.click("Add roof")
  expect tab.texts(css("article dd"))[0] == "600.000 Wh"
}

test "a size is a number above zero, and may have decimals" {
  set_time_limit(120s)
  tab = open_page()
  tab.click("Add a roof")
  tab.type("Name", "A")
  tab.type("Readings", noon("W"))
  for size in ["0", "-5", "big"] {
    tab.type("Size in kW", size)
    tab.click("Add roof")
    expect tab.texts(role(:alert))
      == ["Give the size as a number above zero, such as 9.8, or leave it blank."]
  }

  tab.type("Size in kW", "9.805")
  tab.click("Add roof")
  expect tab.is_visible("Size: 9.805 kW")
  tab.click("Edit A")
  expect tab.value("Size in kW") == "9.805"
  tab.type("Size in kW", "big")
  tab.click("Save")
  tab.click("Cancel")
  expect tab.is_visible("Size: 9.805 kW")
}

test "the form asks for headings, and for positive output" {
  set_time_limit(120s)
  tab = open_page()
  add_roof(tab, "Ash", from_noon("0,75|0,80"))
  expect tab.has_text(css("dialog .alert"), "Line 1 could have a number that's cut in two")
  expect tab.has_text(css("dialog .alert"), "Add a line of headings")
  tab.type("Readings", with_watts("-2000|-2000|-2000|-2000"))
  tab.click("Add roof")
  expect tab.has_text(css("dialog .alert"), "Output must be positive") and tab.is_visible("Example")
}

const energy_headings = "Start (local),Energy (Wh)"

// Hourly lines of 100 for some days from a date in July.
fn july_hours(from: Int, days: Int, hours: Int = 24) -> Text {
  List
    .filled_by(days, at => export_of("2026-07-0{from + at}", evenly(0, 60, hours, 100)))
    .join("\n")
}

test "the form refuses readings that go on in another form, and says where" {
  set_time_limit(120s)
  (one_day, last_day) = ("{energy_headings}\n{july_hours(1, 1)}", july_hours(5, 1))
  tab = open_page()
  tab.click("Add a roof")
  tab.type("Name", "Ash")
  for (above, below, line) in [
    (one_day, "{energy_headings}\n{last_day}".replace(",", ";"), 27),
    (one_day, "{energy_headings}\n{last_day}".replace(",", "\t"), 27),
    (
      "{energy_headings}\n{july_hours(1, 4)}",
      "{energy_headings}\n{last_day}".replace(",", ";"),
      99,
    ),
    (
      "{energy_headings}\n{july_hours(1, 1, hours: 16)}",
      "Date,Time,Energy (Wh)\n{july_hours(2, 2).replace(" ", ",")}",
      19,
    ),
  ] {
    tab.type("Readings", "")
    tab.paste("Readings", "{above}\n{below}")
    tab.click("Add roof")
    expect tab.has_text(css("dialog .alert.danger"), "Line {line} ")
  }

  tab.type("Readings", "")
  tab.paste("Readings", "Exported;2026-07-03 09:00\n{one_day}")
  tab.click("Add roof")
  expect tab.texts(css("article dd"))[0] == "2,400.000 Wh" and tab.count(css("article .note")) == 0
}

test "a title and a footer are listed, but a footer's label that comes again is another export" {
  set_time_limit(120s)
  titles = "Plant,Barn\nPeak,2026-06-30 13:00,950\nStart (local),Energy (Wh)"
  text = "{titles}\n{from_noon("100|200|300")}Peak;2026-07-01 12:30;300"
  tab = open_page()
  tab.click("Add a roof")
  tab.type("Name", "Ash")
  tab.type("Readings", text)
  expect tab.has_text(css("dialog .alert"), "Lines 2, 7 have no reading.")
  tab.click("Add roof")
  expect energy(tab) == "600.000 Wh"
  tab.click("Edit Ash")
  tab.type("Readings", "{text}\nPeak;2026-07-02 12:30;400")
  tab.click("Save")
  expect tab.has_text(css("dialog .alert.danger"), "Line 7 looks like the start of another export")
}

test "a file in Windows-1252 is opened if it comes alone, and no roof can be called All roofs" {
  set_time_limit(120s)
  rest = "d (kWh);Ertrag Nord (kWh)\n13.07.2026 12:00;1,5;0,5\n13.07.2026 12:15;2,5;0,5"
  tab = open_page()
  tab.add_file("Mill.csv", "text/csv", concat(["Zeit;Ertrag S", [u8(0xfc)], rest]))
  tab.add_file("Barn.csv", "text/csv", export_with([total]).bytes)
  tab.click("Add a roof")
  tab.drop_files(css(".drop-zone"), ["Mill.csv", "Barn.csv"])
  expect tab.texts(role(:alert)) == ["Add one roof's file at a time."]
  expect tab.value("Readings") == ""
  tab.drop_files(css(".drop-zone"), ["Mill.csv"])
  expect becomes_true(5s, () => tab.value("Name") == "Mill")
  expect tab.texts(css("dialog option"))[0] == "Ertrag Süd (kWh)"
  tab.type("Name", "all roofs")
  tab.click("Add roof")
  expect tab.texts(role(:alert)) == ["The table already has a column called “all roofs”."]
  tab.type("Name", "Mill")
  tab.click("Add roof")
  expect energy(tab) == "4,000.000 Wh"
}

const total: (Text, Int) = ("Total power (W)", 2000)
const first: (Text, Int) = ("PV1 power (W)", 1200)
const second: (Text, Int) = ("PV2 power (W)", 800)

// Each column has one heading and one power, in some quarter hours from noon.
fn export_with(columns: [(Text, Int)], quarters: Int = 8, date: Str = "2026-07-01") -> Text {
  cells = columns.map(column => "{column.1}").join(",")
  lines = from_noon(List.filled(quarters, cells).join("|"), date: date)
  "Start (local),{columns.map(column => column.0).join(",")}\n{lines}"
}

fn open_with_total_chosen() -> BrowserTab {
  tab = open_page()
  tab.click("Add a roof")
  tab.type("Name", "Ash")
  tab.type("Readings", export_with([total, first, second], quarters: 4, date: "2026-06-01"))
  tab.type("Column to use", total.0)
  tab.click("Add roof")
  expect energy(tab) == "2,000.000 Wh"
  tab
}

fn open_file(tab: BrowserTab, name: Str, text: Str) {
  tab.add_file(name, "text/csv", text.bytes)
  tab.drop_files(css(".drop-zone"), [name])
  expect becomes_true(5s, () => tab.value("Readings") == text)
}

fn energy(tab: BrowserTab) -> Text? { tab.texts(css("article dd")).first() }

test "the chosen column is kept for the next file, and after a reload" {
  set_time_limit(120s)
  tab = open_with_total_chosen()
  tab.click("Edit Ash")
  open_file(tab, "July.csv", export_with([total, first, second]))
  tab.click("Save")
  expect energy(tab) == "4,000.000 Wh"
  tab.reload()
  expect becomes_true(5s, () => energy(tab) == "4,000.000 Wh")
}

test "a file without that heading is read by its likeliest column" {
  set_time_limit(120s)
  tab = open_with_total_chosen()
  tab.click("Edit Ash")
  power = (Text("Power (W)"), 300)
  open_file(tab, "July.csv", export_with(each([power].list(), [(Text("Grid (W)"), 50), power])))
  tab.click("Save")
  expect energy(tab) == "600.000 Wh"
}

type Way = opened | pasted

test "whatever texts the form is given, it reads the chosen heading in each one that has it" {
  set_time_limit(120s)
  way = each(Way.all)
  tab = open_with_total_chosen()
  tab.click("Edit Ash")
  for at, columns in [
    [first, total, second].list(),
    [first, second],
    [second, total],
    [total, second, first],
    [first, second, total],
  ] {
    match way {
      :opened => open_file(tab, "{at}.csv", export_with(columns))
      :pasted => tab.type("Readings", export_with(columns, quarters: 2))
    }

    if columns.has(total) { expect tab.texts(css("dialog option:checked")) == [total.0] }
  }

  tab.click("Save")
  expect energy(tab) == if way == :opened { "4,000.000 Wh" } else { "1,000.000 Wh" }
}

test "a chosen column that's blank in the next file isn't swapped for another" {
  set_time_limit(120s)
  tab = open_with_total_chosen()
  tab.click("Edit Ash")
  open_file(tab, "July.csv", export_with([first, total]).replace(",2000", ","))
  tab.click("Save")
  expect tab.texts(css("dialog option:checked")) == [total.0]
  expect tab.has_text(css("dialog .alert"), "has no numbers")
  tab.type("Column to use", first.0)
  tab.click("Save")
  expect energy(tab) == "2,400.000 Wh"
}

test "a chosen column stays chosen while its heading is retyped" {
  set_time_limit(120s)
  tab = open_with_total_chosen()
  tab.click("Edit Ash")
  tab.type("Readings", export_with([(Text("Total (kW)"), 2), first], quarters: 2))
  tab.click("Save")
  expect energy(tab) == "1,000.000 Wh"
}

test "of two columns with the chosen heading, the one in the old one's place is read" {
  set_time_limit(120s)
  power = Text("Power (W)")
  tab = open_page()
  tab.click("Add a roof")
  tab.type("Name", "Ash")
  tab.type("Readings", export_with([(power, 400), (power, 800)], quarters: 4))
  tab.press_in("Column to use", "down")
  tab.click("Add roof")
  expect energy(tab) == "800.000 Wh"
  tab.click("Edit Ash")
  columns = [(Text("Temp (C)"), 30), (power, 1200), (power, 1600)]
  open_file(tab, "July.csv", export_with(columns, quarters: 4))
  tab.click("Save")
  expect energy(tab) == "1,200.000 Wh"
}
