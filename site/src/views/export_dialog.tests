// Which column the form reads, once a roof's text has changed.
import test_tabs { BrowserTab, becomes_true, css, role }
import ../helpers { from_noon }
import ../steps { open_page }

with test_tabs

const total: (Text, Int) = ("Total power (W)", 2000)
const first: (Text, Int) = ("PV1 power (W)", 1200)
const second: (Text, Int) = ("PV2 power (W)", 800)

// Each column has one heading and one power, in some quarter hours from noon.
fn export_with(columns: [(Text, Int)], quarters: Int = 8, date: Str = "2026-07-01") -> Text {
  cells = columns.map(column => "{column.1}").join(",")
  lines = from_noon(List.filled(quarters, cells).join("|"), date: date)
  "Start (local),{columns.map(column => column.0).join(",")}\n{lines}"
}

fn open_with_total_chosen() -> BrowserTab {
  tab = open_page()
  tab.click("Add a roof")
  tab.type("Name", "Ash")
  tab.type("Readings", export_with([total, first, second], quarters: 4, date: "2026-06-01"))
  tab.type("Column to use", total.0)
  tab.click("Add roof")
  expect energy(tab) == "2,000.000 Wh"
  tab
}

fn open_file(tab: BrowserTab, name: Str, text: Str) {
  tab.add_file(name, "text/csv", text.bytes)
  tab.drop_files(css(".drop-zone"), [name])
  expect becomes_true(5s, () => tab.value("Readings") == text)
}

fn energy(tab: BrowserTab) -> Text? { tab.texts(css("article dd")).first() }

test "the chosen column is kept for the next file, and after a reload" {
  set_time_limit(120s)
  tab = open_with_total_chosen()
  tab.click("Edit Ash")
  open_file(tab, "July.csv", export_with([total, first, second]))
  tab.click("Save")
  expect energy(tab) == "4,000.000 Wh"
  tab.reload()
  expect becomes_true(5s, () => energy(tab) == "4,000.000 Wh")
}

test "a file without that heading is read by its likeliest column" {
  set_time_limit(120s)
  tab = open_with_total_chosen()
  tab.click("Edit Ash")
  power = (Text("Power (W)"), 300)
  open_file(tab, "July.csv", export_with(each([power].list(), [(Text("Grid (W)"), 50), power])))
  tab.click("Save")
  expect energy(tab) == "600.000 Wh"
}

type Way = opened | pasted

test "whatever texts the form is given, it reads the chosen heading in each one that has it" {
  set_time_limit(120s)
  way = each(Way.all)
  tab = open_with_total_chosen()
  tab.click("Edit Ash")
  for at, columns in [
    [first, total, second].list(),
    [first, second],
    [second, total],
    [total, second, first],
    [first, second, total],
  ] {
    match way {
      :opened => open_file(tab, "{at}.csv", export_with(columns))
      :pasted => tab.type("Readings", export_with(columns, quarters: 2))
    }

    if columns.has(total) { expect tab.texts(css("dialog option:checked")) == [total.0] }
  }

  tab.click("Save")
  expect energy(tab) == if way == :opened { "4,000.000 Wh" } else { "1,000.000 Wh" }
}

test "a chosen column that's blank in the next file isn't swapped for another" {
  set_time_limit(120s)
  tab = open_with_total_chosen()
  tab.click("Edit Ash")
  open_file(tab, "July.csv", export_with([first, total]).replace(",2000", ","))
  tab.click("Save")
  expect tab.texts(css("dialog option:checked")) == [total.0]
  expect tab.has_text(css("dialog .alert"), "has no numbers")
  tab.type("Column to use", first.0)
  tab.click("Save")
  expect energy(tab) == "2,400.000 Wh"
}

test "a chosen column stays chosen while its heading is retyped" {
  set_time_limit(120s)
  tab = open_with_total_chosen()
  tab.click("Edit Ash")
  tab.type("Readings", export_with([(Text("Total (kW)"), 2), first], quarters: 2))
  tab.click("Save")
  expect energy(tab) == "1,000.000 Wh"
}

test "of two columns with the chosen heading, the one in the old one's place is read" {
  set_time_limit(120s)
  power = Text("Power (W)")
  tab = open_page()
  tab.click("Add a roof")
  tab.type("Name", "Ash")
  tab.type("Readings", export_with([(power, 400), (power, 800)], quarters: 4))
  tab.press_in("Column to use", "down")
  tab.click("Add roof")
  expect energy(tab) == "800.000 Wh"
  tab.click("Edit Ash")
  columns = [(Text("Temp (C)"), 30), (power, 1200), (power, 1600)]
  open_file(tab, "July.csv", export_with(columns, quarters: 4))
  tab.click("Save")
  expect energy(tab) == "1,200.000 Wh"
}

test "a title and a footer are listed, but a footer's label that comes again is another export" {
  set_time_limit(120s)
  titles = "Plant,Barn\nPeak,2026-06-30 13:00,950\nStart (local),Energy (Wh)"
  text = "{titles}\n{from_noon("100|200|300")}Peak;2026-07-01 12:30;300"
  tab = open_page()
  tab.click("Add a roof")
  tab.type("Name", "Ash")
  tab.type("Readings", text)
  expect tab.has_text(css("dialog .alert"), "Lines 2, 7 have no reading.")
  tab.click("Add roof")
  expect energy(tab) == "600.000 Wh"
  tab.click("Edit Ash")
  tab.type("Readings", "{text}\nPeak;2026-07-02 12:30;400")
  tab.click("Save")
  expect tab.has_text(css("dialog .alert.danger"), "Line 7 looks like the start of another export")
}

test "a file in Windows-1252 is opened if it comes alone, and no roof can be called All roofs" {
  set_time_limit(120s)
  rest = "d (kWh);Ertrag Nord (kWh)\n13.07.2026 12:00;1,5;0,5\n13.07.2026 12:15;2,5;0,5"
  tab = open_page()
  tab.add_file("Mill.csv", "text/csv", concat(["Zeit;Ertrag S", [u8(0xfc)], rest]))
  tab.add_file("Barn.csv", "text/csv", export_with([total]).bytes)
  tab.click("Add a roof")
  tab.drop_files(css(".drop-zone"), ["Mill.csv", "Barn.csv"])
  expect tab.texts(role(:alert)) == ["Add one roof's file at a time."]
  expect tab.value("Readings") == ""
  tab.drop_files(css(".drop-zone"), ["Mill.csv"])
  expect becomes_true(5s, () => tab.value("Name") == "Mill")
  expect tab.texts(css("dialog option"))[0] == "Ertrag Süd (kWh)"
  tab.type("Name", "all roofs")
  tab.click("Add roof")
  expect tab.texts(role(:alert)) == ["The table already has a column called “all roofs”."]
  tab.type("Name", "Mill")
  tab.click("Add roof")
  expect energy(tab) == "4,000.000 Wh"
}
