import test_tabs { becomes_true, css, open_tab, role }
import ./example { Plant, Sky }
import ./helpers { berlin, evenly, export_of, from_noon, midnight }
import ./rules/convention { Convention, Edge, Timebase }
import ./steps { add_roof, open_page, paste_roof }

with test_tabs

fn noon(heading: Str) -> Text {
  "Start (local),{heading}\n" + export_of("2026-07-01", "12:00=100 12:15=200 12:30=300")
}

test "a pasted roof replaces the example, and is kept with its choices" {
  set_time_limit(120s)
  tab = open_page()
  add_roof(tab, " Ash ", noon("W"))
  expect tab.texts(css("h3")) == ["Ash"]
    and tab.texts(css("article dd")) == ["150.000 Wh", "150.000 Wh"]
  tab.type("Unit of Ash", "Energy in Wh")
  tab.reload()
  expect becomes_true(5s, () => tab.texts(css("article dd")) == ["600.000 Wh", "600.000 Wh"])
  expect tab.value("Time zone") == "Europe/Berlin"
}

test "a card ticks off its export's energy, and counts the copies that it left out" {
  set_time_limit(120s)
  tab = open_page()
  add_roof(tab, "Ash", noon("W") + "\n2026-07-01 12:15,200")
  expect tab.texts(css("article dd")) == ["150.000 Wh", "150.000 Wh"]
  expect tab.count(css("article dd svg")) == 1
  expect tab.is_visible("Left out: 1 line with an exact copy, or a zero in the skipped hour.")
}

test "the form says what it lacks, and adds nothing until it has it" {
  set_time_limit(120s)
  tab = open_page()
  add_roof(tab, "", "")
  expect tab.texts(role(:alert)) == ["Paste the roof's readings first."]
  tab.type("Readings", "2026-07-01 00:00,5\n2026-07-02 00:00,6")
  tab.click("Add roof")
  expect tab.is_visible("These readings are 24 h apart. They need to be hourly or finer.")
  tab.type("Readings", noon("W") + "\nTotal,600")
  expect tab.is_visible(
    "3 readings, every 15 min, from 1 Jul 2026, 12:00 to 1 Jul 2026, 12:30. Line 5 has no reading."
  )
  tab.click("Add roof")
  expect tab.texts(role(:alert)) == ["Give the roof a name."]
  tab.click("Cancel")
  expect tab.is_visible("Example") and tab.count(css("h3")) == 4
}

test "two roofs can't share a name, but one that's edited keeps its own" {
  set_time_limit(120s)
  tab = open_page()
  add_roof(tab, "Ash", noon("W"))
  add_roof(tab, "ash", noon("Wh"))
  expect tab.texts(role(:alert)) == ["The table already has a column called “ash”."]
  tab.type("Name", "Birch")
  tab.click("Add roof")
  tab.click("Edit Ash")
  tab.type("Readings", noon("kW"))
  tab.click("Save")
  expect tab.texts(css("h3")) == ["Ash", "Birch"]
  expect tab.texts(css(".name small")) == ["150.00 kWh", "0.60 kWh"]
}

test "the column and the order of an ambiguous date can be chosen" {
  set_time_limit(120s)
  tab = open_page()
  tab.click("Add a roof")
  tab.type("Name", "Ash")
  tab.type("Readings", "Time,East (Wh),West (Wh)\n03/04/2026 12:00,1,10\n03/04/2026 12:15,2,20")
  tab.type("Column to use", "West (Wh)")
  tab.type("These dates can be read two ways", "Month, then day")
  tab.click("Add roof")
  expect tab.is_visible("Wednesday 4 March 2026") and tab.texts(css("article dd"))[0] == "30.000 Wh"
}

test "a file in UTF-16 is opened, and names its roof" {
  set_time_limit(120s)
  tab = open_page()
  tab.add_file(
    "Mill.csv",
    "text/csv",
    [u8(0xff), 0xfe].list() + noon("Wh").bytes.flat_map(byte => [byte, 0].list()),
  )
  tab.click("Add a roof")
  tab.drop_files(css(".drop-zone"), ["Mill.csv"])
  expect becomes_true(5s, () => tab.value("Name") == "Mill")
  tab.click("Add roof")
  expect tab.texts(css("article dd"))[0] == "600.000 Wh"
}

test "removing a roof asks first, and the example comes back after the last" {
  set_time_limit(120s)
  tab = open_page()
  add_roof(tab, "Ash", noon("W"))
  tab.click("Remove Ash")
  tab.click("Cancel")
  expect tab.texts(css("h3")) == ["Ash"]
  tab.click("Remove Ash")
  tab.click("Remove")
  expect tab.is_visible("Example")
}

test "the wrong time zone holds back a repeated hour, and the right one keeps it" {
  set_time_limit(120s)
  tab = open_page()
  add_roof(
    tab,
    "Ash",
    "t,Wh\n" + export_of("2026-11-01", "00:00=1 01:00=2 01:00=2 02:00=4 03:00=0"),
  )
  expect tab.has_text(css("article .alert"), "Line 4 repeats 1 Nov 2026, 01:00")
  tab.type("Time zone", "new yo")
  tab.press("enter")
  expect tab.is_visible("100 quarter hours")
    and tab.texts(css("article dd")) == ["9.000 Wh", "9.000 Wh"]
  tab.type("Time zone", "Atlantis")
  tab.press("tab")
  expect tab.value("Time zone") == "America/New_York"
}

test "a guess can be confirmed" {
  set_time_limit(120s)
  tab = open_page()
  add_roof(tab, "Ash", noon("value"))
  expect tab.texts(css(".part .badge"))[0] == "A guess"
  tab.click("Confirm the unit of Ash")
  expect tab.texts(css(".part .badge"))[0] == "Your choice"
}

test "roofs that are years apart say so" {
  set_time_limit(120s)
  tab = open_page()
  add_roof(tab, "Ash", noon("W"))
  add_roof(tab, "Birch", noon("W").replace("2026", "2062"))
  expect tab.is_visible(
    "Together these roofs cover more than 800 days. Check their years, or remove one."
  )
}

test "two tabs that add roofs at the same time keep both" {
  set_time_limit(120s)
  (first, second) = (open_page(), open_page())
  second.click("Add a roof")
  second.type("Name", "Birch")
  second.type("Readings", noon("Wh"))
  add_roof(first, "Ash", noon("W"))
  second.click("Add roof")
  expect becomes_true(
    5s,
    () => [first, second].all(tab => tab.texts(css("h3")).sorted() == ["Ash", "Birch"]),
  )
}

test "when a roof's clock is overruled, a roof that was matched to it follows" {
  set_time_limit(120s)
  sky = Sky(berlin(), midnight("2026-07-01") / 1440, 3, 1)
  local = Plant { ..example.plants[0], outages: [] }
  tab = open_page()
  paste_roof(tab, "Ash", Plant { ..local, pattern: "%FT%TZ," }.export(sky, berlin()))
  paste_roof(tab, "Birch", Plant { ..local, facing: 20.0 }.export(sky, berlin()))
  clocks = css("select[aria-label^=Clock] option:checked")
  expect tab.texts(clocks) == ["As its stamps say", "Universal time (UTC)"]
  tab.type("Clock of Ash", "Local time")
  expect tab.texts(clocks) == ["Local time", "Local time"]
}

test "once one roof's clock and stamp are known, a roof with no clues is put beside it" {
  set_time_limit(120s)
  sky = Sky(berlin(), midnight("2026-07-01") / 1440, 3, 1)
  convention = Convention { unit: :watt_hours, timebase: each(Timebase.all), edge: each(Edge.all) }
  plant = Plant { ..example.plants[0], convention, sleeps_at_night: true, outages: [] }
  tab = open_page()
  paste_roof(tab, "Ash", plant.export(sky, berlin()))
  paste_roof(tab, "Birch", Plant { ..plant, facing: 20.0 }.export(sky, berlin()))
  tab.type("Clock of Ash", convention.timebase.label)
  tab.type("Stamp of Ash", convention.edge.label)
  expect tab.texts(css(".part option:checked"))[4..]
    == [convention.timebase.label, convention.edge.label]
}

fn with_watts(values: Str) -> Text { "Start (local),Power (W)\n" + from_noon(values) }

test "an error code holds back a roof that has a size, until one of the two is cleared" {
  set_time_limit(120s)
  tab = open_page()
  add_roof(tab, "B", with_watts("1000|1000|1000|1000|1000"))
  tab.click("Add a roof")
  tab.type("Name", "A")
  tab.type("Size in kW", "5")
  tab.type("Readings", with_watts("2000|2000|65535|2000|2000"))
  tab.click("Add roof")
  held_back = "Held back. Line 4 comes to 65.5 kW, which is more than twice this roof's size. If it's an error code, blank it. If not, check the unit and the size."
  expect tab.texts(css("article .alert")) == [held_back] and tab.is_disabled("Download table")
  tab.reload()
  expect becomes_true(5s, () => tab.texts(css("article .alert")) == [held_back])
  expect tab.is_disabled("Download table")
  expect tab.texts(css("article header small"))
    == ["5 readings, every 15 min", "5 readings, every 15 min", "Size: 5 kW"]

  tab.click("Edit A")
  tab.type("Readings", with_watts("2000|2000||2000|2000"))
  tab.click("Save")
  expect tab.texts(css(".gaps tbody td"))
    == ["A", "1 Jul 2026, 12:30", "15 min", "Filled from B", "500.0"]
  expect tab.texts(css(".name small"))[1] == "2.50 kWh, with estimates"
  expect tab.is_visible("Size: 5 kW") and not tab.is_disabled("Download table")

  tab.click("Edit A")
  tab.type("Readings", with_watts("2000|2000|65535|2000|2000"))
  tab.type("Size in kW", "")
  tab.click("Save")
  expect tab.texts(css("article dd"))[2..] == ["18,383.750 Wh", "18,383.750 Wh"]
}

test "a size is a number above zero, and may have decimals" {
  set_time_limit(120s)
  tab = open_page()
  tab.click("Add a roof")
  tab.type("Name", "A")
  tab.type("Readings", noon("W"))
  for size in ["0", "-5", "big"] {
    tab.type("Size in kW", size)
    tab.click("Add roof")
    expect tab.texts(role(:alert))
      == ["Give the size as a number above zero, such as 9.8, or leave it blank."]
  }

  tab.type("Size in kW", "9.805")
  tab.click("Add roof")
  expect tab.is_visible("Size: 9.805 kW")
  tab.click("Edit A")
  expect tab.value("Size in kW") == "9.805"
  tab.type("Size in kW", "big")
  tab.click("Save")
  tab.click("Cancel")
  expect tab.is_visible("Size: 9.805 kW")
}

test "the form asks for headings, and for positive output" {
  set_time_limit(120s)
  tab = open_page()
  add_roof(tab, "Ash", from_noon("0,75|0,80"))
  expect tab.has_text(css("dialog .alert"), "Line 1 could have a number that's cut in two")
  expect tab.has_text(css("dialog .alert"), "Add a line of headings")
  tab.type("Readings", with_watts("-2000|-2000|-2000|-2000"))
  tab.click("Add roof")
  expect tab.has_text(css("dialog .alert"), "Output must be positive") and tab.is_visible("Example")
}

const energy_headings = "Start (local),Energy (Wh)"

// Hourly lines of 100 for some days from a date in July.
fn july_hours(from: Int, days: Int, hours: Int = 24) -> Text {
  List
    .filled_by(days, at => export_of("2026-07-0{from + at}", evenly(0, 60, hours, 100)))
    .join("\n")
}

test "the form refuses readings that go on in another form, and says where" {
  set_time_limit(120s)
  (one_day, last_day) = ("{energy_headings}\n{july_hours(1, 1)}", july_hours(5, 1))
  tab = open_page()
  tab.click("Add a roof")
  tab.type("Name", "Ash")
  for (above, below, line) in [
    (one_day, "{energy_headings}\n{last_day}".replace(",", ";"), 27),
    (one_day, "{energy_headings}\n{last_day}".replace(",", "\t"), 27),
    (
      "{energy_headings}\n{july_hours(1, 4)}",
      "{energy_headings}\n{last_day}".replace(",", ";"),
      99,
    ),
    (
      "{energy_headings}\n{july_hours(1, 1, hours: 16)}",
      "Date,Time,Energy (Wh)\n{july_hours(2, 2).replace(" ", ",")}",
      19,
    ),
  ] {
    tab.type("Readings", "")
    tab.paste("Readings", "{above}\n{below}")
    tab.click("Add roof")
    expect tab.has_text(css("dialog .alert.danger"), "Line {line} ")
  }

  tab.type("Readings", "")
  tab.paste("Readings", "Exported;2026-07-03 09:00\n{one_day}")
  tab.click("Add roof")
  expect tab.texts(css("article dd"))[0] == "2,400.000 Wh" and tab.count(css("article .note")) == 0
}
