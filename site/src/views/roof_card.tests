// What a roof's card shows, and what its controls do.
import test_tabs { BrowserTab, becomes_true, css }
import ../helpers { evenly, export_of, from_noon, noon, with_watts }
import ../steps { add_meter, add_roof, downloaded, figures, has_tick, open_page }

with test_tabs

test "a card ticks off its export's energy, and counts the copies that it left out" {
  set_time_limit(120s)
  tab = open_page()
  add_roof(tab, "Ash", noon("W") + "\n2026-07-01 12:15,200")
  expect tab.texts(css("article dd")) == ["150.000 Wh", "150.000 Wh"]
  expect tab.count(css("article dd svg")) == 1 and tab.count(css("article dd:last-child svg")) == 1
  expect tab.texts(css("article dt")) == ["In the export", "Resampled"]
  expect tab.is_visible("Left out: 1 line with an exact copy, or a zero in the skipped hour.")
}

test "a guess can be confirmed" {
  set_time_limit(120s)
  tab = open_page()
  add_roof(tab, "Ash", noon("value"))
  expect tab.texts(css(".part .badge"))[0] == "A guess"
  tab.click("Confirm the unit of Ash")
  expect tab.texts(css(".part .badge"))[0] == "Your choice"
}

test "an error code holds back a roof that has a size, until one of the two is cleared" {
  set_time_limit(120s)
  tab = open_page()
  add_roof(tab, "B", with_watts("1000|1000|1000|1000|1000"))
  tab.click("Add a roof")
  tab.type("Name", "A")
  tab.type("Size in kW", "5")
  tab.type("Readings", with_watts("2000|2000|65535|2000|2000"))
  tab.click("Add roof")
  held_back = "Held back. Line 4 comes to 65.5 kW, which is more than twice this roof's size. If it's an error code, blank it. If not, check the unit and the size."
  expect tab.texts(css("article .alert")) == [held_back] and tab.is_disabled("Download table")
  tab.reload()
  expect becomes_true(5s, () => tab.texts(css("article .alert")) == [held_back])
  expect tab.is_disabled("Download table")
  expect tab.texts(css("article header small"))
    == ["5 readings, every 15 min", "5 readings, every 15 min", "Size: 5 kW"]

  tab.click("Edit A")
  tab.type("Readings", with_watts("2000|2000||2000|2000"))
  tab.click("Save")
  expect tab.texts(css(".gaps tbody td"))
    == ["A", "1 Jul 2026, 12:30", "15 min", "Filled from B", "500.0"]
  expect tab.texts(css(".name small"))[1] == "2.50 kWh, with estimates"
  expect tab.is_visible("Size: 5 kW") and not tab.is_disabled("Download table")

  tab.click("Edit A")
  tab.type("Readings", with_watts("2000|2000|65535|2000|2000"))
  tab.type("Size in kW", "")
  tab.click("Save")
  expect tab.texts(css("article dd"))[2..] == ["18,383.750 Wh", "18,383.750 Wh"]
}

test "a running total has no Stamp choice, ticks off its rise, and is kept after a reload" {
  set_time_limit(120s)
  tab = open_page()
  add_meter(tab, from_noon("250000|250000.5|250001.25|250001.25|250002"), unit: "kWh")
  for _ in 0..2 {
    expect becomes_true(5s, () => figures(tab) == ["2,000.000 Wh", "2,000.000 Wh", "0.000 Wh"])
    expect has_tick(tab) and tab.texts(css(".part strong")) == ["Unit", "Clock"]
    expect tab.texts(css(".part option:checked")) == ["Running total in kWh", "Local time"]
    expect tab.is_visible("peak 3.0 kW") and tab.count(css("article dd:first-of-type svg")) == 1
    expect tab.texts(css("article dt")) == ["In the export", "In quarter hours", "Unplaced"]
    tab.reload()
  }
}

test "an end stamp that was chosen earlier doesn't move a running total, and is remembered" {
  set_time_limit(120s)
  tab = open_page()
  add_roof(tab, "A", "Time (local),Wh\n{export_of("2026-07-01", "12:00=100 12:30=300")}")
  tab.type("Stamp of A", "End of interval")
  tab.type("Unit of A", "Running total in Wh")
  for stage in ["As pasted", "Shifted"] {
    tab.click(stage)
    expect tab.attribute(css("path.measured"), "d") == "M720 100V12.0H750V100"
  }

  tab.type("Unit of A", "Energy in Wh")
  expect tab.texts(css(".part option:checked"))[2] == "End of interval"
}

test "a gap's rise is estimated within the limit, and unplaced over it" {
  set_time_limit(120s)
  tab = open_page()
  add_meter(tab, from_noon("1000|1600|-|-|2800|3400"))
  expect tab.texts(css(".gaps tbody td"))[2..] == ["45 min", "Filled evenly", "1,200.0"]
  add_roof(tab, "B", "Start (local),Wh\n{from_noon("250|100|200|300|250")}")
  expect tab.texts(css(".gaps tbody td"))[2..] == ["45 min", "Filled from B", "1,200.0"]
  expect figures(tab) == ["2,400.000 Wh", "2,400.000 Wh", "0.000 Wh"] and has_tick(tab)
  expect tab.texts(css(".results small")) == List.filled(4, Text("1.20 estimated"))

  tab.type("Longest gap to fill", "2")
  expect figures(tab) == ["2,400.000 Wh", "1,200.000 Wh", "1,200.000 Wh"] and has_tick(tab)
  expect tab.texts(css(".gaps tbody td"))[3..] == ["Empty: over the limit", "", "1,200.0"]
  expect tab.has_text(css(".gaps thead"), "Unplaced (Wh)")
  expect tab.texts(css(".results .figure")) == ["2.40", "1.10", "3.50", "2.40", "1.10", "3.50"]
  expect tab.texts(css(".results small.muted")) == List.filled(4, Text("1.20 unplaced"))
  expect tab.texts(css(".name small")) == ["2.40 kWh, 1.20 unplaced", "1.10 kWh"]
  expect tab.attribute("Show 1 Jul 2026", "title") == "3.50 kWh"
}

test "a fall holds the roof back until it's blanked" {
  set_time_limit(120s)
  tab = open_page()
  add_roof(tab, "B", "Start (local),Wh\n{from_noon("5|5", date: "2026-07-02")}")
  add_meter(tab, from_noon("1000|1500|0|2500|3000"))
  expect tab.texts(css("article .alert")) == [
    "Held back. Line 4 is lower than the reading before it in time, and a running total can't fall. If either is an error, blank it. If it's a new meter, add that as a second roof. A total that restarts each day can't be used.",
  ]
  expect tab.is_disabled("Download table")
  tab.click("Edit A")
  tab.type("Readings", "Time,Meter\n{from_noon("1000|1500||2500|3000")}")
  tab.click("Save")
  expect figures(tab)[0] == "2,000.000 Wh" and not tab.is_disabled("Download table")
}

test "the card counts a line that was left out of the skipped hour" {
  set_time_limit(120s)
  tab = open_page()
  add_meter(tab, export_of("2026-03-29", "01:30=10 01:45=11 02:30=11 03:00=13 03:15=16"))
  expect figures(tab) == ["6.000 Wh", "6.000 Wh", "0.000 Wh"] and has_tick(tab)
  expect tab.is_visible("Left out: 1 line with an exact copy, or no rise in the skipped hour.")
}

const checkbox = "Later lines correct earlier ones for A"
const one_copy = "Left out: 1 line with an exact copy, or a zero in the skipped hour."

fn add_energies(tab: BrowserTab, name: Str, readings: Str) {
  add_roof(tab, name, "Start (local),Wh\n{export_of("2026-07-01", readings)}")
}

fn notes(tab: BrowserTab) -> List<Text> { tab.texts(css("article[aria-label=A] .note")) }

test "the checkbox frees a roof that has a second reading, is saved, and can be turned off" {
  set_time_limit(120s)
  tab = open_page()
  readings = "12:00=100 12:15=200 12:30=50 12:15=200 12:30=300 12:45=400"
  add_energies(tab, "A", readings)
  held_back = "Held back. Line 6 gives a second, different reading for 1 Jul 2026, 12:30. Edit the export, and delete the one that's wrong. Or if the line further down is right, turn on “Later lines correct earlier ones”."
  expect tab.texts(css("article .alert")) == [held_back] and not tab.is_checked(checkbox)
  suggestions = tab.texts(css(".part"))

  tab.click(checkbox)
  for is_reloaded in [false, true] {
    if is_reloaded { tab.reload() }
    expect becomes_true(5s, () => figures(tab) == ["1,000.000 Wh", "1,000.000 Wh"])
    expect has_tick(tab) and tab.is_checked(checkbox) and not tab.is_disabled("Download table")
    expect notes(tab) == [one_copy, "Corrected: 1 line, which is line 4."]
    expect tab.texts(css(".part")) == suggestions
  }

  tab.click("Edit A")
  expect tab.value("Readings") == "Start (local),Wh\n{export_of("2026-07-01", readings)}"
  tab.click("Cancel")
  tab.click(checkbox)
  expect tab.texts(css("article .alert")) == [held_back] and notes(tab).is_empty()
}

test "the card names the first corrected line in the text, and each roof has its own checkbox" {
  set_time_limit(120s)
  tab = open_page()
  add_energies(tab, "A", "13:00=5 12:45=4 12:30=3 12:15=2 12:00=1 12:45=40 12:30=30 12:15=")
  add_energies(tab, "B", "12:00=800 12:15=800 12:45=800 13:00=800 13:00=900")
  tab.click(checkbox)
  expect figures(tab) == ["78.000 Wh", "78.000 Wh"]
  expect notes(tab)
    == ["Corrected: 2 lines, of which the first is line 3.", "Line 9 has no reading."]
  expect tab.has_text(css("article[aria-label=B] .alert"), "Line 6 gives a second")
}

test "a running total's card leaves out a corrected reading, though it's the lowest or highest" {
  set_time_limit(120s)
  (more, rise, corrected) = each(
    ("", "2,000.000 Wh", "1 line, which is"),
    ("13:00=3200", "2,200.000 Wh", "2 lines, of which the first is"),
    ("13:00=2900", "1,900.000 Wh", "2 lines, of which the first is"),
  )
  readings = "12:00=1000 12:15=1500 12:30=0 12:45=2500 12:30=2100 12:45=2500 13:00=3000"
  tab = open_page()
  add_meter(tab, export_of("2026-07-01", "{readings} {more}"))
  tab.click(checkbox)
  expect figures(tab) == [rise, rise, "0.000 Wh"] and has_tick(tab)
  expect notes(tab) == [
    "Left out: 1 line with an exact copy, or no rise in the skipped hour.",
    "Corrected: {corrected} line 4.",
  ]
}

test "choices that were saved before there was a checkbox open with it off" {
  set_time_limit(120s)
  tab = open_page()
  add_meter(tab, from_noon("1000|1500"))
  tab.click(checkbox)
  saved = tab.stored(:local, "setup") else panic("the choices are saved")
  tab.store(:local, "setup", saved.replace(`,"later_lines_correct":true`, ""))
  tab.reload()
  expect becomes_true(5s, () => figures(tab) == ["500.000 Wh", "500.000 Wh", "0.000 Wh"])
  expect not tab.is_checked(checkbox)
}

test "exports that overlap at different intervals are held back, though they share stamps" {
  set_time_limit(120s)
  (heading, readings) = each(
    ("Energy (Wh)", "{evenly(720, 10, 6, 100)} {evenly(720, 15, 4, 150)}"),
    ("Energy (Wh)", "{evenly(720, 15, 12, 100)} {evenly(720, 60, 3, 400)}"),
    ("Power (W)", "{evenly(720, 10, 6, 600)} {evenly(720, 15, 4, 600)}"),
  )
  tab = open_page()
  add_roof(tab, "A", "Start (local),{heading}\n{export_of("2026-07-01", readings)}")
  expect tab.has_text(css("article .alert"), "If two exports overlap")
  tab.click(checkbox)
  expect tab.has_text(css("article .alert"), "If two exports overlap")
}

test "a reading that's just over twice the size is shown as over it" {
  set_time_limit(120s)
  tab = open_page()
  tab.click("Add a roof")
  tab.type("Name", "A")
  tab.type("Size in kW", "5")
  tab.type("Readings", "Start (local),Power (W)\n{from_noon("2000|10010|2000")}")
  tab.click("Add roof")
  expect tab.has_text(css("article .alert"), "Line 3 comes to 10.01 kW, which is more than twice")
}

test "a roof that's on local time isn't told to choose it" {
  set_time_limit(120s)
  tab = open_page()
  add_energies(tab, "A", "01:00=1 02:00=2 03:00=3 03:00=4 04:00=5 05:00=6")
  tab.type("Clock of A", "Universal time (UTC)")
  tab.click(checkbox)
  expect tab.has_text(css("article .alert"), "Choose local time")
  tab.type("Clock of A", "Local time")
  expect tab.has_text(css("article .alert"), "Line 5 repeats")
  expect not tab.has_text(css("article .alert"), "local time")
}

fn alert(tab: BrowserTab) -> Text { tab.texts(css("article .alert")).join("") }

fn replace_readings(tab: BrowserTab, text: Str) {
  tab.click("Edit A")
  tab.type("Readings", text)
  tab.click("Save")
}

test "energy in the skipped hour is named before a second reading, with corrections on or off" {
  set_time_limit(120s)
  readings = "01:30=1 01:45=2 01:45=3 02:00=7 03:00=4 03:15=5"
  text = "Start (local),Energy (Wh)\n{export_of("2026-03-29", readings)}"
  skipped = "Held back. Line 5 has energy at 29 Mar 2026, 02:00, a time that this clock skipped."
  tab = open_page()
  add_roof(tab, "A", text)
  tab.type("Clock of A", "Local time")
  expect alert(tab).starts_with(skipped) and notes(tab).is_empty()
  tab.click(checkbox)
  expect alert(tab).starts_with(skipped) and notes(tab) == ["Corrected: 1 line, which is line 3."]
  replace_readings(tab, "{text}\n2026-03-29 02:00,0")
  expect figures(tab) == ["13.000 Wh", "13.000 Wh"]
  expect notes(tab) == [one_copy, "Corrected: 2 lines, of which the first is line 3."]
  tab.click(checkbox)
  expect alert(tab).starts_with(skipped)
}

test "an overlap with other stamps is named before one at another interval that's above it" {
  set_time_limit(120s)
  readings = "{evenly(720, 15, 6, 100)} {evenly(720, 30, 3, 200)}"
  tab = open_page()
  add_energies(tab, "A", "{readings} 12:05=100 12:20=100")
  for is_checked in [false, true] {
    if is_checked { tab.click(checkbox) }
    expect alert(tab).starts_with("Held back. Line 11 has")
    expect alert(tab).contains("a time that the lines above already cover, and so does the next")
  }

  replace_readings(tab, "Start (local),Energy (Wh)\n{export_of("2026-07-01", readings)}")
  expect alert(tab).starts_with("Held back. Line 8 has")
  expect alert(tab).contains("at another interval")
}

test "a rise of just twice the size is kept, and is shared or unplaced by the limit" {
  set_time_limit(120s)
  readings = export_of("2026-07-01", "12:00=100 12:15=102.5 12:30=105 13:30=115.001 13:45=116")
  tab = open_page()
  add_meter(tab, readings, unit: "kWh")
  tab.click("Edit A")
  tab.type("Size in kW", "5")
  tab.click("Save")
  expect alert(tab).starts_with("Held back. Line 5 comes to 10.001 kW")
  replace_readings(tab, "Time (local),Meter\n{readings.replace("115.001", "115")}")
  expect figures(tab) == ["16,000.000 Wh", "16,000.000 Wh", "0.000 Wh"]
  expect tab.texts(css(".gaps tbody td"))[1..]
    == ["1 Jul 2026, 12:30", "1 h", "Filled evenly", "10,000.0"]

  tab.type("Longest gap to fill", "3")
  expect figures(tab) == ["16,000.000 Wh", "6,000.000 Wh", "10,000.000 Wh"]
  tab.type("Number format", "Decimal comma (1,5)")
  expect downloaded(tab)[97..] == [
    "unplaced;2026-07-01;;;;;10000,000;;unplaced;10000,000;;unplaced",
    "day total;2026-07-01;;;;96;16000,000;;93 empty + unplaced;16000,000;;93 empty + unplaced",
  ]
}
