// What the page suggests for a column that keeps rising.
import test_tabs { css }
import ../helpers { export_of, midnight, plain_stamp }
import ../steps { add_roof, figures, has_tick, open_page, paste_roof }
import ../wording

with test_tabs

// Readings a quarter hour apart from the start of July, given as the number of quarter hours since.
fn july(heading: Str, count: Int, reading: fn(Int) -> F64) -> Text {
  lines = List.filled_by(count, at => {
    "{plain_stamp(midnight("2026-07-01") + at * 15)},{reading(at)}"
  })

  "{heading}\n{lines.join("\n")}"
}

// How many of the first quarter hours of July lie between 08:00 and 18:00.
fn lit(quarters: Int) -> F64 { F64(quarters / 96 * 40 + (quarters % 96 - 32).clamp(0, 40)) }

test "a column that keeps rising is accepted, and suggested as a running total" {
  set_time_limit(120s)
  tab = open_page()
  paste_roof(tab, "A", july("Time,Total yield (kWh)", 193, at => 12_000.0 + 0.5 * lit(at)))
  expect tab.texts(css(".part option:checked")) == ["Running total in kWh", "Local time"]
  expect tab.texts(css(".part .badge"))[0] == "Suggested"
  expect tab.texts(css(".why"))[0]
    == "Its numbers keep rising, as a meter's do. Its heading says “Total yield (kWh)”."
  expect tab.texts(css(".results tbody td:nth-child(1)"))
    == ["All days", "1 Jul 2026", "2 Jul 2026"]
  expect tab.texts(css(".results td:nth-child(3) .figure")) == ["40.00", "20.00", "20.00"]
}

test "a total that restarts each day is held back" {
  set_time_limit(120s)
  tab = open_page()
  paste_roof(tab, "A", july("Time,Today (kWh)", 193, at => lit(at % 96)))
  expect tab.has_text(css("article .alert"), "Line 98 is lower")
}

test "a meter that stands below zero can be read only as a running total" {
  set_time_limit(120s)
  tab = open_page()
  paste_roof(tab, "A", july("Time,Wh", 97, at => lit(at) - 100.0))
  expect figures(tab)[0] == "40.000 Wh" and has_tick(tab)
  tab.type("Unit of A", "Energy in Wh")
  expect tab.has_text(css("article .alert"), "These numbers add up to less than zero")
}

test "once a short export is said to be a running total, its clock goes by its rises" {
  set_time_limit(120s)
  tab = open_page()
  add_roof(
    tab,
    "A",
    "Time,Wh\n{export_of("2026-07-01", "09:00=50 10:00=51 11:00=59 12:00=60 13:00=60 14:00=60 15:00=60 16:00=60")}",
  )
  expect tab.texts(css(".part option:checked"))[1] == "Local time"
  tab.type("Unit of A", "Running total in Wh")
  expect tab.texts(css(".part option:checked"))[1] == "Universal time (UTC)"
  expect tab.texts(css(".why"))[1].contains("daylight at 11:30, winter time")
}

test "a meter that slips back at night is still a running total, and is held back for that" {
  set_time_limit(120s)
  tab = open_page()
  paste_roof(tab, "A", july("Time (local),Meter reading (kWh)", 7 * 96, at => {
    gains = at / 96 * 56 + (at % 96 - 24).clamp(0, 56)
    F64(12_000_000 + 500 * gains - (at - gains)) / 1000.0
  }))

  expect tab.texts(css(".part option:checked"))[0] == "Running total in kWh"
  expect tab.has_text(css("article .alert"), "Line 3 is lower")
}

test "a meter that rises just once a day is a running total" {
  set_time_limit(120s)
  lines = List.filled_by(7 * 24, at => {
    "2026-12-0{at / 24 + 1} {wording.time(at * 60)},{12_000 + (at + 12) / 24}"
  })

  tab = open_page()
  paste_roof(tab, "A", "Time (local),Meter reading (kWh)\n{lines.join("\n")}")
  expect tab.texts(css(".part option:checked"))[0] == "Running total in kWh"
  expect figures(tab)[0] == "7,000.000 Wh"
}
