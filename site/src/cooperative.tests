import test_tabs { becomes_true, css }
import ./example { Plant, Sky }
import ./helpers { berlin, export_of, midnight, noon }
import ./rules/convention { Convention, Edge, Timebase }
import ./steps { add_roof, open_page, paste_roof }

with test_tabs

test "a pasted roof replaces the example, and is kept with its choices" {
  set_time_limit(120s)
  tab = open_page()
  add_roof(tab, " Ash ", noon("W"))
  expect tab.texts(css("h3")) == ["Ash"]
    and tab.texts(css("article dd")) == ["150.000 Wh", "150.000 Wh"]
  tab.type("Unit of Ash", "Energy in Wh")
  tab.reload()
  expect becomes_true(5s, () => tab.texts(css("article dd")) == ["600.000 Wh", "600.000 Wh"])
  expect tab.value("Time zone") == "Europe/Berlin"
}

test "removing a roof asks first, and the example comes back after the last" {
  set_time_limit(120s)
  tab = open_page()
  add_roof(tab, "Ash", noon("W"))
  tab.click("Remove Ash")
  tab.click("Cancel")
  expect tab.texts(css("h3")) == ["Ash"]
  tab.click("Remove Ash")
  tab.click("Remove")
  expect tab.is_visible("Example")
}

test "the wrong time zone holds back a repeated hour, and the right one keeps it" {
  set_time_limit(120s)
  tab = open_page()
  add_roof(
    tab,
    "Ash",
    "t,Wh\n" + export_of("2026-11-01", "00:00=1 01:00=2 01:00=2 02:00=4 03:00=0"),
  )
  expect tab.has_text(css("article .alert"), "Line 4 repeats 1 Nov 2026, 01:00")
  tab.type("Time zone", "new yo")
  tab.press("enter")
  expect tab.is_visible("100 quarter hours")
    and tab.texts(css("article dd")) == ["9.000 Wh", "9.000 Wh"]
  tab.type("Time zone", "Atlantis")
  tab.press("tab")
  expect tab.value("Time zone") == "America/New_York"
}

test "roofs that are years apart say so" {
  set_time_limit(120s)
  tab = open_page()
  add_roof(tab, "Ash", noon("W"))
  add_roof(tab, "Birch", noon("W").replace("2026", "2062"))
  expect tab.is_visible(
    "Together these roofs cover more than 800 days. Check their years, or remove one."
  )
}

test "two tabs that add roofs at the same time keep both" {
  set_time_limit(120s)
  (first, second) = (open_page(), open_page())
  second.click("Add a roof")
  second.type("Name", "Birch")
  second.type("Readings", noon("Wh"))
  add_roof(first, "Ash", noon("W"))
  second.click("Add roof")
  expect becomes_true(
    5s,
    () => [first, second].all(tab => tab.texts(css("h3")).sorted() == ["Ash", "Birch"]),
  )
}

test "when a roof's clock is overruled, a roof that was matched to it follows" {
  set_time_limit(120s)
  sky = Sky(berlin(), midnight("2026-07-01") / 1440, 3, 1)
  local = Plant { ..example.plants[0], outages: [] }
  tab = open_page()
  paste_roof(tab, "Ash", Plant { ..local, pattern: "%FT%TZ," }.export(sky, berlin()))
  paste_roof(tab, "Birch", Plant { ..local, facing: 20.0 }.export(sky, berlin()))
  clocks = css("select[aria-label^=Clock] option:checked")
  expect tab.texts(clocks) == ["As its stamps say", "Universal time (UTC)"]
  tab.type("Clock of Ash", "Local time")
  expect tab.texts(clocks) == ["Local time", "Local time"]
}

test "once one roof's clock and stamp are known, a roof with no clues is put beside it" {
  set_time_limit(120s)
  sky = Sky(berlin(), midnight("2026-07-01") / 1440, 3, 1)
  convention = Convention { unit: :watt_hours, timebase: each(Timebase.all), edge: each(Edge.all) }
  plant = Plant { ..example.plants[0], convention, sleeps_at_night: true, outages: [] }
  tab = open_page()
  paste_roof(tab, "Ash", plant.export(sky, berlin()))
  paste_roof(tab, "Birch", Plant { ..plant, facing: 20.0 }.export(sky, berlin()))
  tab.type("Clock of Ash", convention.timebase.label)
  tab.type("Stamp of Ash", convention.edge.label)
  expect tab.texts(css(".part option:checked"))[4..]
    == [convention.timebase.label, convention.edge.label]
}
