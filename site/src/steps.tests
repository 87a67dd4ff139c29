// Steps that the page tests share.
import test_tabs { BrowserTab, becomes_true, css, open_blank_tab }
import ./helpers { export_of }

// The page, once it has read what's saved, on a device that's set to Berlin's time.
pub fn open_page() -> BrowserTab {
  tab = open_blank_tab()
  tab.set_time_zone("Europe/Berlin")
  tab.visit("/")
  expect becomes_true(5s, () => tab.is_visible("Add a roof"))
  tab
}

pub fn add_roof(tab: BrowserTab, name: Str, text: Str) {
  tab.click("Add a roof")
  tab.type("Name", name)
  tab.type("Readings", text)
  tab.click("Add roof")
}

// Typing a long export takes too long.
pub fn paste_roof(tab: BrowserTab, name: Str, text: Str) {
  tab.click("Add a roof")
  tab.type("Name", name)
  tab.paste("Readings", text)
  tab.click("Add roof")
}

// Adds a roof from local watt-hours such as "12:00=5 12:15=7", on the day the clocks went back.
pub fn add_plain_roof(tab: BrowserTab, name: Str, readings: Str) {
  add_roof(tab, name, "Start (local),Wh\n" + export_of("2026-10-25", readings))
}

// Ash lacks 12:15 and 12:30, and makes twice what Birch does around then.
pub fn open_two_roofs() -> BrowserTab {
  tab = open_page()
  add_plain_roof(tab, "Ash", "11:45=400 12:00=600 12:45=1000")
  add_plain_roof(tab, "Birch", "11:45=200 12:00=300 12:15=450 12:30=350 12:45=500")
  tab
}

// Downloads the table, and returns its lines without their quotes.
pub fn downloaded(tab: BrowserTab) -> List<Text> {
  tab.click("Download table")
  file = tab.downloads().last() else panic("there's a download")
  file.text().lines().map(line => line.replace("\"", ""))
}

// The rest are about the roof called A.
pub fn add_meter(tab: BrowserTab, readings: Str, unit: Str = "Wh") {
  add_roof(tab, "A", "Time (local),Meter\n{readings}")
  tab.type("Unit of A", "Running total in {unit}")
  tab.type("Clock of A", "Local time")
}

pub fn figures(tab: BrowserTab) -> List<Text> { tab.texts(css("article[aria-label=A] dd")) }
pub fn has_tick(tab: BrowserTab) -> Bool { tab.count(css("article[aria-label=A] dd svg")) == 1 }
