// Steps that the page tests share.
import test_tabs { BrowserTab, becomes_true, open_blank_tab }

// The page, once it has read what's saved, on a device that's set to Berlin's time.
pub fn open_page() -> BrowserTab {
  tab = open_blank_tab()
  tab.set_time_zone("Europe/Berlin")
  tab.visit("/")
  expect becomes_true(5s, () => tab.is_visible("Add a roof"))
  tab
}

pub fn add_roof(tab: BrowserTab, name: Str, text: Str) {
  tab.click("Add a roof")
  tab.type("Name", name)
  tab.type("Readings", text)
  tab.click("Add roof")
}
