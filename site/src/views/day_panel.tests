import test_tabs { BrowserTab, css }
import ../steps { add_roof, open_page, open_two_roofs }

with test_tabs

test "the chart draws a roof as it stands after the chosen stage" {
  set_time_limit(120s)
  tab = open_page()
  add_roof(tab, "Ash", "End (UTC),Wh\n2026-07-01 10:00,100\n2026-07-01 10:30,200")
  expect tab.attribute(css("path.measured"), "d")
    == "M690 100V56.0H705V56.0H720V12.0H735V12.0H750V100"
  expect tab.is_visible("peak 0.4 kW")
  tab.click("Shifted")
  expect tab.attribute(css("path.measured"), "d") == "M690 100V56.0H720V12.0H750V100"
  tab.click("As pasted")
  expect tab.attribute(css("path.measured"), "d") == "M600 100V56.0H630V12.0H660V100"
}

test "the band covers both passes through the repeated hour, and a day's bar includes its estimates" {
  set_time_limit(120s)
  tab = open_two_roofs()
  expect tab.attribute(css(".change"), "style") == "left: 8%; width: 8%;"
  expect tab.attribute("Show 25 Oct 2026", "title") == "5.40 kWh"
}

test "a long export opens on its clock change, and has a list of its days" {
  set_time_limit(120s)
  tab = open_page()
  add_roof(
    tab,
    "Ash",
    "Start (local),Wh\n2026-03-01 12:00,5\n2026-03-01 12:15,5\n2026-03-31 12:00,5\n2026-03-31 12:15,5",
  )
  expect tab.is_visible("92 quarter hours") and tab.is_visible("1 h skipped")
  expect tab.texts(css(".day small")).first() == "18" and tab.count(css(".day")) == 14
  tab.type("Go to a day", "2 Mar 2026")
  expect tab.is_visible("Monday 2 March 2026") and tab.texts(css(".name small")) == ["No readings"]
}

// The time labels that show, once it's checked that each stands clear of the one before.
fn clear_labels(tab: BrowserTab) -> List<Text> {
  var shown = List<Text>(), right = -1000.0
  for at in 1..=tab.count(css(".tick")) + 9 {
    label = css(".tick:nth-child({at}) small")
    if not tab.is_visible(label) { continue }
    box = tab.bounding_box(label)
    expect box.x >= right + 2.0
    right = box.x + box.width
    shown.append(tab.texts(label))
  }

  shown
}

test "on a phone, the time labels don't touch on the day that the clocks go forward" {
  set_time_limit(120s)
  tab = open_page()
  add_roof(tab, "Ash", "Start (local),Wh\n2026-03-29 12:00,5\n2026-03-29 12:15,5")
  expect clear_labels(tab)[..3] == ["00:00", "03:00", "06:00"]
  tab.resize(360, 740)
  expect clear_labels(tab).size >= 7
}

// Between them, these put two labels an hour, two hours and two and a half hours apart.
test "no two time labels touch on the day of a clock change, at any width" {
  set_time_limit(120s)
  (zone, date) = each(("athens", "2026-10-25"), ("london", "2026-03-29"), ("howe", "2026-10-04"))
  tab = open_page()
  add_roof(tab, "Ash", "Start (local),Wh\n{date} 12:00,5\n{date} 12:15,5")
  tab.type("Time zone", zone)
  tab.press("enter")
  for width in [360, 480, 710, 900, 1220] {
    tab.resize(width, 740)
    expect clear_labels(tab).size >= 7 and tab.count(css(".change")) == 1
  }
}
