const noon = 20_751 * day_minutes + 12 * hour  // 25 October 2026

test "the usual ways to write a time are read" {
  for text in [
    "2026-10-25 12:00",
    "2026-10-25T12:00:00.000",
    "25.10.2026 12:00",
    "25/10/26, 12:00 PM",
    "2026/10/25 11:59:59",
  ] {
    expect Stamp.parse(text, :day_first) == Stamp { minute: noon }
  }

  expect Stamp.parse("10/25/2026 12:15 AM", :month_first) == Stamp { minute: noon - 705 }
  expect Stamp.parse("10/25/2026 1:15 pm", :month_first) == Stamp { minute: noon + 75 }
  expect Stamp.parse("10/25/2026 11:59:59 AM", :month_first) == Stamp { minute: noon }
  expect Stamp.parse("10/25/2026 11:59:59 PM", :month_first) == Stamp { minute: noon + 720 }
  expect Stamp.parse("2026-10-25 24:00", :day_first) == Stamp { minute: noon + 720 }
}

test "a stamp keeps the offset that it's written with" {
  for text in ["2026-10-25T12:00:00Z", "2026-10-25 12:00 UTC", "1792929600", "1792929600000"] {
    expect Stamp.parse(text, :day_first) == Stamp { minute: noon, offset: 0 }
  }

  expect Stamp.parse("2026-10-25T12:00+05:30", :day_first) == Stamp { minute: noon, offset: 330 }
  expect Stamp.parse("2026-10-25 12:00:00 -0700", :day_first)
    == Stamp { minute: noon, offset: -420 }
}

test "what isn't a time is refused" {
  for text in [
    "",
    "Time",
    "2026-10-25",
    "2026-02-30 10:00",
    "2026-10-25 24:15",
    "2026-10-25 10:60",
    "1999-12-31 10:00",
    "2026-10-25 13:00 PM",
    "2026-10-25 10:00 EST",
  ] {
    expect Stamp.parse(text, :day_first) is none
  }
}

test "no text makes it panic" (text: Text, order: DateOrder) {
  _ = Stamp.parse(text, order)
  _ = Stamp.parse("2026-10-25 {text}", order)
  _ = Stamp.parse("2026-10-25 10:00{text}", order)
}
