// A heading that names a roof's clock, against what its daylight seems to say.
import math { pi }
import test_tabs { css }
import ../chain { as_suggested, suggestions_for }
import ../example { Plant, Sky }
import ../helpers { berlin, midnight, plain_stamp, shifted_by }
import ../reading/sheet { Sheet }
import ../rules/convention { Convention, Timebase }
import ../rules/wall_clock { day_minutes, hour }
import ../steps { downloaded, open_page, paste_roof }

// A clear day's output at an hour, from a sun that shines between two others.
fn arc(hours: F64, from: F64, to: F64) -> F64 {
  if from < hours < to { (pi * (hours - from) / (to - from)).sin() } else { 0.0 }
}

fn east(hours: F64) -> F64 {
  150.0 * arc(hours, 5.0, 21.5) + 1000.0 * arc(hours, 5.0, 17.0)
}

fn south(hours: F64) -> F64 {
  150.0 * arc(hours, 5.0, 21.5) + 1000.0 * arc(hours, 7.0, 19.5)
}

// Each day has the same stamps, whatever the clocks do.
fn text_of(heading: Str, date: Str, days: Int, output: fn(F64) -> F64, step: Int = 15) -> Text {
  lines = List.filled_by(days * day_minutes / step, at => {
    energy = output(F64(at * step % day_minutes) / F64(hour))
    "{plain_stamp(midnight(date) + at * step)},{energy.to_fixed(0)}"
  })

  "{heading},Energy (Wh)\n{lines.join("\n")}"
}

fn sheet_of(heading: Str, date: Str, days: Int, output: fn(F64) -> F64, step: Int = 15) -> Sheet {
  Sheet.parse(text_of(heading, date, days, output, step: step))
}

test "a roof that faces east keeps its heading's clock beside one that faces south" {
  sheets = [
    sheet_of("Start (local)", "2026-07-01", 7, east),
    sheet_of("Start (local)", "2026-07-01", 7, south),
  ]
  found = suggestions_for(sheets, berlin())
  expect found.all(it => it.timebase.choice == :local)
  spans = shifted_by(sheets[0], as_suggested(found[0]), berlin()).spans
  expect spans.first_where(span => span.start == midnight("2026-07-02") + 9 * hour)?.energy
    == 1_136_000
}

test "a roof that's headed UTC+1 isn't in universal time" {
  sheet = sheet_of("Start (UTC+1)", "2026-10-20", 10, hours => 1000.0 * arc(hours, 6.0, 16.0))
  expect suggestions_for([sheet], berlin())[0].timebase.choice == :winter
}

// Each heading, and the clocks that it leaves open.
const headings: List<(Text, List<Timebase>)> = [
  ("Start", [:local, :universal, :winter]),
  ("Start (local)", [:local]),
  ("Ortszeit", [:local]),
  ("Local time (UTC+2)", [:local]),
  ("Start (UTC)", [:universal]),
  ("Date-time GMT", [:universal]),
  ("Start (UTC+00:00)", [:universal]),
  ("Time UTC - 15 min", [:universal]),
  ("Start (UTC+1)", [:local, :winter]),
  ("Start [GMT + 02:00]", [:local, :winter]),
  ("Time (UTC−5)", [:local, :winter]),
  ("Time (UTC+00:30)", [:local, :winter]),
  ("Time (+01:00)", [:local, :winter]),
]

// How many hours a clock is behind local time in July.
table hours_behind(timebase: Timebase) -> F64 {
  :local     => 0.0
  :winter    => 1.0
  :universal => 2.0
}

// `kept` is the clock that its logger really keeps.
data Drawn { heading: u8, kept: Timebase, faces_east: Bool }

fn Drawn.open_clocks(self) -> List<Timebase> { headings[@heading % headings.size].1 }

fn Drawn.sheet(self, days: Int, step: Int) -> Sheet {
  sheet_of(headings[@heading % headings.size].0, "2026-07-01", days, hours => {
    local = hours + hours_behind(@kept)
    if @faces_east { east(local) } else { south(local) }
  }, step: step)
}

test "away from a clock change, no roof is suggested a clock that its heading rules out" (
  roofs: (Drawn, Drawn?, Drawn?),
  more_days: u8,
  is_hourly: Bool,
) {
  set_time_limit(120s)
  drawn = [some(roofs.0), roofs.1, roofs.2].filter_map(it => it)
  sheets = drawn.map(it => it.sheet(1 + more_days % 8, if is_hourly { 60 } else { 15 }))
  for at, found in suggestions_for(sheets, berlin()) {
    expect drawn[at].open_clocks().has(found.timebase.choice)
  }
}

fn south_roof(heading: Str, kept: Timebase, step: Int = 15) -> Sheet {
  sheet_of(heading, "2026-07-01", 8, hours => south(hours + hours_behind(kept)), step: step)
}

test "a heading is called a guess just if the daylight disagrees with it" {
  (local, universal) = ("Start (local)", "Start (UTC)")
  cases: List<(List<Sheet>, List<Bool>)> = [
    ([south_roof(local, :local)], [false]),
    ([south_roof(local, :local), south_roof(universal, :universal)], [false, false]),
    ([south_roof(local, :universal)], [true]),
    ([south_roof(universal, :local), south_roof(universal, :local)], [true, true]),
    // The curves can't say which of the two is an hour out.
    ([south_roof(local, :local), south_roof(local, :winter)], [true, true]),
  ]
  for (sheets, guesses) in cases {
    expect suggestions_for(sheets, berlin()).map(it => it.timebase.is_guess) == guesses
  }
}

test "a heading that the curves disagree with makes nothing else wrong, unless that's a guess" {
  step = each(15, 30, 60)
  for found in suggestions_for(
    [east, south].map(facing => sheet_of("Start (local)", "2026-07-01", 8, facing, step: step)),
    berlin(),
  ) {
    expect found.edge.choice == :start
  }

  for heading in ["Start (local)", "Time (local)"] {
    pair = [Timebase.local, :winter].map(kept => south_roof(heading, kept, step: step))
    expect suggestions_for(pair, berlin()).all(it => it.edge.choice == :start)
  }

  sheets = ["Start (UTC)", "Start"].map(heading => south_roof(heading, :local, step: step))
  found = suggestions_for(sheets, berlin())[1].timebase
  expect found.choice == :local or found.is_guess
}

test "written offsets and a clock change still overrule a heading" {
  for (heading, timebase, pattern, sleeps_at_night) in [
    ("Start (local)", Timebase.universal, "%FT%TZ,", false),
    ("Start (UTC+1)", Timebase.universal, "%FT%TZ,", false),
    ("Start (UTC)", Timebase.local, "%FT%T,", false),
    ("Start (local)", Timebase.universal, "%FT%T,", true),
  ] {
    gym = example.plants[0]
    convention = Convention { ..gym.convention, timebase }
    plant = Plant { ..gym, heading: "{heading},Wh", convention, pattern, sleeps_at_night }
    sky = Sky(berlin(), example.first_day, example.day_count, 1)
    sheets = [plant, example.plants[2]].map(it => Sheet.parse(it.export(sky, berlin())))
    expect suggestions_for(sheets, berlin())[0].timebase.choice == timebase
  }
}

test "a card says when the daylight disputes its heading, and a choice overrules it"
    with test_tabs {
  set_time_limit(120s)
  tab = open_page()
  paste_roof(tab, "East", text_of("Start (local)", "2026-07-01", 7, east))
  paste_roof(tab, "South", text_of("Start (local)", "2026-07-01", 7, south))
  clocks = css("select[aria-label^=Clock] option:checked")
  expect tab.texts(clocks) == ["Local time", "Local time"]
  badges = tab.texts(css(".part .badge"))
  expect badges[1] == "A guess" and badges[4] == "Suggested"
  expect tab.texts(css(".why"))[1]
    == "Its heading says “Start (local)”. But its daylight would fit another clock better. Confirm"

  tab.type("Clock of East", "Universal time (UTC)")
  expect tab.texts(css(".why"))[1] == "The page suggests “Local time”. Use that"
  expect tab.texts(clocks) == ["Universal time (UTC)", "Local time"]
  expect downloaded(tab).any(
    it => it.starts_with("quarter hour,2026-07-02,13:00,UTC+02:00,2026-07-02T11:00Z,1,1136.000,")
  )
}
