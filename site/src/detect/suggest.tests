import ../chain { as_suggested, suggestions_for }
import ../example { Plant, Sky }
import ../helpers { as_running_total, berlin, export_of, midnight }
import ../rules/convention { Convention }
import ../rules/wall_clock { day_minutes }

fn suggested(plants: [Plant], date: Str, days: Int, seed: Int) -> List<Suggestion> {
  sky = Sky(berlin(), midnight(date) / day_minutes, days, seed)
  suggestions_for(plants.map(plant => Sheet.parse(plant.export(sky, berlin()))), berlin())
}

test "the example's conventions are found, in any weather and at either clock change" {
  set_time_limit(120s)
  date = each("2026-10-20", "2026-03-24")
  for seed in 0..5 {
    found = suggested(example.plants, date, 10, seed)
    expect found.map(as_suggested) == example.plants.map(plant => plant.convention)
    expect not found.any(it => it.timebase.is_guess or it.edge.is_guess or it.unit.is_guess)
  }
}

// It gives no clue of its own, since it's silent at night and its heading says nothing of time.
fn quiet(timebase: Timebase, edge: Edge, step: Int, facing: F64) -> Plant {
  convention = Convention { unit: :watts, timebase, edge }
  Plant {
    name: "",
    peak_watts: 4000.0,
    facing,
    convention,
    step,
    heading: "t,W",
    sleeps_at_night: true,
  }
}

test "in summer the curves alone find a roof's clock and edge, whichever way it faces" {
  set_time_limit(120s)
  plant = quiet(
    each(Timebase.local, Timebase.universal, Timebase.winter),
    each(Edge.start, Edge.end),
    each(10, 15),
    each(-80.0, 80.0),
  )
  known = Plant { ..example.plants[0], heading: "Start (local),Wh" }
  found = suggested([known, plant], "2026-07-01", 5, 3)[1]
  expect as_suggested(found) == plant.convention
  expect found.timebase.reasons is [:curves(_, _)] and found.edge.reasons is [:curves(_, _)]
}

test "an edge that nothing shows is called a guess" {
  twins = [quiet(:local, :end, 15, 0.0), quiet(:local, :end, 15, 20.0)]
  expect suggested(twins, "2026-07-01", 5, 1).all(it => it.edge.is_guess)
  expect suggested(twins[..1], "2026-07-01", 5, 1)[0].edge.is_guess
}

test "a roof by itself gets the clock that puts the sun overhead at noon" {
  plant = quiet(each(Timebase.local, Timebase.universal), :start, 15, 0.0)
  found = suggested([plant], "2026-07-01", 5, 1)[0].timebase
  expect found.choice == plant.convention.timebase and found.reasons is [:midday(_)]
}

test "roofs with no daylight or no days in common still get suggestions" {
  sheets = [
    export_of("2026-01-05", "01:00=0 01:15=0"),
    export_of("2026-07-05", "12:00Z=5 12:15Z=6"),
  ].map(text => Sheet.parse(text))
  expect suggestions_for(sheets, berlin()).map(it => it.timebase.choice) == [:local, :universal]
  expect suggestions_for([], berlin()).is_empty()
}

test "two roofs that are an hour out together don't vouch for each other" {
  twins = [quiet(:winter, :end, 15, 70.0), quiet(:winter, :start, 30, 80.0)].map(plant => Plant {
    ..plant,
    sleeps_at_night: false,
  })

  for found in suggested(twins, "2026-07-01", 10, 1) {
    expect found.timebase.is_guess or found.timebase.choice == :winter
  }
}

test "a choice is never its own suggestion's reason, and confirming a guess changes no choice" {
  plants = [quiet(:local, :end, 15, 0.0), quiet(:local, :end, 15, 20.0)]
  sky = Sky(berlin(), midnight(each("2026-01-10", "2026-07-01")) / day_minutes, 7, 1)
  comparison = Comparison(plants.map(plant => Sheet.parse(plant.export(sky, berlin()))), berlin(), [
    false, false,
  ])
  before = comparison.suggest([Known {}, Known {}])
  for timebase in Timebase.all {
    expect comparison.suggest([Known { timebase }, Known {}])[0].timebase == before[0].timebase
  }

  confirmed = Known { timebase: before[0].timebase.choice, edge: before[0].edge.choice }
  after = comparison.suggest([confirmed, Known {}])
  expect after.map(as_suggested) == before.map(as_suggested)
  expect before[1].edge.is_guess and not after[1].edge.is_guess
}

// One faces east, and the other west with hourly readings, so they have little in common.
fn unlike_pair() -> List<Plant> {
  [quiet(:local, :start, 15, -60.0), quiet(:universal, :end, 60, 60.0)]
}

test "a chance match over two winter days isn't taken as certain" {
  found = suggested(unlike_pair(), "2026-01-10", 2, 39)[0].timebase
  expect found.is_guess or found.choice == :local
}

test "however few its days, a roof is either read rightly or told that it's a guess" {
  set_time_limit(120s)
  (date, days) = (each("2026-01-10", "2026-07-01"), each(1, 2, 3, 5, 7))
  for seed in 0..50 {
    found = suggested(unlike_pair(), date, days, seed)[0]
    expect found.timebase.is_guess or found.timebase.choice == :local
    expect found.edge.is_guess or found.edge.choice == :start
  }
}

fn meter(timebase: Timebase, sleeps_at_night: Bool) -> Plant {
  convention = Convention { unit: :watt_hours, timebase, edge: :end }
  Plant {
    ..quiet(timebase, :end, 15, 40.0),
    convention,
    heading: "t,Wh",
    sleeps_at_night,
    outages: [(2 * day_minutes + 700, 180)],
  }
}

test "the curves find a running total's clock by its rises, whatever edge was once chosen" {
  set_time_limit(120s)
  plant = meter(each(Timebase.all), each(false, true))
  sky = Sky(berlin(), midnight("2026-07-01") / day_minutes, 8, 3)
  known = Plant { ..example.plants[0], heading: "Start (local),Wh" }
  sheets = [known.export(sky, berlin()), as_running_total(plant.export(sky, berlin()))].map(
    text => Sheet.parse(text)
  )
  comparison = Comparison(sheets, berlin(), [false, true])
  found = comparison.suggest([Known {}, Known {}])[1]
  expect found.unit.choice == :total_watt_hours
  expect found.timebase.choice == plant.convention.timebase and not found.timebase.is_guess
  as_energy = suggestions_for([sheets[0], Sheet.parse(plant.export(sky, berlin()))], berlin())[1]
  expect found.timebase.reasons is [:curves(percent, _)]
    and as_energy.timebase.reasons is [:curves(expected, _)]
    and percent == expected
  expect comparison.suggest([Known {}, Known { edge: :end }])[1].timebase == found.timebase
}

test "a running total shows its clock at a clock change, as any roof does" {
  set_time_limit(120s)
  plant = Plant {
    ..meter(each(Timebase.local, Timebase.universal), each(false, true)),
    step: each(15, 60),
  }

  sky = Sky(berlin(), midnight(each("2026-10-20", "2026-03-24")) / day_minutes, 10, 1)
  text = plant.export(sky, berlin())
  [own, total] = [text, as_running_total(text)].map(
    it => suggestions_for([Sheet.parse(it)], berlin())[0].timebase
  ) else panic("there are two")
  expect total.choice == plant.convention.timebase and total == own
}
