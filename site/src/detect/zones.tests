// The suggestions around the world, and not only in the example's zone.
import ../chain { as_suggested, suggestions_for }
import ../example { Plant, Site, Sky }
import ../helpers { midnight, shifted_by }
import ../reading/sheet { Sheet }
import ../rules/convention { Convention, Edge, Timebase }
import ../rules/wall_clock { WallClock, day_minutes }

// India and Nepal don't change their clocks, and borrow Europe's dates.
table Town  | zone_name: Str        | latitude: F64 | longitude: F64 | forward: Str | back: Str {
  kassel    | "Europe/Berlin"       | 51.3          | 9.5            | "2025-03-30" | "2025-10-26"
  london    | "Europe/London"       | 51.5          | -0.1           | "2025-03-30" | "2025-10-26"
  vigo      | "Europe/Madrid"       | 42.2          | -8.7           | "2025-03-30" | "2025-10-26"
  athens    | "Europe/Athens"       | 38.0          | 23.7           | "2025-03-30" | "2025-10-26"
  boston    | "America/New_York"    | 42.4          | -71.1          | "2025-03-09" | "2025-11-02"
  oakland   | "America/Los_Angeles" | 37.8          | -122.3         | "2025-03-09" | "2025-11-02"
  st_johns  | "America/St_Johns"    | 47.6          | -52.7          | "2025-03-09" | "2025-11-02"
  havana    | "America/Havana"      | 23.1          | -82.4          | "2025-03-09" | "2025-11-02"
  santiago  | "America/Santiago"    | -33.4         | -70.7          | "2025-09-07" | "2025-04-06"
  adelaide  | "Australia/Adelaide"  | -34.9         | 138.6          | "2025-10-05" | "2025-04-06"
  lord_howe | "Australia/Lord_Howe" | -31.6         | 159.1          | "2025-10-05" | "2025-04-06"
  auckland  | "Pacific/Auckland"    | -36.8         | 174.8          | "2025-09-28" | "2025-04-06"
  pune      | "Asia/Kolkata"        | 18.5          | 73.9           | "2025-03-30" | "2025-10-26"
  kathmandu | "Asia/Kathmandu"      | 27.7          | 85.3           | "2025-03-30" | "2025-10-26"
}

fn Town.zone(self) -> WallClock { WallClock.named(@zone_name) else panic("that's a zone") }

// The ten days around each clock change, and in either season.
fn Town.skies(self) -> List<Sky> {
  site = Site { latitude: @latitude, longitude: @longitude }
  [@forward, @back, "2025-07-10", "2025-01-10"].map(
    date => Sky(@zone(), midnight(date) / day_minutes - 5, 10, 1, site: site)
  )
}

// Two clocks are as good as each other if they give the same times, as in a London winter.
fn times(sheet: Sheet, convention: Convention, zone: WallClock) -> List<Int>? {
  shifted = shifted_by(sheet, convention, zone) catch _ { return none }
  shifted.spans.map(span => span.start)
}

fn lone_roof(timebase: Timebase, edge: Edge, step: Int, sleeps_at_night: Bool) -> Plant {
  convention = Convention { unit: :watts, timebase, edge }
  Plant {
    name: "",
    peak_watts: 5000.0,
    facing: 20.0,
    convention,
    step,
    heading: "t,W",
    sleeps_at_night,
  }
}

test "the example's roofs are put at their true times, wherever they're moved to" {
  set_time_limit(120s)
  town = each(Town.all)
  zone = town.zone()
  for sky in town.skies() {
    sheets = example.plants.map(plant => Sheet.parse(plant.export(sky, zone)))
    for at, found in suggestions_for(sheets, zone) {
      truth = example.plants[at].convention
      expect found.unit.choice == truth.unit and found.edge.choice == truth.edge
      expect times(sheets[at], as_suggested(found), zone)
        == (times(sheets[at], truth, zone) else panic("it's read by its own convention"))
    }
  }
}

test "a roof by itself is either read rightly, or told that it's a guess" {
  set_time_limit(120s)
  town = each(Town.all)
  (zone, skies) = (town.zone(), town.skies())
  for timebase in Timebase.all {
    for edge in Edge.all {
      for (step, sleeps_at_night) in [
        (15, false), (15, true), (30, false), (30, true), (60, false), (60, true),
      ] {
        plant = lone_roof(timebase, edge, step, sleeps_at_night)
        for sky in skies {
          sheet = Sheet.parse(plant.export(sky, zone))
          found = suggestions_for([sheet], zone)[0]
          suggested = Convention { ..plant.convention, timebase: found.timebase.choice }
          expect found.timebase.is_guess
            or times(sheet, suggested, zone) == times(sheet, plant.convention, zone)
          expect found.edge.is_guess or found.edge.choice == edge
        }
      }
    }
  }
}

test "a local roof's clock change and whole days leave nothing to guess" {
  set_time_limit(120s)
  town = each(Town.all.filter(it => it is not :pune | :kathmandu))
  plant = lone_roof(:local, each(Edge.all), 15, false)
  for sky in town.skies()[..2] {
    found = suggestions_for([Sheet.parse(plant.export(sky, town.zone()))], town.zone())[0]
    expect as_suggested(found) == plant.convention
    expect not found.timebase.is_guess
    expect not found.edge.is_guess
  }
}

test "roofs that keep one clock are either read rightly, or told that it's a guess" {
  set_time_limit(120s)
  town = each(Town.all)
  (zone, skies) = (town.zone(), town.skies())
  for timebase in Timebase.all {
    plants = [
      lone_roof(timebase, :start, 15, true),
      lone_roof(timebase, :end, 15, false),
      lone_roof(timebase, :start, 30, false),
    ]
    for sky in skies {
      sheets = plants.map(plant => Sheet.parse(plant.export(sky, zone)))
      for count in 2..=sheets.size {
        for at, found in suggestions_for(sheets[..count], zone) {
          suggested = Convention { ..plants[at].convention, timebase: found.timebase.choice }
          expect found.timebase.is_guess
            or times(sheets[at], suggested, zone) == times(sheets[at], plants[at].convention, zone)
        }
      }
    }
  }
}
