import ../example { Plant, Sky }
import ../helpers { berlin, export_of, midnight }
import ../rules/convention { Convention }

fn reasons(
  date: Str,
  timebase: Timebase,
  edge: Edge,
  step: Int,
  sleeps_at_night: Bool = false,
) -> List<Reason> {
  convention = Convention { unit: :watts, timebase, edge }
  plant = Plant {
    name: "",
    peak_watts: 5000.0,
    facing: 30.0,
    convention,
    step,
    heading: "t,W",
    sleeps_at_night,
  }

  sky = Sky(berlin(), midnight(date) / day_minutes - 3, 7, 1)
  clock_clues(Sheet.parse(plant.export(sky, berlin())), berlin()).map(clue => clue.reason)
}

const autumn = 20_751
const spring = 20_541

test "local time repeats an hour in autumn and skips one in spring" {
  (edge, step) = (each(Edge.start, Edge.end), each(5, 15, 60))
  expect reasons("2026-10-25", :local, edge, step) == [:repeats_hour(autumn)]
  expect reasons("2026-03-29", :local, edge, step) == [:skips_hour(spring)]
}

test "with the night left out, it's the daylight that jumps" {
  step = each(5, 15, 60)
  expect reasons("2026-10-25", :local, :start, step, sleeps_at_night: true)
    == [:daylight_jumps(autumn)]
  expect reasons("2026-03-29", :local, :end, step, sleeps_at_night: true)
    == [:daylight_jumps(spring)]
}

test "the other clocks run straight through" {
  (timebase, step) = (each(Timebase.universal, Timebase.winter), each(5, 15, 60))
  expect reasons("2026-10-25", timebase, :start, step) == [:daylight_steady(autumn)]
  expect reasons("2026-03-29", timebase, :end, step) == [:daylight_steady(spring)]
  expect reasons("2026-07-01", timebase, :end, step).is_empty()
}

fn edges(text: Str) -> List<Edge> {
  edge_clues(Sheet.parse(text), berlin(), berlin()).flat_map(clue => clue.choices)
}

test "a heading, or the ends of a whole day, give away the edge" {
  expect edges("Interval ending,W\n" + export_of("2026-07-01", "12:00=1 12:15=1")) == [:end]
  expect edges("Weekend,W\n" + export_of("2026-07-01", "12:00=1 12:15=1")).is_empty()
  expect edges(export_of("2026-07-01", "00:00=1 00:15=1 00:30=1 23:45=1")) == [:start]
  expect edges(export_of("2026-07-01", "00:15=1 00:30=1 00:45=1 24:00=1")) == [:end]
}
