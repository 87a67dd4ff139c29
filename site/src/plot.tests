import ./helpers { berlin, export_of, shifted_by }
import ./reading/sheet { Sheet }
import ./rules/alignment { Input }
import ./rules/convention { Convention }

// Two roofs in UTC, stamped at the end. The first has no reading for 11:15 to 11:30 local time.
fn two_roofs(date: Str) -> Alignment {
  convention = Convention { unit: :watts, timebase: :universal, edge: :end }
  inputs = ["10:15=400 10:45=800 11:00=800", "10:15=100 10:30=150 10:45=200 11:00=200"].map(
    text => Input {
      spans: shifted_by(Sheet.parse(export_of(date, text)), convention, berlin()).spans,
    }
  )
  alignment.align(inputs, berlin(), 1)
}

test "each stage draws a reading where it then stands, on a day of 25 hours" {
  aligned = two_roofs("2026-10-25")
  (own, timeline, day) = (aligned.roofs[0], aligned.timeline, aligned.timeline.days[0])
  expect peak_watts(own, timeline, day) == 800.0
  expect outline(measured_bars(own, timeline, day, :pasted), 800.0)
    == "M675 100V56.0H690V100M705 100V12.0H720V12.0H735V100"
  for stage in [Stage.shifted, Stage.resampled, Stage.filled] {
    expect outline(measured_bars(own, timeline, day, stage), 800.0)
      == "M720 100V56.0H735V100M750 100V12.0H765V12.0H780V100"
  }

  expect estimated_bars(own, day) == [Bar { from: 735, to: 750, watts: 600.0 }]
  expect holes(aligned, 0, day, :resampled) == [(735, 750)]
    and holes(aligned, 0, day, :filled).is_empty()
  expect others_bars(aligned, 0, day).map(bar => bar.watts) == [400.0, 600.0, 800.0, 800.0]
}

test "the hours are marked where the clock shows them" {
  (autumn, spring) = (two_roofs("2026-10-25").timeline, two_roofs("2026-03-29").timeline)
  expect ticks(autumn, autumn.days[0])[..3].map(tick => tick.0) == [0, 240, 420]
  expect ticks(spring, spring.days[0])[..3].map(tick => tick.0) == [0, 120, 300]
  expect clock_change(autumn, autumn.days[0]) == (180, -60)
  expect clock_change(spring, spring.days[0]) == (120, 60)
}
