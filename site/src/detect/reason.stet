// Why the page suggests what it does.

pub type Reason =
  | written_offsets
  | repeats_hour(day: Int)
  | skips_hour(day: Int)
  | daylight_jumps(day: Int)
  | daylight_steady(day: Int)
  | heading(text: Text)
  | daylight_disagrees
  | keeps_rising
  | whole_days
  // How well its curve matches the other roofs', in percent, and the best of the other readings.
  | curves(percent: Int, runner_up: Int)
  // Where the middle of its daylight falls, in minutes of winter time.
  | midday(minute: Int)
  | peak(watts: Int)
  | usual

// One part of a suggestion. It's a guess if another choice fits the evidence nearly as well.
pub data Finding<T> { choice: T, reasons: List<Reason>, is_guess: Bool }
