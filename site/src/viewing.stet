// Which day and which stage the page is showing.
import ./plot { Stage }
import ./rules/timeline { Timeline }
import ./rules/wall_clock { usual_quarters }

pub var stage = Stage.filled
var chosen_day: Int? = none

pub fn show_stage(chosen: Stage) { @stage = chosen }
pub fn show_day(number: Int) { @chosen_day = number }

// Shows a day from further down the page.
pub fn jump_to(number: Int) {
  show_day(number)
  Window.scroll_into_view("chart")
}

// The position in the timeline's days of the one to show. Until one of them is chosen, that's the
// first with a clock change, or else the middle one.
pub fn day_index(timeline: Timeline) -> Int {
  timeline.days.find_where(day => day.number == @chosen_day)
    else timeline.days.find_where(day => day.size() != usual_quarters)
    else (timeline.days.size - 1) / 2
}
