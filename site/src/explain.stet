// The sentences in which the page gives its reasons.
import ./detect/reason { Reason }
import ./reading/row { Row }
import ./reading/sheet { Sheet, Unreadable, most_days }
import ./roof { Roof }
import ./rules/clash { Clash }
import ./wording

pub fn reason(why: Reason) -> Text {
  match why {
    :written_offsets => "Each stamp gives its own offset from UTC."
    :repeats_hour(day) =>
      "It repeats an hour on {wording.short_day(day)}, when the clocks went back."
    :skips_hour(day) =>
      "It skips an hour on {wording.short_day(day)}, when the clocks went forward."
    :daylight_jumps(day) => "Its daylight jumps at the clock change on {wording.short_day(day)}."
    :daylight_steady(day) =>
      "Its daylight runs on unmoved through the clock change on {wording.short_day(day)}."
    :heading(text) => "Its heading says “{text}”."
    :daylight_disagrees => "But its daylight would fit another clock better."
    :keeps_rising => "Its numbers keep rising, as a meter's do."
    :whole_days => "Read this way, it covers whole days."
    :curves(percent, runner_up) => "Its curve matches the other roofs at {percent}%, against {runner_up}% for the next best choice."
    :midday(minute) =>
      "This puts the middle of its daylight at {wording.time(minute)}, winter time."
    :peak(watts) => "This makes its peak {wording.kilowatts(watts)} kW."
    :usual => "Nothing in it says clearly. The inverter's manual should."
  }
}

pub fn clash(found: Clash, roof: Roof) -> Text {
  (line, time) = (found.row.line, wording.date_and_time(found.row.stamp))
  match found.kind {
    :repeated_hour => {
      advice = if roof.convention().timebase == :local {
        "Check the time zone. If the lines are only copies or corrections, delete the old ones."
      } else {
        "Choose local time, and check the time zone. If the lines are only copies, delete them."
      }

      "Line {line} repeats {time}, as when the clocks go back, but this clock has no room for that hour. {advice}"
    }
    :skipped_time => "Line {line} has energy at {time}, a time that this clock skipped. Choose another clock, or check the time zone."
    :two_values => "Line {line} gives a second, different reading for {time}. Edit the export, and delete the one that's wrong. Or if the line further down is right, turn on “Later lines correct earlier ones”."
    :unclear_correction => "Line {line} gives another reading for {time}, when the clocks change, and it isn't clear which line it corrects. Edit the export, and keep just the lines that are right, in order of time."
    :overlap => "Line {line} has {time}, a time that the lines above already cover, and so does the next. If two exports overlap, delete one's part of the overlap. If they're from two inverters, add them as two roofs. If the clocks went back then, check the clock and the time zone."
    :other_interval => "Line {line} has {time}, and its reading overlaps a time that the lines above already cover at another interval. If two exports overlap, delete one's part of the overlap. If they're from two inverters, add them as two roofs. If these lines are evenly spaced corrections, put each in place of its old line."
    :too_large => "Line {line} comes to more than 100 MWh. Check the unit, or delete that line."
    :over_size(watts) => "Line {line} comes to {wording.kilowatts_over(watts, roof.export.size)} kW, which is more than twice this roof's size. If it's an error code, blank it. If not, check the unit and the size."
    :falls => "Line {line} is lower than the reading before it in time, and a running total can't fall. If either is an error, blank it. If it's a new meter, add that as a second roof. A total that restarts each day can't be used."
    :one_reading => "By this clock it has just one reading, and a running total needs two. Check the clock and the time zone."
    :negative_output => "These numbers add up to less than zero, and output must be positive. They keep rising, so check whether they're a running total."
    :corrected_below_zero => "Once they're corrected, these numbers add up to less than zero, and output must be positive. Check the signs of the later lines."
  }
}

pub fn unreadable(problem: Unreadable) -> Text {
  match problem {
    :no_stamps => "No readings were found. Each line needs a date, a time and a number, as in 2026-10-25 13:15,840."
    :no_numbers => "There are times here, but no numbers beside them."
    :blank_column(heading) => "The column that you chose, “{heading}”, has no numbers here. Choose another, or check the export."
    :split_number(line) => "Line {line} has more cells than there are headings, as when a number has a comma in it. Put semicolons between the cells, or give each column a heading."
    :needs_headings(line) => "Line {line} could have a number that's cut in two at its comma, as 0,75 would be. Add a line of headings above the readings, with one for each column."
    :other_headings(line) => "Line {line} looks like the start of another export, with other headings. If its columns mean the same, delete that line. If not, add it as a roof of its own."
    :second_form(line) => "Line {line} looks like the start of another export, with another separator, or with its date and time in other columns. Write both the same way, or add it as a roof of its own."
    :other_unit(heading) => "This column is headed “{heading}”. It needs to be in W, kW, Wh or kWh."
    :mixed_marks => "Some of these numbers have a decimal point and some a decimal comma, so 1,234 could be read two ways. Write them all one way."
    :time_ranges => "These times are ranges, such as 12:00-12:15. Keep just the start of each."
    :one_reading => "It takes readings at two different times to tell how long each one lasts."
    :too_coarse(minutes) =>
      "These readings are {wording.length(minutes)} apart. They need to be hourly or finer."
    :negative_output => "These numbers add up to less than zero. Output must be positive, so turn their signs over, or choose another column."
    :mixed_stamps =>
      "Some of these stamps give an offset from UTC, and some don't. Add them as two roofs."
    :too_long =>
      "These readings cover more than {most_days} days. Look for a mistyped year, or paste fewer."
  }
}

pub fn contents(sheet: Sheet) -> Text {
  (first, last) = (sheet.first_stamp, sheet.last_stamp)
  "{sheet.rows.size.with_commas()} readings, every {wording.length(sheet.step)}, from {wording.date_and_time(first)} to {wording.date_and_time(last)}."
}

// It's none if no line was corrected.
pub fn corrected_lines(rows: [Row]) -> Text? {
  first = try rows.map(row => row.line).min()
  if rows.size == 1 {
    "Corrected: 1 line, which is line {first}."
  } else {
    "Corrected: {rows.size.with_commas()} lines, of which the first is line {first}."
  }
}

pub fn skipped_lines(lines: [Int]) -> Text {
  shown = lines[..min(lines.size, 3)].map(line => "{line}").join(", ")
  more = if lines.size > 3 { " and {(lines.size - 3).with_commas()} more" } else { "" }
  if lines.size == 1 {
    "Line {shown} has no reading."
  } else {
    "Lines {shown}{more} have no reading."
  }
}

expect skipped_lines([7]) == "Line 7 has no reading."
expect skipped_lines([1, 2, 3, 4, 5]) == "Lines 1, 2, 3 and 2 more have no reading."
