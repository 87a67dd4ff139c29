// The gaps that the treasurer should know of, and what became of each.
import fields
import ./rules/alignment { Alignment }
import ./rules/fill { Outcome }
import ./rules/wall_clock { quarter_hour }

// `start` is an instant, and `day` is the one on which the gap first misses daylight. Only a
// running total's gap that was left empty has `unplaced`.
pub data GapRow {
  id: Text,
  roof: Text,
  start: Int,
  minutes: Int,
  outcome: Text,
  is_filled: Bool,
  estimated: Int,
  unplaced: Int?,
  day: Int,
}

pub GapRow is fields.Fields

// `at_night` counts the gaps that were left empty in the dark, which aren't among the rows.
pub data GapList { rows: List<GapRow>, at_night: Int }

pub fn GapList.new(aligned: Alignment, names: [Text]) -> GapList {
  var rows = List<GapRow>(), at_night = 0
  for at, roof in aligned.roofs {
    for (gap, outcome) in roof.gaps {
      first_light = aligned.is_night[gap.from..gap.to].find(false)
      is_filled = outcome.is_filled()
      if first_light is none and not is_filled {
        at_night += 1
        continue
      }

      rows.push(GapRow {
        id: "{at}-{gap.from}",
        roof: names[at],
        start: aligned.timeline.instant_at(gap.from),
        minutes: gap.size() * quarter_hour,
        outcome: describe(outcome, names),
        is_filled,
        estimated: roof.entries[gap.from..gap.to].sum(entry => entry.estimated),
        unplaced: if is_filled { none } else { roof.unplaced_in(gap.from, gap.to) },
        day: aligned.timeline.days[
          aligned.timeline.day_index(gap.from + (first_light else 0))
        ].number,
      })
    }
  }

  GapList { rows, at_night }
}

fn describe(outcome: Outcome, names: [Text]) -> Text {
  match outcome {
    :filled(neighbor) => "Filled from {names[neighbor]}"
    :evenly => "Filled evenly"
    :too_long => "Empty: over the limit"
    :no_neighbor => "Empty: no neighbor to go by"
  }
}

pub fn GapList.summary(self) -> Text {
  filled = @rows.count(row => row.is_filled)
  listed =
    "{filled.with_noun("gap", "gaps")} filled, and {@rows.size - filled} left empty in daylight."
  if @at_night == 0 { listed } else { "{listed} Not listed: {@at_night} left empty at night." }
}
