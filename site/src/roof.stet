// A roof on the page: what was pasted, what the treasurer chose, and what came of the two.
import json { Json }
import ./detect/suggest { Suggestion }
import ./reading/sheet { Sheet }
import ./reading/stamp { DateOrder }
import ./rules/alignment { Alignment, Input }
import ./rules/convention { Convention, Edge, Timebase, Unit }
import ./rules/correction_promises
import ./rules/corrections { Corrections }
import ./rules/end_to_end { Journey }
import ./rules/first_stage { Standing, keeps_promises }
import ./rules/roof_size { RoofSize }
import ./rules/row_promises
import ./rules/shift { Shifted }
import ./rules/wall_clock { WallClock }

// An export as it was pasted. `number` gives the roof its place in the list, and its color.
pub data Source {
  number: Int,
  name: Text,
  text: Text,
  column: Int? = none,
  order: DateOrder? = none,
  size: RoofSize? = none,
}

pub Source is Json

// The first four are none while the page's suggestion stands. `neighbor` is a roof's id.
pub data Choices {
  unit: Unit? = none,
  timebase: Timebase? = none,
  edge: Edge? = none,
  neighbor: Text? = none,
  later_lines_correct: Bool = false,
}

pub Choices is Json

pub data Export { key id: Text, name: Text, color: Int, size: RoofSize?, sheet: Sheet }

const color_count = 6

pub fn Source.read(self, id: Str) -> Export? {
  sheet = Sheet.parse(@text, column: @column, order: @order) catch _ { return none }
  Export { id, name: @name, color: @number.floor_mod(color_count), size: @size, sheet }
}

// It has no `corrections` unless its later lines correct its earlier ones.
pub data Roof {
  export: Export,
  suggestion: Suggestion,
  choices: Choices,
  corrections: Corrections?,
  standing: Standing,
}

pub fn Roof.new(export: Export, suggestion: Suggestion, choices: Choices, zone: WallClock) -> Roof {
  claim result.export == export and result.choices == choices
  claim result.is_shifted_by(zone)

  // The stages get every row, unless later lines are to correct earlier ones.
  claim if not choices.later_lines_correct { result.corrections is none }
  claim if choices.later_lines_correct and not result.is_held_back() {
    result.corrections is some(made)
      and correction_promises.are_kept(made, export.sheet, result.convention(), zone)
  }

  // `Sheet.read` has seen to this for any other export.
  claim if export.sheet.keeps_rising and not result.convention().unit.is_total {
    result.is_held_back() or export.sheet.rows.sum(row => row.figure) >= 0
  }

  convention = choices.convention(suggestion)
  (corrections, standing) =
    first_stage.run(export.sheet, convention, zone, export.size, choices.later_lines_correct)
  Roof { export, suggestion, choices, corrections, standing }
}

// The export's sheet, less any lines that later ones replace.
pub fn Roof.counted(self) -> read Sheet { first_stage.counted(@export.sheet, @corrections) }

// The parts of the convention that the treasurer hasn't overruled are as suggested. A running
// total has no edge to choose, since each rise starts at a stamp.
fn Choices.convention(self, suggestion: Suggestion) -> Convention {
  unit = @unit else suggestion.unit.choice
  Convention {
    unit,
    timebase: @timebase else suggestion.timebase.choice,
    edge: if unit.is_total { :start } else { @edge else suggestion.edge.choice },
  }
}

pub fn Roof.convention(self) -> Convention { @choices.convention(@suggestion) }
pub fn Roof.is_held_back(self) -> Bool { @standing is :held_back(_) }

pub spec fn Roof.is_shifted_by(self, zone: WallClock) -> Bool {
  if @standing is :shifted(shifted) {
    keeps_promises(shifted, @counted(), @export.size, @convention(), zone)
  } else {
    true
  }
}

// Each row that was pasted is just one of these: a reading that the table is made from, a line that
// the card counts as left out, or one that it counts as corrected.
pub proof fn every_row_is_used_or_counted(
  roof: Roof,
  shifted: Shifted,
  found: Corrections,
  zone: WallClock,
) {
  require roof.is_shifted_by(zone) and roof.standing == :shifted(shifted)
  require roof.corrections == some(found)
    and correction_promises.are_kept(found, roof.export.sheet, roof.convention(), zone)

  spec used = if shifted.meter is some(meter) {
    meter.readings.map(it => it.row)
  } else {
    shifted.spans.map(span => span.row)
  }

  claim is_permutation(
    used + shifted.left_out + found.copies + found.corrected,
    roof.export.sheet.rows,
  )

  prove keeps_promises(shifted, found.sheet, roof.export.size, roof.convention(), zone)
  prove row_promises.placed_of(shifted.spans, roof.convention().edge).map(it => it.row)
    == shifted.spans.map(span => span.row)
}

// The table for roofs of which none is held back. `limit` is the longest gap to fill, in quarter
// hours.
pub fn align(roofs: [Roof], zone: WallClock, limit: Int) -> Alignment {
  claim if succeeds {
    result.roofs.size == roofs.size and every at, roof in roofs {
      if roof.is_shifted_by(zone) and roof.standing is :shifted(shifted) {
        Journey {
          sheet: roof.counted(),
          convention: roof.convention(),
          size: roof.export.size,
          limit,
          shifted,
          column: result.roofs[at],
          timeline: result.timeline,
        }.keeps_promises()
      }
    }
  }

  alignment.align(inputs(roofs), zone, limit)
}

// A chosen neighbor that isn't among these roofs gives way to the best match.
fn inputs(roofs: [Roof]) -> List<Input> {
  claim result.size == roofs.size
  claim every at, roof in roofs {
    roof.standing is :shifted(shifted)
      and result[at].spans == shifted.spans
      and result[at].outages == shifted.meter?.outages
  }

  claim every at, roof in roofs {
    if result[at].neighbor is some(other) {
      0 <= other < roofs.size and roofs[other].export.id == roof.choices.neighbor
    }
  }

  roofs.map(roof => {
    :shifted(shifted) = roof.standing else panic("a roof that's held back isn't aligned")
    Input {
      spans: shifted.spans,
      outages: shifted.meter?.outages,
      neighbor: roofs.find_where(other => other.export.id == roof.choices.neighbor),
    }
  })
}
