// A roof on the page: what was pasted, what the treasurer chose, and what came of the two.
import json { Json }
import ./detect/suggest { Suggestion }
import ./reading/sheet { Sheet }
import ./reading/stamp { DateOrder }
import ./rules/alignment { Input }
import ./rules/convention { Convention, Edge, Timebase, Unit }
import ./rules/shift { Clash, Shifted }
import ./rules/wall_clock { WallClock }

// An export as it was pasted. `number` gives the roof its place in the list, and its color.
pub data Source {
  number: Int,
  name: Text,
  text: Text,
  column: Int? = none,
  order: DateOrder? = none,
}

pub Source is Json

// Each is none while the page's suggestion stands. `neighbor` is a roof's id.
pub data Choices {
  unit: Unit? = none,
  timebase: Timebase? = none,
  edge: Edge? = none,
  neighbor: Text? = none,
}

pub Choices is Json

pub data Export { key id: Text, name: Text, color: Int, sheet: Sheet }

const color_count = 6

pub fn Source.read(self, id: Str) -> Export? {
  sheet = Sheet.parse(@text, column: @column, order: @order) catch _ { return none }
  Export { id, name: @name, color: @number.floor_mod(color_count), sheet }
}

// A roof that's held back isn't on the timeline, since it would lose a reading there.
pub type Standing = shifted(Shifted) | held_back(Clash)

pub data Roof { export: Export, suggestion: Suggestion, choices: Choices, standing: Standing }

pub fn Roof.new(export: Export, suggestion: Suggestion, choices: Choices, zone: WallClock) -> Roof {
  convention = choices.convention(suggestion)
  standing = Standing.shifted(shift.shift(export.sheet, convention, zone)) catch clash {
    Standing.held_back(clash)
  }

  Roof { export, suggestion, choices, standing }
}

// The parts of the convention that the treasurer hasn't overruled are as suggested.
fn Choices.convention(self, suggestion: Suggestion) -> Convention {
  Convention {
    unit: @unit else suggestion.unit.choice,
    timebase: @timebase else suggestion.timebase.choice,
    edge: @edge else suggestion.edge.choice,
  }
}

pub fn Roof.convention(self) -> Convention { @choices.convention(@suggestion) }
pub fn Roof.is_held_back(self) -> Bool { @standing is :held_back(_) }

// What to align, for roofs of which none is held back. A chosen neighbor that isn't among them
// gives way to the best match.
pub fn inputs(roofs: [Roof]) -> List<Input> {
  roofs.map(roof => {
    :shifted(shifted) = roof.standing else panic("a roof that's held back isn't aligned")
    Input {
      spans: shifted.spans,
      neighbor: roofs.find_where(other => other.export.id == roof.choices.neighbor),
    }
  })
}
