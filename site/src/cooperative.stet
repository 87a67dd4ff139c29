// The page's state: the roofs' exports, the treasurer's choices, and all that follows from them.
import ./detect/suggest
import ./example
import ./roof { Choices, Roof }
import ./rules/alignment { Alignment }
import ./rules/wall_clock { WallClock }

var choices = Map<Text, Choices>()

pub live sources = example.sources()
pub live zone = WallClock.named(example.zone_name) else panic("the example's zone is a real one")

live exports = @sources.keys().filter_map(id => @sources.get(id)?.read(id))
live suggestions = suggest.suggest(@exports.map(export => export.sheet), @zone)

pub live roofs = List.filled_by(@exports.size, at => {
  Roof(@exports[at], @suggestions[at], @choices.get(@exports[at].id) else Choices {}, @zone)
})

// The roofs on the timeline, in the order that `aligned` has them.
pub live placed = @roofs.filter(roof => not roof.is_held_back())

pub live aligned: Alignment? = some(alignment.align(roof.inputs(@placed), @zone, 8)) catch _ {
  none
}

// What the timeline holds of the energy that a roof measured.
pub fn energy_on_timeline(id: Str) -> Int? {
  at = try @placed.find_where(roof => roof.export.id == id)
  (try @aligned).roofs[at].entries.sum(entry => entry.measured)
}

pub fn choose(id: Str, chosen: Choices) { @choices[id] = chosen }
