// The page's state: the roofs' exports, the treasurer's choices, and all that follows from them.
import json { Json }
import locale
import page
import storage
import unicode
import ./chain
import ./example
import ./report
import ./roof { Choices, Source }
import ./rules/alignment { Alignment, Holding }
import ./rules/wall_clock { WallClock }

// The longest gap to fill, in quarter hours.
pub const longest_limit = 32
pub type Limit = Int where 0 <= it <= longest_limit

// `choices` is by roof.
data Setup { zone_name: Text = "UTC", limit: Limit = 8, choices: Map<Text, Choices> = Map() }
Setup is Json

// The exports are saved apart from the rest, so that a change of mind doesn't read them all again.
live saved_sources = storage.records<Source>("exports")
live saved_setup = storage.slot("setup", Setup {})
var example_setup = Setup { zone_name: example.zone_name }

// Until there's a roof of her own, the page works on the example, and saves nothing.
pub live is_loading = @saved_sources.is_loading
pub live is_example = @saved_sources.all.is_empty()
pub live sources = if @is_example { example.sources() } else { @saved_sources.all }
live setup = if @is_example { @example_setup } else { @saved_setup.value }

pub live limit = @setup.limit
live wanted_zone = @setup.zone_name
pub live zone_name = if WallClock.named(@wanted_zone) is none { "UTC" } else { @wanted_zone }
live zone = WallClock.named(@zone_name) else panic("UTC is a zone")
live choices = @setup.choices

live ids = @sources.keys().sorted_by(id => (@sources.get(id)?.number else 0, id))
live exports = @ids.filter_map(id => @sources.get(id)?.read(id))
live choices_in_order = @exports.map(export => @choices.get(export.id) else Choices {})

live are_totals = chain.are_totals(@exports, @choices_in_order)
live comparison = chain.compare(@exports, @are_totals, @zone)
live suggestions = chain.suggestions(@comparison, @choices_in_order)
pub live roofs = chain.roofs(@exports, @suggestions, @choices_in_order, @zone)

// Only an export that another version of the page saved can be among these.
pub live unreadable = @ids.filter(id => not @exports.any(export => export.id == id))

// The roofs on the timeline, in the order that `aligned` has them.
pub live placed = @roofs.filter(roof => not roof.is_held_back())
pub live names = @placed.map(roof => roof.export.name)

// It's none if no roof is placed, or if they're too far apart.
pub live aligned: Alignment? = some(roof.align(@placed, @zone, @limit)) catch _ { none }

// What the timeline holds of the energy in a roof's export.
pub fn on_timeline(id: Str) -> Holding? {
  at = try @placed.find_where(roof => roof.export.id == id)
  (try @aligned).roofs[at].holding()
}

fn change_setup(change: pure fn(edit Setup)) {
  if @is_example { change(edit @example_setup) } else { @saved_setup.change(change) }
}

pub fn choose(id: Str, chosen: Choices) { change_setup((edit it) => it.choices[id] = chosen) }
pub fn set_limit(quarters: Limit) { change_setup((edit it) => it.limit = quarters) }
pub fn set_zone(name: Str) { change_setup((edit it) => it.zone_name = name) }

// Whether a roof other than `id` has this name, so that the table couldn't tell the two apart.
pub fn is_name_taken(name: Str, id: Str?) -> Bool {
  key = unicode.name_key(name)
  key == unicode.name_key(report.all_roofs)
    or @saved_sources.all.any(
      (other, source) => other != id and unicode.name_key(source.name) == key
    )
}

pub fn add(source: Source) {
  // The zone is kept from the first day, so that the table doesn't change when the laptop travels.
  if @saved_setup.found is none {
    @saved_setup.set(Setup { zone_name: locale.zone_name() else "UTC" })
  }

  number = (@saved_sources.all.values().map(other => other.number).max() else -1) + 1
  @saved_sources.set(page.uuid(), Source { ..source, number })
}

pub fn replace(id: Str, source: Source) { @saved_sources.set(id, source) }

pub fn remove(id: Str) {
  @saved_sources.remove(id)
  @saved_setup.change(it => _ = it.choices.swap_remove(id))
}
