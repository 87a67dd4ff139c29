import text_search
import tzdata
import widgets/combobox
import ../cooperative

pub view ZonePicker() {
  // This is none unless a search is under way, so one that's abandoned leaves the zone on show.
  var query: Text? = none
  live names = tzdata.names()
  live matches = if @query is some(typed) {
    @names.filter(name => is_match(name, typed))
  } else {
    [cooperative.zone_name]
  }

  <div class="row">
    <label for="zone">"Time zone"</label>
    <combobox.Combobox
      id="zone"
      text={@query else cooperative.zone_name}
      options={@matches[..min(@matches.size, 50)]}
      mode={:auto_highlight}
      no_options="No zone has that name. Try a large city nearby."
      on.input={@query = value}
      on.pick={
        cooperative.set_zone(value)
        @query = none
      }
      on.blur={@query = none}
    >
      view row(name) { {name.replace("_", " ")} }
    </combobox.Combobox>
  </div>
}

fn is_match(name: Str, typed: Str) -> Bool {
  text_search.contains(name.replace("_", " "), typed.replace("_", " "))
}
