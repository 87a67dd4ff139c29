// The limit on gaps, each roof's neighbor, and the list of what was filled.
import extra/data_table
import ../cooperative { Limit, longest_limit }
import ../gap_list { GapList, GapRow }
import ../roof { Choices, Roof }
import ../rules/alignment { Alignment }
import ../rules/wall_clock { WallClock, quarter_hour }
import ../viewing
import ../wording

pub view Gaps(aligned: Alignment) {
  live list = GapList(aligned, cooperative.names)
  live has_unplaced = @list.rows.any(row => row.unplaced is not none)
  live columns = [
    data_table.column("roof", "Roof"),
    data_table.column("start", "From"),
    data_table.column("minutes", "Length"),
    data_table.column("outcome", "Outcome"),
    data_table.column("estimated", "Estimate (Wh)"),
  ].list() + (if @has_unplaced { [data_table.column("unplaced", "Unplaced (Wh)")] } else { [] })
  live table = data_table.table(@list.rows, row => row.id, @columns, default_sort: "start")

  <section>
    <hgroup>
      <h2>"Gaps"</h2>
      <p role="status">{@list.summary()}</p>
    </hgroup>
    <div class="parts">
      <div class="stack">
        <LimitSlider/>
        if cooperative.placed.size > 2 {
          for roof in cooperative.placed key roof.export.id { <NeighborPicker roof={roof}/> }
        }
      </div>
      <div class="gaps">
        <data_table.Table table={@table} label="Gaps" empty="No roof has a gap in daylight.">
          view cell(row, field) {
            <Cell row={row} field={field} zone={aligned.timeline.zone}/>
          }
        </data_table.Table>
        if @table.page_count > 1 { <data_table.Footer table={@table}/> }
      </div>
    </div>
  </section>
}

view Cell(row: GapRow, field: Str, zone: WallClock) {
  match field {
    "roof" => "{row.roof}"
    "start" => <button class="link" title="Show this day" on.click={viewing.jump_to(row.day)}>
      {wording.date_and_time(zone.stamp_at(row.start))}
    </button>
    "minutes" => "{wording.length(row.minutes)}"
    "outcome" => <span class="badge" class.estimate={row.is_filled}>{row.outcome}</span>
    "unplaced" => if row.unplaced is some(energy) { "{wording.some_watt_hours(energy)}" }
    else => if row.is_filled { "{wording.some_watt_hours(row.estimated)}" }
  }
}

view LimitSlider() {
  live length = wording.length(cooperative.limit * quarter_hour)

  <label>
    if cooperative.limit == 0 { "Fill no gaps" } else { "Fill gaps of up to {@length}" }
    <input
      type="range"
      aria-label="Longest gap to fill"
      aria-valuetext={@length}
      min="0"
      max={longest_limit}
      value={cooperative.limit}
      on.input={cooperative.set_limit(value)}
    />
  </label>
}

view NeighborPicker(roof: Roof) {
  live others =
    cooperative.placed.map(it => it.export).filter(export => export.id != roof.export.id)
  live chosen = @others.first_where(export => export.id == roof.choices.neighbor)?.id

  <label class="neighbor">
    <span>"Fill {roof.export.name} from"</span>
    <select
      value={@chosen}
      on.change={cooperative.choose(roof.export.id, Choices { ..roof.choices, neighbor: value })}
    >
      <option value="">"Best match"</option>
      for other in @others { <option value={other.id}>{other.name}</option> }
    </select>
  </label>
}
