// One day's chart, with a lane for each roof.
import ../plot { Stage }
import ../report
import ../roof { Export }
import ../rules/alignment { Alignment }
import ../rules/timeline { Day, Timeline }
import ../rules/wall_clock { hour, quarter_hour }
import ../wording

// `exports` has one for each of the alignment's roofs.
pub view Lanes(aligned: Alignment, exports: List<Export>, index: Int, stage: Stage) {
  // How far across the day the pointer is, from 0 to 1.
  var pointer: F64? = none
  live day = aligned.timeline.days[index]

  // A date that the zone skipped has no quarter hours.
  live pointed = if @pointer is some(x) and @day.size() > 0 {
    some(@day.from + (x * F64(@day.size())).floor().to_int_clamped(0, @day.size() - 1))
  } else {
    none
  }

  <div class="lanes">
    <div class="names">
      for at, export in exports {
        <div class="name roof-{export.color}">
          <strong>{export.name}</strong>
          if @pointed is some(position) {
            <small>{reading_at(aligned, at, position, exports.map(it => it.name))}</small>
          } else {
            <small>{day_total(aligned, at, index)}</small>
          }
        </div>
      }
    </div>
    <div
      class="plots"
      on.pointermove={@pointer = event.x / max(event.width, 1.0)}
      on.pointerleave={@pointer = none}
    >
      <Axis timeline={aligned.timeline} day={@day}/>
      for at, export in exports {
        <Lane aligned={aligned} roof={at} export={export} day={@day} stage={stage}/>
      }
      if @pointed is some(position) {
        <Cursor timeline={aligned.timeline} day={@day} position={position}/>
      }
    </div>
  </div>
}

fn day_total(aligned: Alignment, roof: Int, index: Int) -> Text {
  total = aligned.roofs[roof].totals[index]
  if total.is_empty() { return "No readings" }
  day = aligned.timeline.days[index]
  energy = "{wording.kilowatt_hours(total.energy())} kWh"
  if total.unplaced > 0 {
    return "{energy}, {wording.some_kilowatt_hours(total.unplaced)} unplaced"
  }

  if aligned.missing_in_daylight(roof, day.from, day.to) > 0 { return "{energy}, incomplete" }
  if total.estimates > 0 { "{energy}, with estimates" } else { energy }
}

fn reading_at(aligned: Alignment, roof: Int, position: Int, names: [Text]) -> Text {
  entry = aligned.roofs[roof].entries[position]
  if entry.mark == :empty { return "Empty" }
  "{wording.watt_hours(entry.energy())} Wh {report.status(aligned.roofs[roof], position, names)}"
}

fn across(minute: Int, day: Day) -> F64 { 100.0 * F64(minute) / F64(day.size() * quarter_hour) }

view Lane(aligned: Alignment, roof: Int, export: Export, day: Day, stage: Stage) {
  live own = aligned.roofs[roof]
  live peak = plot.peak_watts(@own, aligned.timeline, day)

  <div class="lane roof-{export.color}">
    <svg
      viewBox="0 0 {day.size() * quarter_hour} 100"
      preserveAspectRatio="none"
      role="img"
      aria-label="The power of {export.name} on {wording.day(day.number)}"
    >
      for (from, to) in plot.holes(aligned, roof, day, stage) key from {
        <rect class="hole" x={from} y="0" width={to - from} height="100"/>
      }
      if stage == :filled {
        <path class="estimated" d={plot.outline(plot.estimated_bars(@own, day), @peak)}/>
      }
      <path
        class="measured"
        key={day.number}
        d={plot.outline(plot.measured_bars(@own, aligned.timeline, day, stage), @peak)}
      />
      <path class="others" d={plot.line(plot.others_bars(aligned, roof, day), @peak)}/>
    </svg>
    if @peak > 0.0 {
      <small class="peak">"peak {wording.kilowatts(@peak.round().to_int_clamped())} kW"</small>
    }
  </div>
}

view Axis(timeline: Timeline, day: Day) {
  live ticks = plot.ticks(timeline, day)

  for at, tick in @ticks key tick.0 {
    // A clock change can bring two of them closer together than there's room for.
    room = if at > 0 { tick.0 - @ticks[at - 1].0 } else { 3 * hour }
    <div
      class="tick"
      class.close={room < 3 * hour}
      class.closest={room < 2 * hour}
      style.left="{across(tick.0, day)}%"
    >
      <small>{wording.time(tick.1)}</small>
    </div>
  }
  if plot.clock_change(timeline, day) is some((minute, jump)) {
    // When the clocks go back, the band covers both passes through the hour.
    half = max(-jump, 0)
    <div
      class="change"
      style.left="{across(minute - half, day)}%"
      style.width="{across(2 * half, day)}%"
    >
      <small>
        if jump < 0 { "{wording.length(-jump)} repeats" } else { "{wording.length(jump)} skipped" }
      </small>
    </div>
  }
}

view Cursor(timeline: Timeline, day: Day, position: Int) {
  live instant = timeline.instant_at(position)

  <div
    class="cursor"
    class.late={position - day.from > day.size() / 2}
    style.left="{across((position - day.from) * quarter_hour, day)}%"
    style.width="{across(quarter_hour, day)}%"
  >
    <small>
      "{wording.time(timeline.zone.stamp_at(@instant))} {wording.offset(timeline.zone.offset_at(@instant))}"
    </small>
  </div>
}
