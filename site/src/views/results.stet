// The aligned table on the page, by day or by quarter hour, and the button that exports it.
import browser
import icons { Icon }
import widgets/tabs
import ../cooperative
import ../report { Dialect }
import ../rules/alignment { Alignment }
import ../viewing
import ../wording
import ./tables { DayTable, QuarterTable }

type Detail = days | quarters

var dialect = Dialect.commas

// A table without one of its roofs would have totals that look whole and aren't.
live left_out = cooperative.sources.size - cooperative.placed.size

fn download(aligned: Alignment) {
  days = aligned.timeline.days
  name = "solar-{days[0].date()}-to-{days[days.size - 1].date()}.csv"

  // Excel needs the byte-order mark to read names with accents.
  Files.download(File(["\u{feff}{report.write(aligned, cooperative.names, @dialect)}"], name))
}

pub view Results(aligned: Alignment) {
  var detail = Detail.days
  live day = aligned.timeline.days[viewing.day_index(aligned.timeline)]

  <section>
    <header>
      <hgroup>
        <h2>"The aligned table"</h2>
        <p>"The download has every quarter hour in watt-hours, with a total after each day."</p>
      </hgroup>
      <div class="row">
        <select aria-label="Number format" value={edit @dialect}>
          for choice in Dialect.all { <option value={choice.name}>{choice.label}</option> }
        </select>
        <button class="primary" disabled={@left_out > 0} on.click={download(aligned)}>
          <Icon name={icons.download}/>"Download table"
        </button>
      </div>
    </header>
    if @left_out > 0 {
      <p class="alert warning">
        "This leaves out {@left_out.with_noun("roof", "roofs")}, so it can't be downloaded yet. See the note above."
      </p>
    }
    <tabs.Tabs
      id="detail"
      aria-label="Detail"
      items={Detail.all}
      selected={@detail}
      on.select={@detail = value}
    >
      view label(choice) {
        if choice == :days {
          "Daily totals"
        } else {
          "Quarter hours on {wording.short_day(@day.number)}"
        }
      }
    </tabs.Tabs>
    <tabs.Panel id="detail">
      match @detail {
        :days => <DayTable aligned={aligned}/>
        :quarters => <QuarterTable aligned={aligned} day={@day}/>
      }
    </tabs.Panel>
  </section>
}
