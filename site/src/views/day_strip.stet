// A bar for each day's total, which is also how a day is chosen.
import icons { Icon }
import ../rules/alignment { Alignment }
import ../rules/wall_clock { usual_quarters }
import ../viewing
import ../wording

const days_at_once = 14

pub view DayStrip(aligned: Alignment, index: Int) {
  live days = aligned.timeline.days
  live energies =
    List.filled_by(@days.size, at => aligned.roofs.sum(roof => roof.totals[at].energy()))
  live best = max(@energies.max() else 0, 1)
  live first = min(index / days_at_once * days_at_once, max(@days.size - days_at_once, 0))

  <div class="strip" role="group" aria-label="Days">
    <button
      class="ghost icon"
      aria-label="Previous day"
      disabled={index == 0}
      on.click={viewing.show_day(@days[index].number - 1)}
    >
      <Icon name={icons.chevron_left}/>
    </button>
    for at in @first..min(@first + days_at_once, @days.size) {
      day = @days[at]
      <button
        class="plain day"
        aria-label="Show {wording.day(day.number)}"
        aria-pressed={at == index}
        title="{wording.kilowatt_hours(@energies[at])} kWh"
        on.click={viewing.show_day(day.number)}
      >
        <span class="well">
          <span
            class="bar"
            style.height="{100.0 * F64(max(@energies[at], 0)) / F64(@best)}%"
          ></span>
        </span>
        <small class.changed={day.size() != usual_quarters}>"{day.date().day}"</small>
      </button>
    }
    <button
      class="ghost icon"
      aria-label="Next day"
      disabled={index == @days.size - 1}
      on.click={viewing.show_day(@days[index].number + 1)}
    >
      <Icon name={icons.chevron_right}/>
    </button>
  </div>
  if @days.size > days_at_once {
    <select
      aria-label="Go to a day"
      value={@days[index].number}
      on.change={viewing.show_day(value)}
    >
      for day in @days {
        <option value={day.number}>
          "{wording.day(day.number)}{if day.size() != usual_quarters { " (clock change)" } else { "" }}"
        </option>
      }
    </select>
  }
}
