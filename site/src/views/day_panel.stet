// The chart of one day, with the controls that choose the day and the stage.
import widgets/tabs
import ../plot { Stage }
import ../roof { Export }
import ../rules/alignment { Alignment }
import ../rules/wall_clock { usual_quarters }
import ../viewing
import ../wording
import ./day_strip { DayStrip }
import ./lanes { Lanes }

pub view DayPanel(aligned: Alignment, exports: List<Export>) {
  live index = viewing.day_index(aligned.timeline)
  live day = aligned.timeline.days[@index]

  <div class="card" id="chart" role="region" aria-label="One day">
    <header>
      <div class="row">
        <h2>{wording.long_day(@day.number)}</h2>
        <span class="badge" class.primary={@day.size() != usual_quarters}>
          "{@day.size()} quarter hours"
        </span>
      </div>
      <div class="row"><DayStrip aligned={aligned} index={@index}/></div>
    </header>
    <tabs.Tabs
      id="stages"
      aria-label="Stages"
      items={Stage.all}
      selected={viewing.stage}
      on.select={viewing.show_stage(value)}
    >
      view label(stage) { {stage.label} }
    </tabs.Tabs>
    <tabs.Panel id="stages">
      <p class="muted">{viewing.stage.meaning}</p>
      <Lanes aligned={aligned} exports={exports} index={@index} stage={viewing.stage}/>
      <ul class="legend">
        <li><i class="key-measured"></i>"Measured"</li>
        <li><i class="key-estimated"></i>"Estimated"</li>
        <li><i class="key-hole"></i>"Missing in daylight"</li>
        <li><i class="key-others"></i>"The other roofs once aligned, to scale"</li>
      </ul>
    </tabs.Panel>
  </div>
}
