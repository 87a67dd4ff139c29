import icons { Icon }
import widgets/dialog
import ./cooperative
import ./reading/sheet { most_days }
import ./roof { Source }
import ./views/day_panel { DayPanel }
import ./views/export_dialog { ExampleDialog, ExportDialog }
import ./views/gaps { Gaps }
import ./views/results { Results }
import ./views/roof_card { RoofCard }
import ./views/zone_picker { ZonePicker }

type Editor = closed | editing(id: Text?, source: Source) | showing_example(Source)

var editor = Editor.closed

fn add_roof() {
  @editor = :editing(none, Source { number: 0, name: "", text: "" })
}

fn open_export(id: Str) {
  source = cooperative.sources.get(id) else return
  @editor = if cooperative.is_example { :showing_example(source) } else { :editing(id, source) }
}

action remove_roof(id: Text, name: Text) {
  skip if running

  detail = "Its readings and your choices for it are deleted from this browser."
  if await dialog.confirm(
    "Remove {name}?",
    detail: detail,
    accept: "Remove",
    is_destructive: true,
  ) {
    cooperative.remove(id)
  }
}

view Page() {
  <main class="flow" aria-busy={cooperative.is_loading}>
    <header>
      <hgroup>
        <h1>"Solar Readings Clock Repair"</h1>
        <p>"Every roof's export on one quarter-hour timeline, whatever clock it kept."</p>
      </hgroup>
      if not cooperative.is_loading {
        <div class="row">
          if not cooperative.is_example { <ZonePicker/> }
          <button class.primary={cooperative.is_example} on.click={add_roof()}>
            <Icon name={icons.plus}/>"Add a roof"
          </button>
        </div>
      }
    </header>
    if not cooperative.is_loading { <Workbench/> }
  </main>
  match @editor {
    :closed => {}
    :editing(id, source) => <ExportDialog id={id} saved={source} on.close={@editor = :closed}/>
    :showing_example(source) => <ExampleDialog source={source} on.close={@editor = :closed}/>
  }
  <dialog.ConfirmDialog/>
}

view Workbench() {
  <Notices/>
  if cooperative.aligned is some(aligned) {
    <DayPanel aligned={aligned} exports={cooperative.placed.map(roof => roof.export)}/>
  }
  <section>
    <hgroup>
      <h2>"How each roof reports"</h2>
      <p>
        "These are worked out from clock changes and daylight curves. Change any that you know better."
      </p>
    </hgroup>
    <div class="roofs">
      for roof in cooperative.roofs key roof.export.id {
        <RoofCard
          roof={roof}
          on.edit={open_export(roof.export.id)}
          on.remove={remove_roof(roof.export.id, roof.export.name)}
        />
      }
    </div>
  </section>
  if cooperative.aligned is some(aligned) {
    <Gaps aligned={aligned}/>
    <Results aligned={aligned}/>
  }
}

view Notices() {
  if cooperative.is_example {
    <p class="example">
      <span class="badge primary">"Example"</span>
      " Four made-up roofs in Germany, around the night the clocks went back. Your first roof replaces them."
    </p>
  }
  for roof in cooperative.roofs key roof.export.id {
    if roof.is_held_back() {
      <p class="alert danger">
        "{roof.export.name} is held back from the timeline. Its card below says why."
      </p>
    }
  }
  for id in cooperative.unreadable {
    name = cooperative.sources.get(id)?.name else ""
    <div class="alert danger row">
      "The saved export of {name} can't be read."
      <button class="small" on.click={open_export(id)}>"Edit {name}"</button>
      <button class="small" on.click={remove_roof(id, name)}>"Remove {name}"</button>
    </div>
  }
  if cooperative.aligned is none and not cooperative.placed.is_empty() {
    <p class="alert danger">
      "Together these roofs cover more than {most_days} days. Check their years, or remove one."
    </p>
  }
}
