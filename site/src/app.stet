import ./cooperative
import ./views/day_panel { DayPanel }
import ./views/roof_card { RoofCard }

view Page() {
  <main class="flow">
    <header>
      <hgroup>
        <h1>"Solar Readings Clock Repair"</h1>
        <p>"Every roof's export on one quarter-hour timeline, whatever clock it kept."</p>
      </hgroup>
    </header>
    if cooperative.aligned is some(aligned) {
      <DayPanel aligned={aligned} exports={cooperative.placed.map(roof => roof.export)}/>
    }
    <section>
      <hgroup>
        <h2>"How each roof reports"</h2>
        <p>
          "These are worked out from clock changes and daylight curves. Change any that you know better."
        </p>
      </hgroup>
      <div class="roofs">
        for roof in cooperative.roofs key roof.export.id { <RoofCard roof={roof}/> }
      </div>
    </section>
  </main>
}
