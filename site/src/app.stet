import ./cooperative
import ./views/day_panel { DayPanel }

view Page() {
  <main class="flow">
    <header>
      <hgroup>
        <h1>"Solar Readings Clock Repair"</h1>
        <p>"Every roof's export on one quarter-hour timeline, whatever clock it kept."</p>
      </hgroup>
    </header>
    if cooperative.aligned is some(aligned) {
      <DayPanel aligned={aligned} exports={cooperative.placed.map(roof => roof.export)}/>
    }
  </main>
}
