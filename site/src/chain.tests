// The tests' one way from texts to the download, by the page's own steps.
import csv
import test_tabs
import ./explain
import ./helpers { berlin, from_noon }
import ./reading/sheet { Sheet }
import ./report
import ./roof { Source }
import ./rules/alignment { Alignment }
import ./rules/clash { ClashKind }
import ./rules/convention { Convention }
import ./rules/roof_size { RoofSize }
import ./steps { add_roof, downloaded, open_page }
import ./wording

// Roofs get these names in turn, and a roof's id is its name.
pub const names: List<Text> = ["A", "B", "C", "D"]

pub const local_starts = Choices { timebase: :local, edge: :start }

fn suggestions_with(exports: [Export], choices: [Choices], zone: WallClock) -> List<Suggestion> {
  suggestions(compare(exports, are_totals(exports, choices), zone), choices)
}

// What the page suggests before anything is chosen.
pub fn suggestions_for(sheets: [Sheet], zone: WallClock) -> List<Suggestion> {
  exports = sheets.map(sheet => Export { id: "", name: "", color: 0, size: none, sheet })
  suggestions_with(exports, List.filled(sheets.size, Choices {}), zone)
}

pub fn as_suggested(it: Suggestion) -> Convention {
  Convention { unit: it.unit.choice, timebase: it.timebase.choice, edge: it.edge.choice }
}

// A roof for each text that can be read, with the choices beside it.
pub fn roofs_from(
  pasted: [(Text, Choices)],
  zone: WallClock,
  size: RoofSize? = none,
) -> List<Roof> {
  var exports = List<Export>(), choices = List<Choices>()
  for number, (text, chosen) in pasted {
    exports.push(
      Source { number, name: names[number], text, size }.read(names[number]) else continue
    )
    choices.push(chosen)
  }

  roofs(exports, suggestions_with(exports, choices, zone), choices, zone)
}

// The same where every roof has the same choices.
pub fn roofs_of(
  texts: [Text],
  zone: WallClock,
  choices: Choices = Choices {},
  size: RoofSize? = none,
) -> List<Roof> {
  roofs_from(texts.map(text => (text, choices)), zone, size: size)
}

// One roof in Berlin.
pub fn lone_roof(text: Text, choices: Choices, size: RoofSize? = none) -> Roof {
  roofs_of([text], berlin(), choices: choices, size: size).first() else panic("it can be read")
}

// Why a roof is held back, and the line that its card names.
pub fn stop(it: Roof) -> (ClashKind, Int)? {
  if it.standing is :held_back(clash) { (clash.kind, clash.row.line) } else { none }
}

// The download's rows, below its headings.
pub fn download_of(placed: [Roof], zone: WallClock, limit: Int) -> List<List<Text>> {
  text = report.write(roof.align(placed, zone, limit), names[..placed.size], :commas)
  csv.rows(text, ',')[1..]
}

// The table for roofs in Berlin, with gaps of up to two hours filled.
pub fn table_of(texts: [Text]) -> Alignment {
  roof.align(roofs_of(texts, berlin(), choices: local_starts), berlin(), 8)
}

// The first roof's quarter hours from noon on one of the table's days, in watt-hours.
pub fn afternoon(aligned: Alignment, count: Int, day: Int = 0) -> List<Text> {
  noon = aligned.timeline.days[day].from + 48
  aligned.roofs[0].entries[noon..noon + count].map(
    entry => "{wording.exact_watt_hours(entry.energy()).replace(".000", "")} {entry.mark.name}"
  )
}

pub fn first_day_total(aligned: Alignment) -> Text {
  wording.full_watt_hours(aligned.roofs[0].totals[0].energy())
}

// What the roof's card says, if it's held back.
pub fn complaint_about(it: Roof) -> Text? {
  if it.standing is :held_back(clash) { explain.clash(clash, it) } else { none }
}

test "the page's download is the one that these steps give, choices and all" with test_tabs {
  set_time_limit(120s)
  meter = "Time,Wh\n" + from_noon("1000|1600|-|-|2800|3400")
  energies = "Time,Wh\n" + from_noon("250|100|200|300|250")
  tab = open_page()
  add_roof(tab, "A", meter)
  add_roof(tab, "B", energies)
  tab.type("Unit of A", "Running total in Wh")
  tab.type("Clock of A", "Winter time all year")
  tab.type("Stamp of B", "End of interval")
  pasted = [
    (meter, Choices { unit: :total_watt_hours, timebase: :winter }),
    (energies, Choices { edge: :end }),
  ]
  expect downloaded(tab)[1..]
    == download_of(roofs_from(pasted, berlin()), berlin(), 8).map(row => row.join(","))
}
