import ../chain { complaint_about, local_starts, lone_roof, roofs_of }
import ../example
import ../helpers { IntervalUnit, berlin, midnight, with_energies }
import ../roof { Choices, Roof, align }
import ../wording
import ./clash { Clash }
import ./convention { Edge }

fn five_kilowatts(text: Text) -> Roof { lone_roof(text, local_starts, size: 5) }

test "twice a roof's size is kept, and any more is held back, whatever its sign" {
  expect not five_kilowatts(with_energies("2500|2500|2500|2500|2500")).is_held_back()
  expect five_kilowatts(with_energies("2500|2500|{each("2501", "-2501", "2500.000001")}|2500|2500"))
    .is_held_back()
}

test "the first line that's over the size is named, though a later one is over 100 MWh" {
  expect five_kilowatts(with_energies("2500|3000|999999999|2500")).standing
    is :held_back(Clash { kind: :over_size(12_000), row: Row { line: 3, .. } })
}

test "a size changes no suggestion" {
  texts = example.sources().values().map(source => source.text)
  expect roofs_of(texts, berlin(), size: 0.5).map(roof => roof.suggestion)
    == roofs_of(texts, berlin()).map(roof => roof.suggestion)
}

// A reading's average power, as a percentage of the roof's size.
type Percent = Int where -250 <= it <= 250

test "a roof is held back just if a reading is over twice its size, in any unit and at any interval" (
  percents: List<Percent>,
  tenths: u8,
  unit: IntervalUnit,
  edge: Edge,
  interval: u8,
  is_newest_first: Bool,
) {
  (size_watts, minutes) = (100 * (Int(tenths) + 1), [3, 6, 15, 30, 60][interval % 5])

  // After each drawn reading comes one at the very limit, so the sum is never negative.
  drawn = percents[..min(percents.size, 8)].flat_map(it => [Int(it), 200, 200].list())
  watts = ([200, 0].list() + drawn).map(percent => size_watts * percent / 100)
  var lines = List.filled_by(watts.size, at => {
    amount = F64(watts[at]) * (if unit.is_power { 1.0 } else { F64(minutes) / 60.0 })
      / (if unit is :kilowatts | :kilowatt_hours { 1000.0 } else { 1.0 })
    "{wording.universal(midnight("2026-07-01") + at * minutes)};{amount.to_fixed(6)}"
  })

  if is_newest_first { lines.reverse() }
  size = parse((F64(size_watts) / 1000.0).to_fixed(1))
  roofs = roofs_of([lines.join("\n")], berlin(), choices: Choices { unit, edge }, size: size)
  expect roofs[0].is_held_back() == watts.any(it => it.abs() > 2 * size_watts)
  if roofs[0].standing is :held_back(clash) {
    in_lines = if is_newest_first { watts.reversed() } else { watts }
    first = in_lines.find_where(it => it.abs() > 2 * size_watts) else panic("one is over")
    expect clash.row.line == first + 1 and clash.kind == :over_size(in_lines[first])
    return
  }

  for entry in align(roofs, berlin(), 8).roofs[0].entries {
    expect entry.energy().abs() * 4 <= 2 * size_watts * 1000
  }
}

test "the figure that a roof is held back for reads as more than twice its size, and is near the truth" (
  milliwatts: u32,
  excess: u16,
  scale: u8,
  is_total: Bool,
) {
  size = RoofSize.of(Kilowatts.units(Int(milliwatts) + 1))
  microwatts = 2000 * (Int(milliwatts) + 1) + (Int(excess) + 1) * Int(10).pow(Int(scale % 7))
  text = "Time;Wh\n2026-07-01 12:00;0\n2026-07-01 13:00;{(F64(microwatts) / 1e6).to_fixed(6)}"
  choices = Choices { ..local_starts, unit: if is_total { :total_watt_hours } else { :watt_hours } }
  message = complaint_about(lone_roof(text, choices, size: size))
  written = message?.words().list()[4].replace(",", "") else panic("it's held back")
  shown = 1000 * Int(figure.parse(written, :point) else panic("that's a number"))
  expect shown > 2000 * (Int(milliwatts) + 1) and (shown - microwatts).abs() <= 51_000_000
}
