// These follow a gap from the roofs' texts to its estimate.
import ./chain { afternoon, roofs_of, table_of }
import ./example { Plant, Sky }
import ./gap_list { GapList }
import ./helpers { berlin, from_noon, with_energies }
import ./roof { align }

test "an estimate is near what the roof would have measured" {
  sky = Sky(berlin(), example.first_day, example.day_count, 1)
  totals = [example.plants, example.plants.map(plant => Plant { ..plant, outages: [] })].map(
    plants => {
      roofs = roofs_of(plants.map(plant => plant.export(sky, berlin())), berlin())
      align(roofs, berlin(), 8).total([0, 1], 0, 964)
    }
  )
  truth = totals[1].measured - totals[0].measured
  expect truth > 0 and (totals[0].estimated - truth).abs() * 10 < truth
}

test "a neighbor's zeros don't fill a gap that has sun on both sides" {
  neighbor = with_energies("250|250|0|0|250|250")
  aligned = table_of([with_energies("500|500|-|-|500|500"), neighbor])
  expect afternoon(aligned, 4)[2..] == ["0 empty", "0 empty"]
  expect GapList(aligned, ["A", "B"]).rows.map(row => row.outcome)
    == ["Empty: no neighbor to go by"]

  // 25 is just 5% of the best quarter hour.
  dim = table_of([with_energies(each("500|25|-|-|500|500", "500|500|-|-|25|500")), neighbor])
  expect afternoon(dim, 4)[2..] == ["0 estimated", "0 estimated"]
  expect GapList(dim, ["A", "B"]).rows.map(row => row.outcome) == ["Filled from B"]
}

test "an estimate is scaled by the hour on either side, before the day" {
  aligned = table_of([
    with_energies("900|900|200|200|200|200|-|200|200|200|200"),
    with_energies(List.filled(11, "100").join("|")),
  ])
  expect afternoon(aligned, 7)[6] == "200 estimated"
}

test "an estimate is scaled by the week, if the day was too dark" {
  aligned = table_of([
    with_energies("600|600|600") + from_noon("0|-|0", date: "2026-07-04"),
    with_energies("200|200|200") + from_noon("0|100|0", date: "2026-07-04"),
  ])
  expect afternoon(aligned, 2, day: 3)[1] == "300 estimated"
}
