// These follow a meter's running total from its text to the download. It's roof A.
import ./chain { download_of, local_starts, roofs_from }
import ./helpers { berlin, export_of, from_noon }
import ./roof { Choices }
import ./rules/convention { Unit }

// Any other roof has energy in Wh, with start stamps.
fn download(
  texts: [Text],
  limit: Int = 8,
  unit: Unit = :total_watt_hours,
  neighbor: Text? = none,
) -> List<List<Text>> {
  meter = Choices { unit, timebase: :local, neighbor }
  other = Choices { ..local_starts, unit: :watt_hours }
  pasted = List.filled_by(
    texts.size,
    at => ("Time,Meter\n{texts[at]}", if at == 0 { meter } else { other }),
  )
  download_of(roofs_from(pasted, berlin()), berlin(), limit)
}

// Some of a row's cells, without the decimals of a whole number.
fn cells(row: [Text], from: Int, to: Int) -> Text { row[from..to].join("|").replace(".000", "") }

// A's energy, estimate and status in some quarter hours, from the first at `time`.
fn quarters(rows: [List<Text>], count: Int, time: Str = "12:00") -> List<Text> {
  first = rows.find_where(row => row[2] == time) else panic("each day has that time")
  rows[first..first + count].map(row => cells(row, 6, 9))
}

// The rows that aren't quarter hours, whole.
fn sums(rows: [List<Text>]) -> List<Text> {
  rows.filter(row => row[0] != "quarter hour").map(row => cells(row, 0, row.size))
}

test "the rise from each reading to the next is the energy between them" {
  text = from_noon("250000|250000.5|250001.25|250001.25|250002")
  rows = download([each(text, text.lines().reversed().join("\n"))], unit: :total_kilowatt_hours)
  expect quarters(rows, 5)
    == ["500||measured", "750||measured", "0||measured", "750||measured", "||empty"]
  expect sums(rows) == ["day total|2026-07-01||||96|2000||92 empty|2000||92 empty"]
  expect quarters(download([export_of("2026-07-01", "12:00=1000 13:00=3000 14:00=4000")]), 8)
    == List<Text>.filled(4, "500||spread") + List<Text>.filled(4, "250||spread")
}

fn with_a_gap() -> Text { from_noon("1000|1600|-|-|2800|3400") }

test "a gap within the limit gets exactly its rise, in its neighbor's shape" {
  rows = download([with_a_gap(), from_noon("250|100|200|300|250")], limit: each(3, 8))
  expect quarters(rows, 5) == [
    "600||measured",
    "200|200|estimated from B",
    "400|400|estimated from B",
    "600|600|estimated from B",
    "600||measured",
  ]
  expect sums(rows) == [
    "day total|2026-07-01||||96|2400|1200|3 estimated + 91 empty|1100||91 empty|3500|1200|3 estimated + 182 empty",
  ]
}

test "it's shared evenly with no neighbor, one that made nothing, or a shape that's above the best" {
  middle = each(none, some("0|0|0"), some("100|100|400"), some("100|-|100"))
  others = if middle is some(values) { [from_noon("250|{values}|250")].list() } else { [] }
  expect quarters(download([with_a_gap()].list() + others), 3, time: "12:15")
    == List.filled(3, "400|400|estimated evenly")
}

test "a neighbor that's in the dark gives no shape" {
  rows = download([from_noon("0|0|-|2|2|1000"), from_noon("0|0|0|0|500")])
  expect quarters(rows, 2, time: "12:15") == List.filled(2, "1|1|estimated evenly")
}

test "a neighbor's negative quarter hour counts as zero" {
  rows = download([with_a_gap(), from_noon("250|200|-50|200|250")])
  expect quarters(rows, 3, time: "12:15").map(it => it.cut('|').0) == ["600", "0", "600"]
}

test "the chosen neighbor gives the shape, unless its zeros are passed over" {
  for (chosen, first) in [
    ("300|200|100", "600|600|estimated from C"),
    ("0|0|0", "200|200|estimated from B"),
    ("1|-|1", "400|400|estimated evenly"),
  ] {
    texts = [with_a_gap(), from_noon("250|100|200|300|250"), from_noon("250|{chosen}|250")]
    expect quarters(download(texts, neighbor: "C"), 2)[1] == first
  }
}

test "an even share may be above the roof's best, and never fills another roof's gap" {
  rows = download([from_noon("0|100|-|5100|5200"), from_noon("50|-|50|50")])
  expect quarters(rows, 2, time: "12:15") == List.filled(2, "2500|2500|estimated evenly")
  expect cells(rows[49], 9, 12) == "||empty"
}

test "a gap over the limit stays empty, and its rise is unplaced" {
  rows = download([with_a_gap(), from_noon("250|100|200|300|250")], limit: 2)
  expect quarters(rows, 3, time: "12:15") == List.filled(3, "||empty")
  expect cells(rows[51], 12, 15) == "300||1 empty"
  expect rows.size == 98
    and sums(rows[96..]) == [
      "unplaced|2026-07-01|||||1200||unplaced||||1200||unplaced",
      "day total|2026-07-01||||96|2400||94 empty + unplaced|1100||91 empty|3500||185 empty + unplaced",
    ]
}

fn over_three_days(last_two: Str) -> List<List<Text>> {
  download([
    "{export_of("2026-07-01", "17:45=100 18:00=400")}\n{export_of("2026-07-03", last_two)}",
  ])
}

test "unplaced energy counts in the day that holds its last missing minute" {
  expect sums(over_three_days("09:00=9400 09:15=9900")) == [
    "day total|2026-07-01||||96|300||95 empty|300||95 empty",
    "day total|2026-07-02||||96|||96 empty|||96 empty",
    "unplaced|2026-07-03|||||9000||unplaced|9000||unplaced",
    "day total|2026-07-03||||96|9500||95 empty + unplaced|9500||95 empty + unplaced",
  ]
  expect sums(over_three_days("00:00=9400"))[1..] == [
    "unplaced|2026-07-02|||||9000||unplaced|9000||unplaced",
    "day total|2026-07-02||||96|9000||96 empty + unplaced|9000||96 empty + unplaced",
  ]
}

test "a long gap with no rise is still empty, and has no unplaced row" {
  expect sums(over_three_days("09:00=400 09:15=900"))[1..] == [
    "day total|2026-07-02||||96|||96 empty|||96 empty",
    "day total|2026-07-03||||96|500||95 empty|500||95 empty",
  ]
}

test "missing time with no measured quarter hour on one side is unplaced" {
  (values, time) = each(("0|100|200|-|500", "12:30"), ("0|-|300|400|500", "12:00"))
  rows = download([from_noon(values), from_noon("1|1|1|1|1")])
  expect quarters(rows, 2, time: time) == ["||empty", "||empty"]
  expect rows[96..].map(row => cells(row, 6, 9)) == ["300||unplaced", "500||94 empty + unplaced"]
}

test "a total that's all missing time is still on the timeline" {
  rows = download([export_of("2026-10-25", "02:50=1 03:05=8")])
  expect rows[100..].map(row => cells(row, 6, 9)) == ["7||unplaced", "7||100 empty + unplaced"]
}

const every_five =
  "12:00=0 12:05=100 12:10=200 12:15=300 12:25=500 12:30=600 12:35=700 12:40=800 12:45=900"

test "only a quarter hour's missing minutes get a share" {
  text = export_of("2026-07-01", every_five)
  (filled, unfilled) = (download([text]), download([text], limit: 0))
  expect quarters(filled, 3) == ["300||measured", "300|200|estimated evenly", "300||measured"]
  expect quarters(unfilled, 3) == ["300||measured", "100||partial", "300||measured"]
  expect filled[96..].map(row => cells(row, 6, 8)) == ["900|200"]
  expect unfilled[96..].map(row => cells(row, 6, 8)) == ["200|", "900|"]
}

test "what a quarter hour measured counts toward the roof's best" {
  neighbor = from_noon("1|1|1")
  for (at_1230, status) in [(600, "estimated from B"), (601, "estimated evenly")] {
    text = export_of("2026-07-01", every_five.replace("=600", "={at_1230}"))
    expect download([text, neighbor])[49][8] == status
  }
}

test "a lone reading inside a gap keeps each rise on its own side" {
  text = from_noon("0|500|-|900|-|1000|1500")
  expect quarters(download([text], limit: 4), 4, time: "12:15").map(it => it.cut('|').0)
    == ["200", "200", "50", "50"]
  expect sums(download([text], limit: 3))[0]
    == "unplaced|2026-07-01|||||500||unplaced|500||unplaced"
}

test "a running total keeps both clock changes" {
  autumn =
    download([export_of("2026-10-25", "00:00=0 01:00=4 02:00=12 02:00=24 03:00=40 04:00=60")])
  expect quarters(autumn, 8, time: "02:00")
    == List<Text>.filled(4, "3||spread") + List<Text>.filled(4, "4||spread")
  expect cells(autumn[100], 5, 7) == "100|60"
  spring = download([export_of("2026-03-29", "01:30=10 01:45=11 02:30=11 03:00=13 03:15=16")])
  expect quarters(spring, 3, time: "01:30") == ["1||measured", "2||measured", "3||measured"]
  expect cells(spring[92], 5, 7) == "92|6"
}

test "a blank is a missing reading" {
  expect quarters(download([from_noon("1000|1500||2500|3000")]), 4)
    == ["500||measured", "500|500|estimated evenly", "500|500|estimated evenly", "500||measured"]
}
