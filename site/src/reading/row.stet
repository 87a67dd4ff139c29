// One line's stamp and number, as they're written.
import ../rules/convention { Timebase }
import ../rules/wall_clock { Offset, hour }
import ./figure { Figure }

pub data Row { line: Int, stamp: Int, offset: Offset? = none, figure: Figure }

// The stamp with its written offset taken off, which puts rows in order across a clock change.
pub fn Row.plain_stamp(self) -> Int { @stamp - (@offset else 0) }

// Some loggers write a Z after a local time. So a written offset counts only in universal time.
pub fn Row.stamp_by(self, timebase: Timebase) -> Int {
  if timebase == :universal { @plain_stamp() } else { @stamp }
}

pub fn sum_of(rows: [Row]) -> i128 {
  claim result == rows.sum(row => row.figure)

  var sum: i128 = 0
  for row in rows { sum += row.figure }
  sum
}

// The usual number of minutes between two readings.
pub type Step = Int where 1 <= it <= hour

pub fn spacings(rows: [Row]) -> List<Int> {
  List.filled_by(max(rows.size - 1, 0), at => rows[at + 1].plain_stamp() - rows[at].plain_stamp())
}

pub fn usual_spacing(rows: [Row]) -> Int? {
  var counts = Map<Int, Int>()
  for minutes in spacings(rows) {
    if minutes != 0 { counts.get_or_insert(minutes.abs(), 0) += 1 }
  }

  counts.keys().max_by(minutes => (counts.get(minutes) else 0, -minutes))
}
