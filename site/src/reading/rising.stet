// Tells whether a column keeps rising, as a meter's running total does. A roof's own output falls
// about as often as it rises, and falls to nothing each night.
import ../rules/wall_clock { day_minutes, hour }
import ./row { Row, Step }

// A meter may slip back a little, again and again. One that restarts, or has a stray zero, loses
// all that it has gained, but seldom.
pub fn keeps_rising(pasted: [Row], step: Step) -> Bool {
  rows = pasted.sorted_by(row => row.stamp)
  if rows[rows.size - 1].stamp - rows[0].stamp >= day_minutes - hour {
    holds_its_gain(rows, step) or Moves.of(rows).are_mostly_rises()
  } else {
    moves = Moves.of(rows)
    moves.are_mostly_rises() and moves.falls == 0 and outlasts_a_morning(rows)
  }
}

data Moves { rises: Int = 0, falls: Int = 0 }

fn Moves.of(rows: [Row]) -> Moves {
  var moves = Moves {}
  for at in 1..rows.size {
    if rows[at].figure > rows[at - 1].figure { moves.rises += 1 }
    if rows[at].figure < rows[at - 1].figure { moves.falls += 1 }
  }

  moves
}

fn Moves.are_mostly_rises(self) -> Bool { @rises >= 8 and @rises > 4 * @falls }

// A roof's output can't go twelve hours without losing a tenth, however little it changes at a
// time.
fn holds_its_gain(rows: [Row], step: Step) -> Bool {
  // Days of zeros and then a clear morning never fall either.
  lit = rows[(rows.find_where(row => row.figure > 0) else 0)..]
  gain = Int(lit[lit.size - 1].figure) - lit[0].figure
  var highest = Int(lit[0].figure)
  for row in lit {
    highest = max(highest, row.figure)
    fall = highest - row.figure
    if fall >= gain or 10 * fall > highest.abs() { return false }
  }

  Set.of(lit.map(row => row.stamp)).size * step >= 12 * hour
}

// A clear morning's climb is over within twelve hours, and gains more than a tenth in three.
fn outlasts_a_morning(rows: [Row]) -> Bool {
  (first, last) = (rows[0], rows[rows.size - 1])
  first_rise = rows.first_where(row => row.figure > first.figure) else last
  climb = last.stamp - first_rise.stamp
  climb >= 12 * hour or (climb >= 3 * hour and 10 * first.figure > 9 * last.figure)
}
