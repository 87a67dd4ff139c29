// Finds where an export was pasted over another's time, with its stamps between the other's. Its
// lines aren't copies, so their energy would count twice.
import ../../reading/row { Row, Step }
import ../intervals { is_near }
import ../wall_clock { hour }
import ./pasted_lines { Pace, PastedLines, nearest }

// The first of two lines in a row that each fall between readings above with no gap between them.
pub fn first_overlap(pasted: PastedLines) -> Row? {
  var above = Map<Int, Pace>(), last_covered: Row? = none
  for at, line in pasted.lines {
    if above.has(line.instant) {
      last_covered = none
    } else if interval_over(line.instant, above) is some(interval) {
      if last_covered is not none { return last_covered }
      last_covered = line.row

      // Splitting a stretch that has no gap doesn't make one.
      above[line.instant] = Pace { before: interval, after: interval }
    } else {
      last_covered = none
      above[line.instant] = pasted.paces[at]
    }
  }

  none
}

// The interval of the nearest readings on either side, unless there's a gap between them.
fn interval_over(instant: Int, readings: Map<Int, Pace>) -> Step? {
  (from, earlier) = try nearest(instant, -1, 2 * hour, readings)
  (to, later) = try nearest(instant, 1, 2 * earlier.after, readings)
  interval = min(earlier.after, later.before)
  if is_near(to - from, interval) { interval } else { none }
}
