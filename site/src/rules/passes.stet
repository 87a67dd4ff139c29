// Tells which pass through the repeated hour a line is for, so that one never corrects the other.
import ./convention { Edge }
import ./placing
import ./wall_clock { WallClock }

// Each line's pass, counted from 0. In the repeated hour, no two lines with one stamp share a pass.
pub fn find(stamps: [Int], clock: WallClock, edge: Edge) -> List<Int> {
  var found = List.filled(stamps.size, 0), seen = Map<Int, Int>()
  for at, stamp in stamps {
    if placing.meanings(stamp, clock, edge).size < 2 { continue }
    found[at] = seen.get(stamp) else 0
    seen[stamp] = found[at] + 1
  }

  found
}
