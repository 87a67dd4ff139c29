// Tells night from day by the roofs' own output. Many inverters write nothing in the dark, and
// those gaps shouldn't hide the ones that matter.
import ./wall_clock { usual_quarters }

// For each quarter hour of `output`, whether it's in the night, going by the week around it.
pub fn nights(output: [Int]) -> List<Bool> {
  var is_night = List<Bool>()
  for start in 0..output.size by usual_quarters {
    var best = List.filled(usual_quarters, 0)
    for at in max(start - 3 * usual_quarters, 0)..min(start + 4 * usual_quarters, output.size) {
      best[at % usual_quarters] = max(best[at % usual_quarters], output[at])
    }

    is_night.extend(night_of(best)[..min(usual_quarters, output.size - start)])
  }

  is_night
}

// The night is the longest stretch of the day in which the output stays under a twentieth of its
// peak. Any other such stretch is an outage. With no output at all there's no telling, so no night.
fn night_of(best: [Int]) -> List<Bool> {
  peak = best.max() else 0
  var run = 0, longest = 0, longest_end = 0

  // Twice around, since the night may run over the end of the list.
  for at in 0..2 * best.size {
    run = if best[at % best.size] * 20 < peak { run + 1 } else { 0 }
    if run > longest { (longest, longest_end) = (run, at) }
  }

  List.filled_by(best.size, at => (longest_end - at).floor_mod(best.size) < longest)
}

expect night_of([0, 4, 100, 0, 90, 5, 0]) == [true, true, false, false, false, false, true]
expect night_of([0, 0]) == [false, false]
