// The third stage for a running total. The rise over each outage is known, so all that's estimated
// is when it was made.
import ./fill { Filled, Gap, Outcome, best_quarter, candidates, choose_neighbor, find_gaps }
import ./resample { Measured }
import ./rises { Outage }
import ./wall_clock { quarter_hour }

// Shares out the `outages` that lie in gaps of at most `limit` quarter hours. The rest are
// unplaced, and the second result has them by the quarter hour of their last minute. `first` is the
// number of `own`'s first quarter hour, and neighbors are picked as `fill` picks them.
pub fn share(
  own: [Measured],
  roofs: [List<Measured>],
  neighbors: [Int],
  limit: Int,
  chosen: Int?,
  outages: [Outage],
  first: Int,
) -> (Filled, List<Int>) {
  best = best_quarter(own)
  var estimates: List<Int?> = List.filled(own.size, none), gaps = List<(Gap, Outcome)>()
  var unplaced = List.filled(own.size, 0), done = 0
  for gap in find_gaps(own) {
    if gap.size() > limit {
      gaps.push((gap, :too_long))
      continue
    }

    from =
      done + outages[done..].partition_point(it => it.start < (first + gap.from) * quarter_hour)
    to = from + outages[from..].partition_point(it => it.end <= (first + gap.to) * quarter_hour)
    leave_unplaced(outages[done..from], first, edit unplaced)
    allowed = candidates(own, roofs, neighbors, chosen, gap, best)
    neighbor = choose_neighbor(own, roofs, allowed, gap, best)?.0
    (outcome, shares) = share_gap(own, roofs, neighbor, gap, best, outages[from..to], first)
    for at, energy in shares { estimates[gap.from + at] = energy }
    gaps.push((gap, outcome))
    done = to
  }

  leave_unplaced(outages[done..], first, edit unplaced)
  (Filled { estimates, gaps }, unplaced)
}

fn leave_unplaced(outages: [Outage], first: Int, edit unplaced: List<Int>) {
  for outage in outages {
    unplaced[(outage.end - 1).floor_div(quarter_hour) - first] += outage.energy
  }
}

// A share for each of the gap's quarter hours.
fn share_gap(
  own: [Measured],
  roofs: [List<Measured>],
  neighbor: Int?,
  gap: Gap,
  best: Int,
  outages: [Outage],
  first: Int,
) -> (Outcome, List<Int>) {
  if neighbor is some(other) {
    shape = roofs[other][gap.from..gap.to].map(quarter => max(quarter.energy, 0))
    if in_shape(outages, shape, first + gap.from) is some(shares)
        and fits(shares, own[gap.from..gap.to], best) {
      return (:filled(other), shares)
    }
  }

  even = in_shape(outages, List.filled(gap.size(), 1), first + gap.from)
  (:evenly, even else panic("each outage has a minute in its gap"))
}

fn fits(shares: [Int], quarters: [Measured], best: Int) -> Bool {
  for at, quarter in quarters {
    if quarter.energy + shares[at] > best { return false }
  }

  true
}

// Shares each outage among its own minutes, so that a lone reading between two of them stays true.
// `shape` has a height for each quarter hour from the one numbered `first`. It's none if that's
// zero all through an outage.
fn in_shape(outages: [Outage], shape: [Int], first: Int) -> List<Int>? {
  var shares = List.filled(shape.size, 0)
  for outage in outages {
    weights = List.filled_by(shape.size, at => shape[at] * minutes_missing(outage, first + at))
    if weights.sum() == 0 { return none }
    add_shares(outage.energy, weights, edit shares)
  }

  shares
}

fn minutes_missing(outage: Outage, quarter: Int) -> Int {
  max(min(outage.end, (quarter + 1) * quarter_hour) - max(outage.start, quarter * quarter_hour), 0)
}

// What's left over from each share is carried to the next, so they add up to `energy` exactly.
fn add_shares(energy: Int, weights: [Int], edit shares: List<Int>) {
  whole = weights.sum()
  var carried: i128 = 0
  for at, weight in weights {
    due = i128(energy) * weight + carried
    shares[at] += Int(due / whole)
    carried = due % whole
  }
}
