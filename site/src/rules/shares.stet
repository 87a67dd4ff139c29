// The third stage for a running total. The rise over each outage is known, so all that's estimated
// is when it was made.
import ./fill { Filled, Gap, Outcome, best_quarter, candidates, choose_neighbor, find_gaps }
import ./resample { Measured }
import ./rises { Outage }
import ./wall_clock { quarter_hour }

part proofs/shares

// Shares out the `outages` that lie in gaps of at most `limit` quarter hours. The rest are
// unplaced, and the second result has them by the quarter hour of their last minute. `first` is the
// number of `own`'s first quarter hour, and neighbors are picked as `fill` picks them.
pub fn share(
  own: [Measured],
  roofs: [List<Measured>],
  neighbors: [Int],
  limit: Int,
  chosen: Int?,
  outages: [Outage],
  first: Int,
) -> (Filled, List<Int>) {
  require every neighbor in neighbors {
    0 <= neighbor < roofs.size and roofs[neighbor].size == own.size
  }

  require every at in 1..outages.size { outages[at - 1].end <= outages[at].start }
  claim result.0.estimates.size == own.size and result.1.size == own.size

  // Not a milliwatt-hour is lost or gained, and no part is negative.
  claim result.0.estimates.sum(it => it else 0) + result.1.sum() == outages.sum(it => it.energy)
  claim every energy in result.1 { energy >= 0 }
  claim every at in 0..own.size {
    if result.0.estimates[at] is some(energy) {
      energy >= 0 and fill.is_in_short_gap(own, at, limit)
    }
  }

  // Every gap is listed, in order, and the list says what was really done.
  claim every gap: Gap {
    if fill.is_gap(own, gap) {
      any listed in result.0.gaps { listed.0 == gap }
    }
  }

  claim fill.are_in_order(result.0.gaps)
  claim every listed in result.0.gaps {
    fill.is_gap(own, listed.0)
      and is_done(listed.0, listed.1, own, limit, outages, first, result.0.estimates)
  }

  claim every listed in result.0.gaps {
    if listed.1 is :filled(neighbor) {
      neighbors.has(neighbor) and may_lend(neighbor, chosen, own, roofs, listed.0)
    }
  }

  best = best_quarter(own)
  var estimates: List<Int?> = List.filled(own.size, none), gaps = List<(Gap, Outcome)>()
  var unplaced = List.filled(own.size, 0), done = 0
  found = find_gaps(own)
  for count, gap in found {
    invariant estimates.size == own.size and unplaced.size == own.size and gaps.size == count
    invariant every at in 0..count { gaps[at].0 == found[at] }
    invariant every at in 0..own.size {
      estimates[at] is none or (count > 0 and at < found[count - 1].to)
    }

    invariant done == 0
      or (count > 0 and outages[done - 1].start < (first + found[count - 1].to) * quarter_hour)
    invariant estimates.sum(it => it else 0) + unplaced.sum()
      == outages[..done].sum(it => it.energy)
    invariant every energy in unplaced { energy >= 0 }

    // Filling a later gap doesn't disturb an earlier one.
    invariant every listed in gaps {
      is_done(listed.0, listed.1, own, limit, outages, first, estimates)
    }

    if gap.size() > limit {
      gaps.push((gap, :too_long))
      continue
    }

    (from, to) = find_inside(outages, done, gap, first)
    leave_unplaced(outages[done..from], first, edit unplaced)
    neighbor = pick_neighbor(own, roofs, neighbors, chosen, gap, best)
    (outcome, shares) = share_gap(own, roofs, neighbor, gap, best, outages[from..to], first)
    record(shares, gap, edit estimates)
    gaps.push((gap, outcome))
    done = to
  }

  leave_unplaced(outages[done..], first, edit unplaced)
  (Filled { estimates, gaps }, unplaced)
}

// Just a gap over the limit stays empty, and any other has exactly its rise. In a neighbor's shape,
// that puts no quarter hour above the roof's best.
pub spec fn is_done(
  gap: Gap,
  outcome: Outcome,
  own: [Measured],
  limit: Int,
  outages: [Outage],
  first: Int,
  estimates: [Int?],
) -> Bool {
  if gap.to - gap.from > limit {
    outcome == :too_long and every at in gap.from..gap.to { estimates[at] is none }
  } else {
    outcome is :filled(_) | :evenly
      and estimates[gap.from..gap.to].sum(it => it else 0) == rise_in(gap, outages, first)
      and every at in gap.from..gap.to {
        estimates[at] is some(energy)
          and (outcome == :evenly or own[at].energy + energy <= best_quarter(own))
      }
  }
}

// The rise over the outages that lie inside a gap.
pub spec fn rise_in(gap: Gap, outages: [Outage], first: Int) -> Int {
  outages.sum(it => if is_inside(it, gap, first) { it.energy } else { 0 })
}

spec fn is_inside(outage: Outage, gap: Gap, first: Int) -> Bool {
  (first + gap.from) * quarter_hour <= outage.start
    and outage.end <= (first + gap.to) * quarter_hour
}

// As for any roof, the choice is respected, and with sun around, the neighbor made something.
pub spec fn may_lend(
  neighbor: Int,
  chosen: Int?,
  own: [Measured],
  roofs: [List<Measured>],
  gap: Gap,
) -> Bool {
  fill.respects_choice(neighbor, chosen, own, roofs, gap)
    and (not fill.has_sun_around(own, gap) or fill.made_in(roofs[neighbor], gap) > 0)
}

// The positions of the gap's outages, of which none is among the first `done`.
fn find_inside(outages: [Outage], done: Int, gap: Gap, first: Int) -> (Int, Int) {
  proved require 0 <= done <= outages.size and gap.from < gap.to
  proved require every at in 1..outages.size { outages[at - 1].end <= outages[at].start }
  proved require done == 0 or outages[done - 1].start < (first + gap.from) * quarter_hour
  claim done <= result.0 <= result.1 <= outages.size
  claim result.1 == 0 or outages[result.1 - 1].start < (first + gap.to) * quarter_hour
  claim outages[result.0..result.1].sum(it => it.energy) == rise_in(gap, outages, first)

  (start, end) = ((first + gap.from) * quarter_hour, (first + gap.to) * quarter_hour)
  var from = done
  while from < outages.size and outages[from].start < start { from += 1 }
  var to = from
  while to < outages.size and outages[to].end <= end { to += 1 }
  proof are_just_those_inside(outages, from, to, gap, first)
  (from, to)
}

fn pick_neighbor(
  own: [Measured],
  roofs: [List<Measured>],
  neighbors: [Int],
  chosen: Int?,
  gap: Gap,
  best: Int,
) -> Int? {
  proved require every neighbor in neighbors {
    0 <= neighbor < roofs.size and roofs[neighbor].size == own.size
  }

  proved require fill.is_gap(own, gap) and best == best_quarter(own)
  claim if result is some(neighbor) {
    neighbors.has(neighbor) and may_lend(neighbor, chosen, own, roofs, gap)
  }

  choose_neighbor(own, roofs, candidates(own, roofs, neighbors, chosen, gap, best), gap, best)?.0
}

fn record(shares: [Int], gap: Gap, edit estimates: List<Int?>) {
  proved require 0 <= gap.from <= gap.to <= estimates.size and shares.size == gap.to - gap.from
  proved require every at in gap.from..gap.to { estimates[at] is none }
  claim estimates.size == old estimates.size
  claim estimates.sum(it => it else 0) == (old estimates).sum(it => it else 0) + shares.sum()
  claim estimates[gap.from..gap.to].sum(it => it else 0) == shares.sum()
  claim every at in 0..estimates.size {
    estimates[at]
      == if gap.from <= at < gap.to { some(shares[at - gap.from]) } else { (old estimates)[at] }
  }

  for at, energy in shares { estimates[gap.from + at] = energy }
}

fn leave_unplaced(outages: [Outage], first: Int, edit unplaced: List<Int>) {
  claim unplaced.size == old unplaced.size
  claim unplaced.sum() == (old unplaced).sum() + outages.sum(it => it.energy)
  claim every at in 0..unplaced.size { unplaced[at] >= (old unplaced)[at] }

  for outage in outages {
    unplaced[(outage.end - 1).floor_div(quarter_hour) - first] += outage.energy
  }
}

// A share for each of the gap's quarter hours.
fn share_gap(
  own: [Measured],
  roofs: [List<Measured>],
  neighbor: Int?,
  gap: Gap,
  best: Int,
  outages: [Outage],
  first: Int,
) -> (Outcome, List<Int>) {
  claim are_shares(result.1, gap.to - gap.from, outages)
  claim result.0 == :evenly
    or (result.0 is :filled(other)
      and neighbor == other
      and every at in gap.from..gap.to { own[at].energy + result.1[at - gap.from] <= best })

  if neighbor is some(other) {
    shape = roofs[other][gap.from..gap.to].map(quarter => max(quarter.energy, 0))
    if in_shape(outages, shape, first + gap.from) is some(shares)
        and fits(shares, own[gap.from..gap.to], best) {
      return (:filled(other), shares)
    }
  }

  even = in_shape(outages, List.filled(gap.size(), 1), first + gap.from)
  (:evenly, even else panic("each outage has a minute in its gap"))
}

spec fn are_shares(shares: [Int], count: Int, outages: [Outage]) -> Bool {
  shares.size == count
    and shares.sum() == outages.sum(it => it.energy)
    and every energy in shares { energy >= 0 }
}

fn fits(shares: [Int], quarters: [Measured], best: Int) -> Bool {
  for at, quarter in quarters {
    if quarter.energy + shares[at] > best { return false }
  }

  true
}

// Shares each outage among its own minutes, so that a lone reading between two of them stays true.
// `shape` has a height for each quarter hour from the one numbered `first`. It's none if that's
// zero all through an outage.
fn in_shape(outages: [Outage], shape: [Int], first: Int) -> List<Int>? {
  proved require every height in shape { height >= 0 }
  claim if result is some(shares) { are_shares(shares, shape.size, outages) }

  var shares = List.filled(shape.size, 0)
  for outage in outages {
    weights = List.filled_by(shape.size, at => shape[at] * minutes_missing(outage, first + at))
    if weights.sum() == 0 { return none }
    add_shares(outage.energy, weights, edit shares)
  }

  shares
}

fn minutes_missing(outage: Outage, quarter: Int) -> Int {
  max(min(outage.end, (quarter + 1) * quarter_hour) - max(outage.start, quarter * quarter_hour), 0)
}

// What's left over from each share is carried to the next, so they add up to `energy` exactly.
fn add_shares(energy: Int, weights: [Int], edit shares: List<Int>) {
  proved require energy >= 0 and shares.size == weights.size and weights.sum() > 0
  proved require every weight in weights { weight >= 0 }
  claim shares.size == old shares.size and shares.sum() == (old shares).sum() + energy
  claim every at in 0..shares.size { shares[at] >= (old shares)[at] }

  whole = weights.sum()
  var carried: i128 = 0
  for at, weight in weights {
    invariant 0 <= carried < whole
    invariant (shares.sum() - (old shares).sum()) * whole + carried == energy * weights[..at].sum()

    due = i128(energy) * weight + carried
    shares[at] += Int(due / whole)
    carried = due % whole
  }
}
