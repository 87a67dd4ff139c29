// The third stage: estimates a roof's short gaps from what a neighbor measured.
import ./resample { Measured }
import ./wall_clock { quarter_hour, usual_quarters }

// The quarter hours from `from` up to `to`, none of which was measured in full.
pub data Gap { from: Int, to: Int }

pub fn Gap.size(self) -> Int { @to - @from }

// `neighbor` is a position in the list of roofs. Only a running total's gap is filled `evenly`.
pub type Outcome = filled(neighbor: Int) | evenly | too_long | no_neighbor

pub fn Outcome.is_filled(self) -> Bool { self is :filled(_) | :evenly }

// An estimate covers only the minutes that weren't measured, and is kept apart from those that
// were.
pub data Filled { estimates: List<Int?>, gaps: List<(Gap, Outcome)> }

// Fills `own`'s gaps of at most `limit` quarter hours, each from the first of `neighbors` that can.
// If one is `chosen`, the others are tried only where its zeros are passed over.
pub fn fill(
  own: [Measured],
  roofs: [List<Measured>],
  neighbors: [Int],
  limit: Int,
  chosen: Int? = none,
) -> Filled {
  require every neighbor in neighbors {
    0 <= neighbor < roofs.size and roofs[neighbor].size == own.size
  }

  claim result.estimates.size == own.size

  // No part of a gap that's longer than the limit is estimated.
  claim every at in 0..own.size {
    if result.estimates[at] is not none { is_in_short_gap(own, at, limit) }
  }

  // An estimate rests on a measurement, and is never more than the roof's best quarter hour.
  claim every at in 0..own.size {
    if result.estimates[at] is some(energy) {
      0 <= energy <= best_quarter(own)
        and any neighbor in neighbors { roofs[neighbor][at].is_whole() }
    }
  }

  // No gap with sun on both sides is filled from a neighbor that made nothing in it.
  claim every listed in result.gaps {
    if listed.1 is :filled(neighbor) and has_sun_around(own, listed.0) {
      made_in(roofs[neighbor], listed.0) > 0
    }
  }

  claim every listed in result.gaps {
    if listed.1 is :filled(neighbor) { respects_choice(neighbor, chosen, own, roofs, listed.0) }
  }

  // Every gap is listed, in order, and the list says what was really done.
  claim every gap: Gap {
    if is_gap(own, gap) {
      any listed in result.gaps { listed.0 == gap }
    }
  }

  claim are_in_order(result.gaps)
  claim every listed in result.gaps {
    is_gap(own, listed.0)
      and is_done(listed.0, listed.1, own, roofs, neighbors, limit, result.estimates)
  }

  ceiling = best_quarter(own)
  var estimates: List<Int?> = List.filled(own.size, none), gaps = List<(Gap, Outcome)>()
  found = find_gaps(own)
  for done, gap in found {
    invariant estimates.size == own.size and gaps.size == done
    invariant every at in 0..done { gaps[at].0 == found[at] }
    invariant every at in 0..own.size {
      estimates[at] is none or (done > 0 and at < found[done - 1].to)
    }

    // Filling a later gap doesn't disturb an earlier one.
    invariant every listed in gaps {
      is_done(listed.0, listed.1, own, roofs, neighbors, limit, estimates)
    }

    if gap.size() > limit {
      gaps.push((gap, :too_long))
    } else if choose_neighbor(
      own,
      roofs,
      candidates(own, roofs, neighbors, chosen, gap, ceiling),
      gap,
      ceiling,
    ) is some((neighbor, scale)) {
      for at in gap.from..gap.to {
        estimates[at] = estimate(own[at], roofs[neighbor][at], scale, ceiling)
      }

      prove is_scaled(estimates, gap, own, roofs[neighbor], scale, ceiling)
      gaps.push((gap, :filled(neighbor)))
    } else {
      gaps.push((gap, :no_neighbor))
    }
  }

  Filled { estimates, gaps }
}

pub spec fn are_in_order(gaps: [(Gap, Outcome)]) -> Bool {
  every later in 0..gaps.size {
    every earlier in 0..later { gaps[earlier].0.to < gaps[later].0.from }
  }
}

// Just a gap over the limit is too long, and just one that's filled has estimates.
pub spec fn is_done(
  gap: Gap,
  outcome: Outcome,
  own: [Measured],
  roofs: [List<Measured>],
  neighbors: [Int],
  limit: Int,
  estimates: [Int?],
) -> Bool {
  (outcome == :too_long) == (gap.to - gap.from > limit) and match outcome {
    :filled(neighbor) => neighbors.has(neighbor) and any scale: F64 {
      any ceiling: Int {
        is_scaled(estimates, gap, own, roofs[neighbor], scale, ceiling)
      }
    }
    :evenly => false
    else => every at in gap.from..gap.to { estimates[at] is none }
  }
}

// Each of the gap's estimates is made from the same quarter hour of `theirs`.
pub spec fn is_scaled(
  estimates: [Int?],
  gap: Gap,
  own: [Measured],
  theirs: [Measured],
  scale: F64,
  ceiling: Int,
) -> Bool {
  every at in gap.from..gap.to {
    theirs[at].minutes >= quarter_hour
      and estimates[at] == some(scaled(theirs[at].energy, own[at].minutes, scale, ceiling))
  }
}

// The neighbor's energy at this roof's size, for the minutes that this roof didn't measure.
pub spec fn scaled(theirs: Int, own_minutes: Int, scale: F64, ceiling: Int) -> Int {
  energy = F64(theirs.clamp(Int.min_value(), Int.max_value()))
  missing = quarter_hour - own_minutes.clamp(0, quarter_hour)
  (energy * scale).round().to_int_clamped(0, ceiling.clamp(0, Int.max_value())) * missing
    / quarter_hour
}

// The quarter hours just before and just after the gap both have over 5% of any other.
pub spec fn has_sun_around(own: [Measured], gap: Gap) -> Bool {
  0 < gap.from <= gap.to < own.size and every quarter in own {
    20 * own[gap.from - 1].energy > quarter.energy and 20 * own[gap.to].energy > quarter.energy
  }
}

pub spec fn made_in(theirs: [Measured], gap: Gap) -> Int {
  theirs[gap.from..gap.to].sum(quarter => quarter.energy)
}

// Another neighbor stands in only if the chosen one's readings came to nothing, with sun around.
pub spec fn respects_choice(
  neighbor: Int,
  chosen: Int?,
  own: [Measured],
  roofs: [List<Measured>],
  gap: Gap,
) -> Bool {
  wanted = chosen else neighbor
  wanted == neighbor
    or (0 <= wanted < roofs.size
      and roofs[wanted].size == own.size
      and has_sun_around(own, gap)
      and made_in(roofs[wanted], gap) <= 0
      and any at in gap.from..gap.to { roofs[wanted][at].minutes > 0 })
}

pub spec fn is_in_short_gap(own: [Measured], at: Int, limit: Int) -> Bool {
  any gap: Gap {
    is_gap(own, gap) and gap.from <= at < gap.to and gap.to - gap.from <= limit
  }
}

// Before a roof's first reading and after its last, nobody knows how long the silence is.
pub spec fn is_gap(own: [Measured], gap: Gap) -> Bool {
  0 < gap.from < gap.to < own.size
    and own[gap.from - 1].minutes >= quarter_hour
    and own[gap.to].minutes >= quarter_hour
    and every at in gap.from..gap.to { own[at].minutes < quarter_hour }
}

pub fn find_gaps(own: [Measured]) -> List<Gap> {
  claim every gap in result { is_gap(own, gap) }
  claim every gap: Gap {
    if is_gap(own, gap) { result.has(gap) }
  }

  claim every later in 0..result.size {
    every earlier in 0..later { result[earlier].to < result[later].from }
  }

  var gaps = List<Gap>(), last_whole = -1
  for at, quarter in own {
    invariant -1 <= last_whole < at and (last_whole < 0 or own[last_whole].minutes >= quarter_hour)

    if not quarter.is_whole() { continue }
    if 0 <= last_whole < at - 1 { gaps.push(Gap { from: last_whole + 1, to: at }) }
    last_whole = at
  }

  gaps
}

pub fn best_quarter(own: [Measured]) -> Int {
  claim result >= 0
  claim result == 0 or any quarter in own { quarter.energy == result }
  claim every quarter in own { quarter.energy <= result }

  var best = 0
  for quarter in own { best = max(best, quarter.energy) }
  best
}

// The neighbors that may fill a gap, in order.
pub fn candidates(
  own: [Measured],
  roofs: [List<Measured>],
  neighbors: [Int],
  chosen: Int?,
  gap: Gap,
  ceiling: Int,
) -> List<Int> {
  is_sunny = 20 * min(own[gap.from - 1].energy, own[gap.to].energy) > ceiling
  believed = neighbors.filter(
    neighbor => not (is_sunny and says_nothing_was_made(roofs[neighbor][gap.from..gap.to]))
  )
  if chosen is some(wanted) and (believed.has(wanted) or not neighbors.has(wanted)) {
    believed.filter(neighbor => neighbor == wanted)
  } else {
    believed
  }
}

fn says_nothing_was_made(quarters: [Measured]) -> Bool {
  quarters.any(quarter => quarter.minutes > 0) and quarters.sum(quarter => quarter.energy) <= 0
}

pub fn choose_neighbor(
  own: [Measured],
  roofs: [List<Measured>],
  neighbors: [Int],
  gap: Gap,
  ceiling: Int,
) -> (Int, F64)? {
  require 0 <= gap.from <= gap.to
  claim if result is some((neighbor, _)) {
    neighbors.has(neighbor) and every at in gap.from..gap.to { roofs[neighbor][at].is_whole() }
  }

  // A neighbor that says zero may be in the dark, or may have tripped. So it's believed only if no
  // later one saw the sun.
  var in_the_dark: Int? = none
  for neighbor in neighbors {
    theirs = roofs[neighbor]
    if not theirs[gap.from..gap.to].all(quarter => quarter.is_whole()) { continue }
    in_gap = theirs[gap.from..gap.to].sum(quarter => quarter.energy)
    if in_gap <= 0 {
      if in_the_dark is none and not is_switched_off(own, theirs, gap, ceiling) {
        in_the_dark = neighbor
      }
    } else if scale_near(own, theirs, gap, in_gap) is some(scale) {
      if in_the_dark is none or is_sunlight(F64(in_gap) * scale, ceiling) {
        return (neighbor, scale)
      }
    }
  }

  (try in_the_dark, 0.0)
}

// More than a glimmer, for a roof whose best quarter hour is `ceiling`.
fn is_sunlight(energy: F64, ceiling: Int) -> Bool { energy * 20.0 > F64(ceiling) }

// It made nothing in the hour or the day on either side, though this roof had sun.
fn is_switched_off(own: [Measured], theirs: [Measured], gap: Gap, ceiling: Int) -> Bool {
  [4, usual_quarters].any(reach => {
    (own_sum, their_sum) = sums_near(own, theirs, gap, reach)
    their_sum <= 0 and is_sunlight(F64(own_sum), ceiling)
  })
}

// How much this roof makes for each watt-hour of its neighbor's, which made `in_gap`. The hour on
// either side is best, since it has the same shadows, but a wider look is needed if that hour was
// nearly dark.
fn scale_near(own: [Measured], theirs: [Measured], gap: Gap, in_gap: Int) -> F64? {
  for reach in [4, usual_quarters, 7 * usual_quarters] {
    (own_sum, their_sum) = sums_near(own, theirs, gap, reach)
    if their_sum * 4 >= in_gap { return F64(own_sum) / F64(their_sum) }
  }

  none
}

// What each roof made within `reach` quarter hours of the gap, while both were measuring.
fn sums_near(own: [Measured], theirs: [Measured], gap: Gap, reach: Int) -> (Int, Int) {
  var own_sum = 0, their_sum = 0
  for at in max(gap.from - reach, 0)..min(gap.to + reach, own.size) {
    if not (own[at].is_whole() and theirs[at].is_whole()) { continue }
    own_sum += own[at].energy
    their_sum += theirs[at].energy
  }

  (own_sum, their_sum)
}

fn estimate(own: Measured, theirs: Measured, scale: F64, ceiling: Int) -> Int {
  require ceiling >= 0
  claim 0 <= result <= ceiling
  claim result == scaled(theirs.energy, own.minutes, scale, ceiling)

  whole = (F64(theirs.energy) * scale).round().to_int_clamped(0, ceiling)
  whole * (quarter_hour - own.minutes.clamp(0, quarter_hour)) / quarter_hour
}
