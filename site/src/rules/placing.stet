// Gives each of an export's stamps its instant. This is where the repeated hour is told from a
// duplicate.
import ./convention { Edge }
import ./wall_clock { WallClock }

// Every instant that a stamp could stand for, earliest first.
//
// An interval that ends just as the clocks change may be stamped by the old time or by the new one,
// and loggers differ. So an end also means one minute after the minute before it.
pub fn meanings(stamp: Int, clock: WallClock, edge: Edge) -> List<Int> {
  claim every instant in result { could_mean(stamp, instant, clock, edge) }
  claim every instant: Int {
    if could_mean(stamp, instant, clock, edge) { result.has(instant) }
  }

  claim every at in 1..result.size { result[at - 1] <= result[at] }

  var instants = clock.instants_of(stamp)
  if edge == :start { return instants }
  minutes_before = clock.instants_of(stamp - 1)
  for at, minute_before in minutes_before {
    invariant every instant: Int {
      if clock.shows(instant) == stamp { instants.has(instant) }
    }

    invariant every done in minutes_before[..at] { instants.has(done + 1) }

    if not instants.has(minute_before + 1) { instants.push(minute_before + 1) }
  }

  instants.sort()
  instants
}

pub spec fn could_mean(stamp: Int, instant: Int, clock: WallClock, edge: Edge) -> Bool {
  clock.shows(instant) == stamp
    or (edge == :end and instant > Int.min_value() and clock.shows(instant - 1) == stamp - 1)
}

// Returns each stamp's instant, or none for a stamp that has no instant left to take.
pub fn place(stamps: [Int], clock: WallClock, edge: Edge) -> List<Int?> {
  claim is_placing(result, stamps, clock, edge)

  var last_use = Map<Int, Int>()
  for at, stamp in stamps {
    invariant every i in 0..at { last_use.get(stamps[i]) is some(last) and last >= i }

    last_use[stamp] = at
  }

  var placed = List<Int?>(), taken = Set<Int>(), previous = Int.min_value()
  for at, stamp in stamps {
    invariant placed.size == at
    invariant every instant: Int { taken.has(instant) == placed.has(some(instant)) }
    invariant previous == Int.min_value() or placed.has(some(previous))
    invariant every i in 0..at { is_placed_well(placed, i, stamps, clock, edge) }

    free = meanings(stamp, clock, edge).filter(instant => not taken.has(instant))
    chosen = choose(free, previous, last_use.get(stamp) != at)
    placed.push(chosen)
    if chosen is some(instant) {
      taken.add(instant)
      previous = instant
    }
  }

  placed
}

pub spec fn is_placing(placed: [Int?], stamps: [Int], clock: WallClock, edge: Edge) -> Bool {
  placed.size == stamps.size
    and every i in 0..stamps.size { is_placed_well(placed, i, stamps, clock, edge) }
}

pub spec fn is_placed_well(
  placed: [Int?],
  i: Int,
  stamps: [Int],
  clock: WallClock,
  edge: Edge,
) -> Bool {
  0 <= i < placed.size <= stamps.size and match placed[i] {
    // A reading is left over only if every instant that its stamp could mean has one already.
    none => every instant: Int {
      not (could_mean(stamps[i], instant, clock, edge) and is_free(placed, i, instant))
    }

    // No two readings land on the same instant. An earlier one is passed over only by a stamp's
    // last line, and only if the export has got beyond it.
    some(chosen) => could_mean(stamps[i], chosen, clock, edge)
      and is_free(placed, i, chosen)
      and every earlier: Int {
        if earlier < chosen
            and could_mean(stamps[i], earlier, clock, edge)
            and is_free(placed, i, earlier) {
          not is_after_all(placed, i, earlier)
            and every j in i + 1..stamps.size { stamps[j] != stamps[i] }
        }
      }
  }
}

pub spec fn is_free(placed: [Int?], count: Int, instant: Int) -> Bool {
  count <= placed.size and every j in 0..count { placed[j] != some(instant) }
}

spec fn is_after_all(placed: [Int?], count: Int, instant: Int) -> Bool {
  count <= placed.size and instant > 0 and every j in 0..count { (placed[j] else 0) < instant }
}

// A stamp that comes twice takes its instants in turn, even if the export was sorted by its stamps.
// One that comes once belongs to whichever pass through the hour the export has reached.
fn choose(free: [Int], previous: Int, comes_again: Bool) -> Int? {
  proved require every at in 1..free.size { free[at - 1] <= free[at] }
  claim every instant in free {
    if comes_again or instant > previous { result is some(chosen) and chosen <= instant }
  }

  claim match result {
    some(instant) => free.has(instant)
    none => free.is_empty()
  }

  earliest = try free.first()
  if comes_again {
    earliest
  } else {
    free.first_where(instant => instant > previous) else earliest
  }
}

// The positions of two lines, and the instants at which they were written.
pub data Passes { first: Int, second: Int, early: Int, late: Int }

// The two lines have one stamp, which could mean just those instants, and no other line above
// them could mean either. The export may be in any order, as after a spreadsheet has sorted it.
pub spec fn are_both_passes(stamps: [Int], passes: Passes, clock: WallClock, edge: Edge) -> Bool {
  Passes { first, second, early, late } = passes
  0 <= first < second < stamps.size
    and stamps[first] == stamps[second]
    and early < late
    and could_mean(stamps[first], early, clock, edge)
    and could_mean(stamps[first], late, clock, edge)
    and (every instant: Int {
      instant == early or instant == late or not could_mean(stamps[first], instant, clock, edge)
    })
    and every other in 0..second {
      other == first
        or not (could_mean(stamps[other], early, clock, edge)
          or could_mean(stamps[other], late, clock, edge))
    }
}

// The repeated hour is never discarded, whichever end of an interval is stamped. The first line
// gets the first pass through it, and the second line the second.
pub proof fn keeps_both_passes(
  placed: [Int?],
  stamps: [Int],
  passes: Passes,
  clock: WallClock,
  edge: Edge,
) {
  require is_placing(placed, stamps, clock, edge) and are_both_passes(stamps, passes, clock, edge)
  claim placed[passes.first] == some(passes.early) and placed[passes.second] == some(passes.late)
}

// Readings made at these instants, one after another, could have been given these stamps.
pub spec fn could_be_times(stamps: [Int], instants: [Int], clock: WallClock, edge: Edge) -> Bool {
  instants.size == stamps.size
    and (every at, instant in instants {
      instant > 0 and could_mean(stamps[at], instant, clock, edge)
    })
    and every later in 0..instants.size {
      every earlier in 0..later { instants[earlier] < instants[later] }
    }
}

// If a logger wrote an export in order, by the chosen clock, then none of its first `count` lines
// is left over. Any of its readings may be missing, and it may stamp the change itself by either
// time.
pub proof fn keeps_a_true_export(
  placed: [Int?],
  stamps: [Int],
  instants: [Int],
  clock: WallClock,
  edge: Edge,
  count: Int,
) {
  require is_placing(placed, stamps, clock, edge) and could_be_times(stamps, instants, clock, edge)
  require 0 <= count <= stamps.size
  claim every at in 0..count { placed[at] is some(found) and found <= instants[at] }
  decreases count

  // No line above was put later than its true time, so this line's own is still free.
  if count > 0 {
    keeps_a_true_export(placed, stamps, instants, clock, edge, count - 1)
  }
}

// Whether the stamps could have been written one after another. `placed` is what `place` made of
// them, which mostly saves looking up their meanings again.
pub fn are_in_order(stamps: [Int], placed: [Int?], clock: WallClock, edge: Edge) -> Bool {
  proved require is_placing(placed, stamps, clock, edge)
  claim every times: List<Int> {
    if could_be_times(stamps, times, clock, edge) { result }
  }

  prove every times: List<Int> {
    if could_be_times(stamps, times, clock, edge) {
      every at in 0..stamps.size { placed[at] is some(found) and found <= times[at] }
    }
  } by {
    keeps_a_true_export(placed, stamps, times, clock, edge, stamps.size)
  }

  var latest = 0
  for at, stamp in stamps {
    invariant every times: List<Int> {
      if could_be_times(stamps, times, clock, edge) {
        latest <= if at == 0 { 0 } else { times[at - 1] }
      }
    }

    latest = if placed[at] is some(instant) and instant > latest {
      instant
    } else {
      meanings(stamp, clock, edge).first_where(instant => instant > latest) else return false
    }
  }

  true
}
