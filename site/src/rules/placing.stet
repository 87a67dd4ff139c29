// Gives each of an export's stamps its instant. This is where the repeated hour is told from a
// duplicate.
import ./convention { Edge }
import ./wall_clock { WallClock }

// Every instant that a stamp could stand for, earliest first.
//
// An interval that ends just as the clocks change may be stamped by the old time or by the new one,
// and loggers differ. So an end also means one minute after the minute before it.
pub fn meanings(stamp: Int, clock: WallClock, edge: Edge) -> List<Int> {
  claim every instant: Int {
    if clock.shows(instant) == stamp { result.has(instant) }
  }

  claim every instant in result { could_mean(stamp, instant, clock, edge) }

  var instants = clock.instants_of(stamp)
  if edge == :start { return instants }
  for minute_before in clock.instants_of(stamp - 1) {
    if not instants.has(minute_before + 1) { instants.push(minute_before + 1) }
  }

  instants.sort()
  instants
}

spec fn could_mean(stamp: Int, instant: Int, clock: WallClock, edge: Edge) -> Bool {
  clock.shows(instant) == stamp or (edge == :end and clock.shows(instant - 1) == stamp - 1)
}

// Returns each stamp's instant, or none for a stamp that has no instant left to take.
pub fn place(stamps: [Int], clock: WallClock, edge: Edge) -> List<Int?> {
  claim result.size == stamps.size
  claim every i in 0..stamps.size {
    if result[i] is some(instant) { could_mean(stamps[i], instant, clock, edge) }
  }

  // No two readings land on the same instant.
  claim every i in 0..stamps.size {
    every j in 0..i { result[i] is none or result[i] != result[j] }
  }

  // A reading is left over only if every instant at which the clock showed its stamp has a reading.
  claim every i in 0..stamps.size {
    every instant: Int {
      if result[i] is none and clock.shows(instant) == stamps[i] { result.has(some(instant)) }
    }
  }

  var last_use = Map<Int, Int>()
  for at, stamp in stamps { last_use[stamp] = at }

  var placed = List<Int?>(), taken = Set<Int>(), previous = Int.min_value()
  for at, stamp in stamps {
    invariant placed.size == at
    invariant every instant: Int { taken.has(instant) == placed.has(some(instant)) }
    invariant every i in 0..at {
      if placed[i] is some(instant) { could_mean(stamps[i], instant, clock, edge) }
    }

    invariant every i in 0..at {
      every j in 0..i { placed[i] is none or placed[i] != placed[j] }
    }

    invariant every i in 0..at {
      every instant: Int {
        if placed[i] is none and clock.shows(instant) == stamps[i] { taken.has(instant) }
      }
    }

    free = meanings(stamp, clock, edge).filter(instant => not taken.has(instant))
    chosen = choose(free, previous, last_use.get(stamp) != at)
    placed.push(chosen)
    if chosen is some(instant) {
      taken.add(instant)
      previous = instant
    }
  }

  placed
}

// A stamp that comes twice takes its instants in turn, even if the export was sorted by its stamps.
// One that comes once belongs to whichever pass through the hour the export has reached.
fn choose(free: [Int], previous: Int, comes_again: Bool) -> Int? {
  claim match result {
    some(instant) => free.has(instant)
    none => free.is_empty()
  }

  earliest = try free.first()
  if comes_again {
    earliest
  } else {
    free.first_where(instant => instant > previous) else earliest
  }
}

// The repeated hour is never discarded: if the clock showed a stamp twice, and the export has it no
// more than twice, then both of those readings are placed.
pub proof fn keeps_both_passes(
  stamps: [Int],
  clock: WallClock,
  i: Int,
  j: Int,
  early: Int,
  late: Int,
) {
  require 0 <= i < stamps.size and 0 <= j < stamps.size and stamps[i] == stamps[j]
  require every other in 0..stamps.size { stamps[other] != stamps[i] or other == i or other == j }
  require early < late and clock.shows(early) == stamps[i] and clock.shows(late) == stamps[i]
  claim place(stamps, clock, :start)[i] is not none
}
