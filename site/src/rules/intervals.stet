// Finds the interval that a logger kept, and so how long each reading lasts and where the gaps are.
import ../reading/row { Step }
import ./convention { Edge }
import ./energy { Length }
import ./row_promises

// This many readings in a row, all equally far apart, mean that the logger's interval was changed.
pub const steady_run = 8

// Whether two readings that are `distance` apart have no gap between them.
pub fn is_near(distance: Int, interval: Step) -> Bool { 2 * distance < 3 * interval }

// A reading lasts until the one beside it, unless that's so far off that some must be missing.
pub fn lengths(instants: [Int], step: Step, edge: Edge) -> List<Length> {
  claim instants.is_empty() or row_promises.are_lengths(result, instants, step, edge)

  var found = List<Length>()
  for at, interval in intervals(instants, step) {
    invariant found.size == at
    invariant every done in 0..at { row_promises.is_length(found[done], instants, done, step) }

    distance = instants[at + 1] - instants[at]
    found.push(if is_near(distance, interval) { distance } else { interval })
  }

  // The outermost reading has nothing beside it, and is taken to be like the one next to it.
  match edge {
    :start => found.push(found.last() else step)
    :end => found.insert(0, found.first() else step)
  }

  found
}

// What the logger was set to between each instant and the next. That's the usual interval, unless
// the nearest steady runs on either side agree on another.
pub fn intervals(instants: [Int], step: Step) -> List<Step> {
  claim result.size == max(instants.size - 1, 0)
  claim every at, interval in result { row_promises.is_interval(interval, instants, at, step) }

  steady = steady_distances(instants)
  var found = List.filled(steady.size, step), last: Int? = none
  for at, distance in steady {
    invariant if last is some(before) {
      0 <= before < at and every between in before + 1..at { steady[between] is none }
    }

    interval = distance else continue
    from = if last is some(before) and steady[before] == distance { before } else { at }
    prove row_promises.are_nearest_runs(interval, instants, from, at)
    for between in from..=at { found[between] = interval }
    last = at
  }

  found
}

// The distance from each instant to the next, where that's part of a steady run.
fn steady_distances(instants: [Int]) -> List<Step?> {
  claim result.size == max(instants.size - 1, 0)
  claim every at, distance in result {
    match distance {
      some(interval) => row_promises.is_steady_at(interval, instants, at)
      none => row_promises.is_unsteady_at(instants, at)
    }
  }

  distances = List.filled_by(max(instants.size - 1, 0), at => instants[at + 1] - instants[at])
  var found = List<Step?>()
  while found.size < distances.size {
    // Each turn takes a whole run, so a short one isn't the end of a longer one.
    invariant found.is_empty()
      or found.size >= distances.size
      or distances[found.size - 1] != distances[found.size]

    distance = distances[found.size]
    run = distances[found.size..].find_where(other => other != distance)
      else (distances.size - found.size)
    prove if run >= steady_run {
      row_promises.is_steady(instants, found.size, found.size + run)
    }

    found.grow_by(run, if run >= steady_run { Step.of(distance) } else { none })
  }

  found
}
