import ./wall_clock { Change }

// Like Berlin's, with minutes counted from midnight UTC on the day of the change.
const autumn = WallClock(120, [Change { at: 60, offset: 60 }])
const spring = WallClock(60, [Change { at: 60, offset: 120 }])

fn instants(stamps: [Int], clock: WallClock, edge: Edge) -> List<Int> {
  place(stamps, clock, edge).map(instant => instant else -999)
}

test "both passes through the repeated hour are kept" {
  expect instants([90, 120, 150, 120, 150, 180], autumn, :start) == [-30, 0, 30, 60, 90, 120]
  expect instants([60, 120, 120, 180], autumn, :start) == [-60, 0, 60, 120]
}

test "so they are in an export that a spreadsheet has sorted" {
  expect instants([90, 120, 120, 150, 150, 180], autumn, :start) == [-30, 0, 60, 30, 90, 120]
}

test "a reading that's missing from the first pass doesn't pull the second one back" {
  expect instants([120, 135, 120, 135, 150, 165], autumn, :start) == [0, 15, 60, 75, 90, 105]
}

test "an interval that ends at the change may be stamped by either clock" {
  expect instants([120, 150, 120, 150, 180], autumn, :end) == [0, 30, 60, 90, 120]
  expect instants([120, 150, 180, 150, 180], autumn, :end) == [0, 30, 60, 90, 120]
  expect instants([90, 180, 210], spring, :end) == [30, 60, 90]
  expect instants([90, 120, 210], spring, :end) == [30, 60, 90]
}

test "a third pass, and the skipped hour, have no instant" {
  expect place([150, 150, 150], autumn, :start) == [some(30), some(90), none]
  expect place([90, 150, 180], spring, :start) == [some(30), none, some(60)]
}

test "a logger's complete export gets its true instants, at any step and phase" {
  (clock, edge) = (each(autumn, spring), each(Edge.start, Edge.end))
  stamps_by_old_time = edge == :end and each(false, true)
  for step in [1, 5, 10, 15, 20, 30, 60] {
    for phase in 0..min(step, 3) {
      truth = List.filled_by(360 / step, at => phase - 120 + at * step)
      stamps = truth.map(it => if stamps_by_old_time {
        clock.stamp_at(it - 1) + 1
      } else {
        clock.stamp_at(it)
      })

      expect instants(stamps, clock, edge) == truth
      expect instants(stamps.sorted(), clock, edge).sorted() == truth
    }
  }
}
