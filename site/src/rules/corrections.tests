// Compares the corrections with a plain model that knows when each line was really written.
import ../helpers { midnight, plain_stamp, shifted_by, staged }
import ./clash { Clash }
import ./convention { Convention, Edge, Timebase }
import ./wall_clock { WallClock, hour }

table Place | zone_name: Str {
  berlin    | "Europe/Berlin"
  london    | "Europe/London"
  athens    | "Europe/Athens"
  santiago  | "America/Santiago"
  auckland  | "Pacific/Auckland"
  chatham   | "Pacific/Chatham"
}

fn Place.zone(self) -> WallClock { WallClock.named(@zone_name) else panic("that's a zone") }

type Night = plain | spring | autumn
type Hours = Int where 0 <= it <= 11

// Six hours before the clocks change, or three weeks after that.
fn Place.evening(self, night: Night) -> Int {
  zone = @zone()
  change = zone.changes.first_where(
    it => it.at > midnight("2025-01-01")
      and (it.offset > zone.offset_at(it.at - 1)) == (night == :spring)
  ) else panic("its clocks change")
  change.at - 6 * hour + (if night == :plain { 21 * 24 * hour } else { 0 })
}

// It lasts two hours and `more`, and begins with its `values`, where none is a blank.
data Paste { from: Hours, more: Hours, values: List<u8?>, is_newest_first: Bool }

data Written { line: Int = 0, instant: Int, value: Int? }

fn written(pastes: [Paste], evening: Int, step: Int) -> List<Written> {
  var lines = List<Written>()
  for paste in pastes {
    rising = List.filled_by((2 + paste.more) * hour / step + 1, at => Written {
      instant: evening + paste.from * hour + at * step,
      value: if at < paste.values.size {
        paste.values[at].map(it => Int(it % 4))
      } else {
        some((at + paste.more) % 3)
      },
    })

    own = if paste.is_newest_first { rising.reversed() } else { rising }

    // Two exports that meet at the change could be one export, unless there's a line between them.
    change = evening + 6 * hour
    if lines.last() is some(last)
        and [last, own[0]].all(it => (it.instant - change).abs() <= hour + step) {
      lines.push(Written { instant: change, value: none })
    }

    lines.append(own)
  }

  for at in 0..lines.size { lines[at].line = at + 1 }
  lines
}

fn sheet_of(lines: [Written], clock: WallClock) -> Sheet {
  texts = lines.map(it => {
    stamp = plain_stamp(clock.stamp_at(it.instant))
    "{stamp};{it.value.map(value => "{value}") else ""}"
  })

  Sheet.parse(texts.join("\n"))
}

fn compare(lines: [Written], convention: Convention, zone: WallClock) {
  readings = lines.filter(it => it.value is not none)
  var latest = Map<Int, Written>()
  for it in readings { latest[it.instant] = it }

  clock = convention.timebase.clock(zone, lines[0].instant)
  (some(found), shifted) = staged(sheet_of(lines, clock), convention, zone, corrects: true)
    else panic("its checkbox is on")
  is_start = convention.edge == :start
  expect shifted.spans.map(
    it => (if is_start { it.start } else { it.end() }, some(it.energy / 1000))
  ) == latest.values().sorted_by(it => it.instant).map(it => (it.instant, it.value))

  // Blanks can hide a line's pass, and it may then be called a copy of the other.
  copies = Set.of(found.copies.map(row => row.line))
  corrected = readings.filter(it => latest.get(it.instant)?.value != it.value).filter(it => {
    passes = placing.meanings(clock.stamp_at(it.instant), clock, convention.edge)
    is_like_the_other = passes.any(instant => latest.get(instant)?.value == it.value)
    not (readings.size < lines.size and is_like_the_other and copies.has(it.line))
  })

  expect found.corrected.map(row => row.line).sorted() == corrected.map(it => it.line)
  expect found.copies.size + shifted.left_out.size == readings.size - latest.size - corrected.size
}

// These lines look like a repeated hour with no room, whether the checkbox is on or off.
fn expect_as_unchecked(clash: Clash, lines: [Written], convention: Convention, zone: WallClock) {
  expect clash.kind == :repeated_hour
  expect shifted_by(sheet_of(lines, zone), convention, zone) fails Clash {
    kind: :repeated_hour,
    ..,
  }
}

test "exports that each cover a whole night come to the last value for each instant" (
  pastes: (Paste, Paste, Paste?),
  place: Place,
  night: Night,
  timebase: Timebase,
  edge: Edge,
  interval: u8,
) {
  set_time_limit(120s)
  whole = [some(pastes.0), some(pastes.1), pastes.2].filter_map(it => it).map(it => Paste {
    ..it,
    from: it.from % 4,
    more: 7 + it.more % 5,
    values: it.values.filter(value => value is not none),
  })

  lines = written(whole, place.evening(night), [10, 15, 30, 60][interval % 4])
  convention = Convention { unit: :watt_hours, timebase, edge }
  compare(lines, convention, place.zone()) catch Clash(clash) {
    // Out of order, an end stamp at the change itself could be either pass's.
    expect (night, timebase, edge) == (Night.autumn, Timebase.local, Edge.end)
    expect whole.any(it => it.is_newest_first != whole[0].is_newest_first)
    expect_as_unchecked(clash, lines, convention, place.zone())
  }
}

test "below a whole night, exports with any ends and blanks are right or held back" (
  pastes: (Paste, Paste, Paste),
  place: Place,
  edge: Edge,
  interval: u8,
) {
  set_time_limit(120s)
  whole = Paste { ..pastes.0, from: 0, more: 11, values: [] }
  var exports = [whole, pastes.1, pastes.2]

  // Blanks can hide that an export runs against the others. later_lines.tests has that case.
  if exports.any(it => it.is_newest_first != whole.is_newest_first) {
    for edit export in exports { export.values.retain(value => value is not none) }
  }

  lines = written(exports, place.evening(:autumn), [10, 15, 30, 60][interval % 4])
  convention = Convention { unit: :watt_hours, timebase: :local, edge }
  compare(lines, convention, place.zone()) catch Clash(clash) {
    if clash.kind != :unclear_correction {
      expect_as_unchecked(clash, lines, convention, place.zone())
    }
  }
}

test "under any zone and clock, no second pass is taken for a correction" (
  pastes: (Paste, Paste?),
  place: Place,
  chosen: Place,
  timebase: Timebase,
  edge: Edge,
  is_hourly: Bool,
) {
  set_time_limit(120s)
  exports = [some(Paste { ..pastes.0, from: 0, more: 11 }), pastes.1].filter_map(it => it)
  lines = written(
    exports.map(it => Paste { ..it, values: [] }),
    place.evening(:autumn),
    if is_hourly { 60 } else { 15 },
  )
  convention = Convention { unit: :watt_hours, timebase, edge }
  sheet = sheet_of(lines, place.zone())
  (_, shifted) = staged(sheet, convention, chosen.zone(), corrects: true) catch Clash(_) { return }

  expect shifted.spans.size >= Set.of(lines.map(it => it.instant)).size
}
