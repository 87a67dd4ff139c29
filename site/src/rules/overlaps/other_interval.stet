// Finds where an export was pasted over another's time, at another interval. The two may share
// stamps, and their readings there would pass for copies or corrections, though one lasts longer.
import ../../reading/row { Row, Step }
import ../convention { Edge }
import ../placed_rows { Placed }
import ../wall_clock { hour }
import ./pasted_lines { Pace, PastedLines, nearest }

// Three or more evenly spaced lines in a row are taken for readings of that `spacing`. Each covers
// `reach` minutes from its stamp.
data Cover { spacing: Int, reach: Int }

// A line that isn't one of those has no `cover`, since its length isn't known.
data Line { row: Row, pace: Pace, cover: Cover? = none }

// Evenly spaced lines that aren't at their export's pace may be from a finer one that lacks some.
fn Line.sure_cover(self) -> Cover? {
  cover = try @cover
  if @pace.has(cover.spacing) { cover } else { none }
}

// The first of some evenly spaced lines that shares time with a reading above of another interval.
// `blanks` has the numbers of the lines with no reading.
pub fn first_overlap(pasted: PastedLines, blanks: [Int], edge: Edge) -> Row? {
  way = if edge == :start { 1 } else { -1 }
  var above = Map<Int, Line>()
  for at, line in with_covers(pasted, blanks, way) {
    instant = pasted.lines[at].instant
    if overlaps(line, instant, above, way) { return line.row }
    if not above.has(instant) { above[instant] = line }
  }

  none
}

// `way` is 1 if a reading's time follows its stamp, and -1 if it comes before.
fn overlaps(line: Line, instant: Int, above: Map<Int, Line>, way: Int) -> Bool {
  cover = line.cover else return false
  match place_of(instant, cover, above, way) {
    // It's a copy from the same export, pasted again with some lines missing.
    :at_stamp(figure) if figure == line.row.figure and line.sure_cover() is none => false
    // At the same interval, it's for the other search to judge.
    :inside_reading(spacing) => spacing != cover.spacing
    // It fills a gap that's too short for its spacing, so that isn't how long it lasts.
    :in_short_gap => false
    :at_stamp(_) | :in_the_clear => runs_into_another(instant, cover, above, way)
  }
}

// Where a reading's stamp stands among the readings above. `at_stamp` has the figure of the one
// that it shares a stamp with.
type Place = at_stamp(figure: Int) | inside_reading(spacing: Int) | in_short_gap | in_the_clear

fn place_of(instant: Int, cover: Cover, above: Map<Int, Line>, way: Int) -> Place {
  if above.get(instant) is some(twin) { return :at_stamp(twin.row.figure) }
  (from, behind) = nearest(instant, -way, max(cover.spacing, hour), above) else return :in_the_clear
  distance = (instant - from).abs()
  if behind.sure_cover() is some(theirs) and distance < theirs.reach {
    return :inside_reading(theirs.spacing)
  }

  if distance < cover.spacing { :in_short_gap } else { :in_the_clear }
}

// The reading's time holds the stamp of one above, whose export keeps another interval.
fn runs_into_another(instant: Int, cover: Cover, above: Map<Int, Line>, way: Int) -> Bool {
  nearest(instant, way, cover.reach, above) is some((_, next)) and not next.pace.has(cover.spacing)
}

fn with_covers(pasted: PastedLines, blanks: [Int], way: Int) -> List<Line> {
  PastedLines { lines, paces } = pasted
  var found = List<Line>()
  while found.size < lines.size {
    from = found.size
    size = evenly_spaced(lines[from..], blanks)
    if size < 3 {
      found.push(Line { row: lines[from].row, pace: paces[from] })
      continue
    }

    stride = lines[from + 1].instant - lines[from].instant
    spacing = stride.abs()

    // If the lines turn back on both sides of these, they're a whole export.
    is_whole =
      [from, from + size].all(at => not (0 < at < lines.size) or move_to(lines, at).0 * stride <= 0)
    kept = if is_whole { Step.of(spacing) } else { none }
    for at in from..from + size {
      // A reading ends at its export's next, which is sooner if the logger's setting was changed.
      next = lines.get(if way * stride > 0 { at + 1 } else { at - 1 }) else lines[at]
      distance = way * (next.instant - lines[at].instant)
      reach = if 0 < distance < spacing { distance } else { spacing }
      pace = kept.map(step => Pace { before: step, after: step }) else paces[at]
      found.push(Line { row: lines[at].row, pace, cover: Cover { spacing, reach } })
    }
  }

  found
}

// How many of the first lines are evenly spaced, with no blank reading between them.
fn evenly_spaced(lines: [Placed], blanks: [Int]) -> Int {
  next_blank = blanks.get(blanks.partition_point(line => line < lines[0].row.line))
  for at in 1..lines.size {
    if lines[at].instant == lines[0].instant or move_to(lines, at) != move_to(lines, 1) {
      return at
    }

    if next_blank is some(line) and line < lines[at].row.line { return at }
  }

  lines.size
}

// By real time and by the stamps, since a copy in the repeated hour may have the other pass's time.
fn move_to(lines: [Placed], at: Int) -> (Int, Int) {
  (from, to) = (lines[at - 1], lines[at])
  (to.instant - from.instant, to.row.plain_stamp() - from.row.plain_stamp())
}
