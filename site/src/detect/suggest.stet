// Suggests each roof's convention, from its own clues and from how its daylight fits the others'.
import math
import ../reading/sheet { Sheet }
import ../rules/convention { Edge, Timebase, Unit }
import ../rules/wall_clock { WallClock }
import ./curve { Curve }
import ./reason { Finding }
import ./search { Scores, Solution }
import ./survey { Known, Option, Survey, barred_points }
import ./units
import ./verdict { Verdict }

pub data Suggestion { unit: Finding<Unit>, timebase: Finding<Timebase>, edge: Finding<Edge> }

// What a perfect match between a roof and all of the others is worth, in a clue's points.
const match_points = 20.0

// The slow part of the work, which the treasurer's choices don't change, apart from which roofs
// `are_totals`. `together` is as in Scores.
pub type Comparison {
  are_totals: List<Bool>,
  units: List<Finding<Unit>>,
  surveys: List<Survey>,
  together: List<List<List<List<F64>>>>,
}

pub fn Comparison.new(sheets: [Sheet], zone: WallClock, are_totals: [Bool]) -> Comparison {
  stride = curve.stride_for(sheets)
  surveys = List.filled_by(sheets.size, at => Survey(sheets[at], zone, stride, are_totals[at]))
  weight = match_points / F64(max(surveys.size - 1, 1))
  together =
    surveys.map(survey => survey.options.map(option => agreements(option, surveys, weight)))
  Comparison { are_totals, units: units.suggest(sheets, are_totals), surveys, together }
}

// `chosen` has one for each roof. A suggestion takes every choice as true, apart from the one that
// overrules it.
pub fn Comparison.suggest(self, chosen: [Known]) -> List<Suggestion> {
  // A running total's rises start at their stamps, whatever edge was chosen for another unit.
  known = List.filled_by(chosen.size, at => if @are_totals[at] {
    Known { ..chosen[at], edge: :start }
  } else {
    chosen[at]
  })

  with_all = @solve(known)
  var suggestions = List<Suggestion>()
  for roof, own in known {
    verdict = @verdict(roof, with_all)
    timebase = if own.timebase is none {
      verdict.timebase()
    } else {
      @verdict_given(roof, Known { edge: own.edge }, known).timebase()
    }

    edge = if own.edge is none {
      verdict.edge()
    } else {
      @verdict_given(roof, Known { timebase: own.timebase }, known).edge()
    }

    suggestions.push(Suggestion { unit: @units[roof], timebase, edge })
  }

  suggestions
}

// The verdict on a roof if `own` were all that's known about it.
fn Comparison.verdict_given(self, roof: Int, own: Known, known: [Known]) -> Verdict {
  @verdict(roof, @solve(List.filled_by(known.size, at => if at == roof { own } else { known[at] })))
}

// The best that the roofs can do together, by all that's known and by clues and curves alone.
data Solutions { plausible: Solution, evident: Solution, is_any_disputed: Bool }

fn Comparison.solve(self, known: [Known]) -> Solutions {
  var plausible = @scores(known, (survey, option) => survey.plausibility(option)).solve()
  var is_any_disputed = false, is_any_edge_moved = false
  for roof, best in plausible.best {
    if @surveys[roof].is_disputed(best, plausible.held[roof]) { is_any_disputed = true }
    if known[roof].edge is none and @surveys[roof].options[best].defies_edge_clues() {
      is_any_edge_moved = true
    }
  }

  // Curves that weren't allowed to move a clock mustn't move an edge against its clues instead.
  if is_any_disputed and is_any_edge_moved {
    plausible = @scores(known, (survey, option) => {
      survey.plausibility(option) + (if option.defies_edge_clues() { barred_points } else { 0.0 })
    }).solve()
  }

  evident = @scores(known, (survey, option) => survey.evidence(option)).solve()
  Solutions { plausible, evident, is_any_disputed }
}

fn Comparison.scores(self, known: [Known], points: fn(Survey, Option) -> F64) -> Scores {
  alone = List.filled_by(@surveys.size, roof => @surveys[roof].options.map(option => {
    if known[roof].allows(option) { points(@surveys[roof], option) } else { -F64.infinity() }
  }))

  Scores { alone, together: @together }
}

fn Comparison.verdict(self, roof: Int, solutions: Solutions) -> Verdict {
  best = solutions.plausible.best
  others = List.filled_by(best.size, at => at).filter(at => at != roof)
  curves = others.map(at => @surveys[at].options[best[at]].curve)
  Verdict {
    survey: @surveys[roof],
    best: best[roof],
    totals: solutions.plausible.held[roof],
    evidence: solutions.evident.held[roof],
    matches: @surveys[roof].options.map(option => mean_match(option.curve, curves)),
    are_others_brief: others.all(at => @surveys[at].is_brief),
    is_any_disputed: solutions.is_any_disputed,
  }
}

fn agreements(option: Option, surveys: [Survey], weight: F64) -> List<List<F64>> {
  surveys.map(
    other => other.options.map(theirs => weight * (option.curve.match_with(theirs.curve) else 0.0))
  )
}

fn mean_match(curve: Curve, others: [Curve]) -> F64? {
  matches = others.filter_map(other => curve.match_with(other))
  if matches.is_empty() { none } else { math.sum(matches) / F64(matches.size) }
}
