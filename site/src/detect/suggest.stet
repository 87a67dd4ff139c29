// Suggests each roof's convention, from its own clues and from how its daylight fits the others'.
import math
import ../reading/sheet { Sheet }
import ../rules/convention { Edge, Timebase, Unit }
import ../rules/wall_clock { WallClock }
import ./curve { Curve }
import ./named_clock { Dispute, NamedClock }
import ./reason { Finding }
import ./search { Scores, Solution }
import ./survey { Known, Option, Survey }
import ./units
import ./verdict { Verdict }

pub data Suggestion { unit: Finding<Unit>, timebase: Finding<Timebase>, edge: Finding<Edge> }

// What a perfect match between a roof and all of the others is worth, in a clue's points.
const match_points = 20.0

// The slow part of the work, which the treasurer's choices don't change, apart from which roofs
// `are_totals`. `together` is as in Scores.
pub type Comparison {
  are_totals: List<Bool>,
  units: List<Finding<Unit>>,
  surveys: List<Survey>,
  named: List<NamedClock>,
  together: List<List<List<List<F64>>>>,
}

pub fn Comparison.new(sheets: [Sheet], zone: WallClock, are_totals: [Bool]) -> Comparison {
  stride = curve.stride_for(sheets)
  surveys = List.filled_by(sheets.size, at => Survey(sheets[at], zone, stride, are_totals[at]))
  named = List.filled_by(sheets.size, at => NamedClock(sheets[at], surveys[at]))
  weight = match_points / F64(max(surveys.size - 1, 1))
  together =
    surveys.map(survey => survey.options.map(option => agreements(option, surveys, weight)))
  Comparison { are_totals, units: units.suggest(sheets, are_totals), surveys, named, together }
}

// `chosen` has one for each roof. A suggestion takes every choice as true, apart from the one that
// overrules it.
pub fn Comparison.suggest(self, chosen: [Known]) -> List<Suggestion> {
  // A running total's rises start at their stamps, whatever edge was chosen for another unit.
  known = List.filled_by(chosen.size, at => if @are_totals[at] {
    Known { ..chosen[at], edge: :start }
  } else {
    chosen[at]
  })

  with_all = @solve(known)
  var suggestions = List<Suggestion>()
  for roof, own in known {
    verdict = @verdict(roof, with_all)
    timebase = if own.timebase is none {
      verdict.timebase()
    } else {
      @verdict_given(roof, Known { edge: own.edge }, known).timebase()
    }

    edge = if own.edge is none {
      verdict.edge()
    } else {
      @verdict_given(roof, Known { timebase: own.timebase }, known).edge()
    }

    suggestions.push(Suggestion { unit: @units[roof], timebase, edge })
  }

  suggestions
}

// The verdict on a roof if `own` were all that's known about it.
fn Comparison.verdict_given(self, roof: Int, own: Known, known: [Known]) -> Verdict {
  @verdict(roof, @solve(List.filled_by(known.size, at => if at == roof { own } else { known[at] })))
}

// The best that the roofs can do together, by all that's known and by clues and curves alone.
data Solutions { plausible: Solution, evident: Solution, disputes: List<Dispute> }

fn Comparison.solve(self, known: [Known]) -> Solutions {
  by_all = @scores(known, (roof, option) => @named[roof].plausibility(@surveys[roof], option))
  (plausible, disputes) = named_clock.settle(by_all, @surveys, @named, known)
  evident = @scores(known, (roof, option) => @named[roof].evidence(@surveys[roof], option)).solve()
  Solutions { plausible, evident, disputes }
}

fn Comparison.scores(self, known: [Known], points: fn(Int, Option) -> F64) -> Scores {
  alone = List.filled_by(@surveys.size, roof => @surveys[roof].options.map(option => {
    if known[roof].allows(option) { points(roof, option) } else { -F64.infinity() }
  }))

  Scores { alone, together: @together }
}

fn Comparison.verdict(self, roof: Int, solutions: Solutions) -> Verdict {
  best = solutions.plausible.best
  others = List.filled_by(best.size, at => at).filter(at => at != roof)
  curves = others.map(at => @surveys[at].options[best[at]].curve)
  Verdict {
    survey: @surveys[roof],
    named: @named[roof],
    best: best[roof],
    totals: solutions.plausible.held[roof],
    evidence: solutions.evident.held[roof],
    matches: @surveys[roof].options.map(option => mean_match(option.curve, curves)),
    are_others_brief: others.all(at => @surveys[at].is_brief),
    dispute: solutions.disputes[roof],
  }
}

fn agreements(option: Option, surveys: [Survey], weight: F64) -> List<List<F64>> {
  surveys.map(
    other => other.options.map(theirs => weight * (option.curve.match_with(theirs.curve) else 0.0))
  )
}

fn mean_match(curve: Curve, others: [Curve]) -> F64? {
  matches = others.filter_map(other => curve.match_with(other))
  if matches.is_empty() { none } else { math.sum(matches) / F64(matches.size) }
}
