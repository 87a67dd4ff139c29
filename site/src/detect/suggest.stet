// Suggests each roof's convention, from its own clues and from how its daylight fits the others'.
import math
import ../reading/sheet { Sheet }
import ../rules/convention { Convention, Edge, Timebase, Unit }
import ../rules/wall_clock { WallClock }
import ./curve { Curve }
import ./reason { Finding }
import ./search { Scores }
import ./survey { Option, Survey }
import ./units
import ./verdict { Verdict }

pub data Suggestion { unit: Finding<Unit>, timebase: Finding<Timebase>, edge: Finding<Edge> }

pub fn Suggestion.convention(self) -> Convention {
  Convention { unit: @unit.choice, timebase: @timebase.choice, edge: @edge.choice }
}

// What a perfect match between a roof and all of the others is worth, in a clue's points.
const match_points = 20.0

pub fn suggest(sheets: [Sheet], zone: WallClock) -> List<Suggestion> {
  stride = curve.stride_for(sheets)
  surveys = sheets.map(sheet => Survey(sheet, zone, stride))
  plausible = scores(surveys)
  solution = plausible.solve()
  evident = Scores {
    ..plausible,
    alone: surveys.map(survey => survey.options.map(option => survey.evidence(option))),
  }.solve()

  chosen = List.filled_by(surveys.size, roof => surveys[roof].options[solution.best[roof]].curve)
  var suggestions = List<Suggestion>()
  for roof, unit in units.suggest(sheets) {
    others = chosen[..roof] + chosen[roof + 1..]
    verdict = Verdict {
      survey: surveys[roof],
      best: solution.best[roof],
      totals: solution.held[roof],
      evidence: evident.held[roof],
      matches: surveys[roof].options.map(option => mean_match(option.curve, others)),
    }

    suggestions.push(Suggestion { unit, timebase: verdict.timebase(), edge: verdict.edge() })
  }

  suggestions
}

fn scores(surveys: [Survey]) -> Scores {
  weight = match_points / F64(max(surveys.size - 1, 1))
  Scores {
    alone: surveys.map(survey => survey.options.map(option => survey.plausibility(option))),
    together: surveys.map(
      survey => survey.options.map(option => agreements(option, surveys, weight))
    ),
  }
}

fn agreements(option: Option, surveys: [Survey], weight: F64) -> List<List<F64>> {
  surveys.map(
    other => other.options.map(theirs => weight * (option.curve.match_with(theirs.curve) else 0.0))
  )
}

fn mean_match(curve: Curve, others: [Curve]) -> F64? {
  matches = others.filter_map(other => curve.match_with(other))
  if matches.is_empty() { none } else { math.sum(matches) / F64(matches.size) }
}
