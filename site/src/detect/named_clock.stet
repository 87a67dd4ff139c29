// What a heading says of a roof's clock, and all that follows from that.
//
// A heading that names the clock holds, against the other roofs' curves and the time of midday.
// Only written offsets, what the export does at a clock change, and the treasurer overrule it.
//
// If the daylight is for another clock, the heading is disputed. It's then called a guess, and so
// is any roof's clock or stamp that has no clue of its own. Nor may the curves then move a stamp
// against its clues.
import ../reading/heading { StatedClock, stated_clock }
import ../reading/sheet { Sheet }
import ../rules/convention { Timebase }
import ./clues { Clue, points_for }
import ./reason { Finding }
import ./search { Scores, Solution }
import ./survey { Known, Option, Survey, habit }

// Each heading that names one clock is among the `clues`. The first that says anything of the clock
// is the `heading`, which bars some. It's all empty if the headings have no say.
pub type NamedClock {
  heading: Text = "",
  pub readonly clues: List<Clue<Timebase>> = [],
  barred: List<Timebase> = [],
}

pub fn NamedClock.new(sheet: Sheet, survey: Survey) -> NamedClock {
  if sheet.has_offsets() { return NamedClock {} }
  said = [sheet.stamp_heading, sheet.heading].filter_map(it => (it, try stated_clock(it)))
  (heading, stated) = said.first() else return NamedClock {}
  clues = said.filter_map(((text, clock)) => clue_from(text, clock))
  NamedClock { heading, clues, barred: barred_by(stated, survey) }
}

fn clue_from(heading: Str, stated: StatedClock) -> Clue<Timebase>? {
  match stated {
    :universal => Clue { choices: [:universal], points: 4.0, reason: :heading(heading) }
    :local => Clue { choices: [:local], points: 2.0, reason: :heading(heading) }
    :offset => none
  }
}

// A clock that doesn't fit is barred, unless the clock changes speak more for it than for any that
// does.
fn barred_by(stated: StatedClock, survey: Survey) -> List<Timebase> {
  var to_beat = 0.0
  for option in survey.options {
    if fits(option, stated) {
      to_beat = max(to_beat, points_for(option.timebase(), survey.clock_clues))
    }
  }

  survey.options
    .filter(it => not fits(it, stated) and points_for(it.timebase(), survey.clock_clues) <= to_beat)
    .map(it => it.timebase())
}

fn fits(option: Option, stated: StatedClock) -> Bool {
  match stated {
    :local => option.timebases.has(:local)
    :universal => option.timebases.has(:universal)
    :offset => not option.timebases.has(:universal)
  }
}

fn NamedClock.bars(self, option: Option) -> Bool { @barred.has(option.timebase()) }

// No curves can make up for a bar. It's finite, so that they still show what they'd make of it.
fn penalty(is_barred: Bool) -> F64 {
  if is_barred { -1_000_000.0 } else { 0.0 }
}

// What all of a roof's clues say for an option, in points.
pub fn NamedClock.evidence(self, survey: Survey, option: Option) -> F64 {
  survey.evidence(option) + points_for(option.timebase(), @clues)
}

// The same, with what's usual and what's barred taken into account.
pub fn NamedClock.plausibility(self, survey: Survey, option: Option) -> F64 {
  option.plausibility(@evidence(survey, option)) + penalty(@bars(option))
}

// The part of that which an option has before any reading is looked at.
fn NamedClock.head_start(self, option: Option) -> F64 {
  points_for(option.timebase(), @clues) + habit(option.timebase()) + penalty(@bars(option))
}

// Whether the roof's own heading is disputed, and whether any roof's is.
pub data Dispute { is_own: Bool, is_any: Bool }

// Solves the roofs' plausibilities, and says for each roof what's disputed.
pub fn settle(
  take scores: Scores,
  surveys: [Survey],
  named: [NamedClock],
  known: [Known],
) -> (Solution, List<Dispute>) {
  var solution = scores.solve(), disputed = are_disputed(solution, surveys, named)
  is_any = disputed.has(true)

  // Curves that weren't allowed to move a clock mustn't move an edge against its clues instead.
  if is_any and moves_an_edge(solution, surveys, known) {
    for roof, survey in surveys {
      for at, option in survey.options {
        scores.alone[roof][at] += penalty(option.defies_edge_clues())
      }
    }

    solution = scores.solve()
    disputed = are_disputed(solution, surveys, named)
  }

  (solution, disputed.map(is_own => Dispute { is_own, is_any }))
}

fn moves_an_edge(solution: Solution, surveys: [Survey], known: [Known]) -> Bool {
  for roof, best in solution.best {
    if known[roof].edge is none and surveys[roof].options[best].defies_edge_clues() { return true }
  }

  false
}

fn are_disputed(solution: Solution, surveys: [Survey], named: [NamedClock]) -> List<Bool> {
  List.filled_by(
    surveys.size,
    roof => named[roof].is_disputed(surveys[roof], solution.best[roof], solution.held[roof]),
  )
}

// Whether the readings give a barred option over a point more than the `best`, by its curve among
// the others or by its midday alone. With midday an hour out, a clock loses half a point, and that
// may be just the longitude.
fn NamedClock.is_disputed(self, survey: Survey, best: Int, totals: [F64]) -> Bool {
  chosen = survey.options[best]
  if @bars(chosen) { return false }
  for at, rival in survey.options {
    if not @bars(rival) or not totals[at].is_finite() { continue }
    needed = 1.0 + @head_start(rival) - @head_start(chosen)
    with_others = totals[at] - totals[best]
    alone = @plausibility(survey, rival) - @plausibility(survey, chosen)
    if with_others > needed or (rival.edge == chosen.edge and alone > needed) { return true }
  }

  false
}

// What the heading makes of a finding for the roof's clock, which is for the `chosen` option.
pub fn NamedClock.qualify(
  self,
  finding: Finding<Timebase>,
  chosen: Option,
  dispute: Dispute,
) -> Finding<Timebase> {
  if dispute.is_own {
    Finding { ..finding, reasons: [:heading(@heading), :daylight_disagrees], is_guess: true }
  } else {
    Finding { ..finding, is_guess: finding.is_guess or @bars(chosen) }
  }
}

// Whether a clock or an edge that has these clues for it may have been misled by some heading.
pub fn Dispute.casts_doubt<T>(self, agreeing: [Clue<T>]) -> Bool { @is_any and agreeing.is_empty() }
