// Gives the reasons for the option that a roof was given, and says how sure they are.
import ../rules/convention { Edge, Timebase }
import ../rules/wall_clock { hour }
import ./clues { Clue }
import ./daylight
import ./named_clock { Dispute, NamedClock }
import ./reason { Finding, Reason }
import ./survey { Option, Survey }

// A choice that leads by less than this is called a guess.
const clear_lead = 1.5

// For each of the survey's options, `totals` has the best score that all of the roofs can reach
// with it, `evidence` has the same by clues and curves alone, and `matches` has how well its curve
// fits the other roofs' chosen ones. An option that the treasurer has ruled out scores -∞.
pub data Verdict {
  survey: Survey,
  named: NamedClock,
  best: Int,
  totals: List<F64>,
  evidence: List<F64>,
  matches: List<F64?>,
  are_others_brief: Bool,
  dispute: Dispute,
}

pub fn Verdict.timebase(self) -> Finding<Timebase> {
  chosen = @survey.options[@best]
  clues = @survey.clock_clues + @named.clues
  var finding = @finding(chosen.timebase(), clues, option => option.timebase())

  // Curves that match would still match if every roof were an hour out.
  for at, option in @survey.options {
    is_ruled_out = not finding.reasons.is_empty() and @evidence[@best] - @evidence[at] >= clear_lead
    if is_look_alike(option, chosen) and not is_ruled_out { finding.is_guess = true }
  }

  if finding.reasons.is_empty() {
    finding.reasons.push(if chosen.midday is some(minute) { :midday(minute) } else { :usual })
  }

  @named.qualify(finding, chosen, @dispute)
}

// The sun is more than an hour late in the west of Spain. So without the site's longitude, midday
// can't tell between two clocks that are only an hour apart.
fn is_look_alike(option: Option, chosen: Option) -> Bool {
  option.timebase() != chosen.timebase()
    and option.edge == chosen.edge
    and daylight.minutes_after(option.midday else 0, chosen.midday else 0).abs() <= hour
}

pub fn Verdict.edge(self) -> Finding<Edge> {
  chosen = @survey.options[@best]
  var finding = @finding(chosen.edge, chosen.edge_clues, option => option.edge)
  if finding.reasons.is_empty() { finding.reasons.push(:usual) }
  finding
}

fn Verdict.finding<T: Equal + Copy + Owned>(
  self,
  choice: T,
  clues: [Clue<T>],
  part_of: fn(Option) -> T,
) -> Finding<T> {
  rivals = List
    .filled_by(@totals.size, at => at)
    .filter(at => part_of(@survey.options[at]) != choice and @totals[at].is_finite())

  // A long export has a clue at each clock change, and the strongest says enough.
  agreeing = clues.filter(clue => clue.choices.has(choice))
  strongest = agreeing.min_by(clue => -clue.points)?.reason
  reasons = [strongest, @curves_reason(rivals)].filter_map(reason => reason)
  is_close = rivals.any(at => @totals[@best] - @totals[at] < clear_lead)
  may_be_chance = reasons is [:curves(_, _)] and (@survey.is_brief or @are_others_brief)
  may_be_misled = @dispute.casts_doubt(agreeing)
  Finding { choice, reasons, is_guess: is_close or may_be_chance or may_be_misled }
}

fn Verdict.curves_reason(self, rivals: [Int]) -> Reason? {
  own = percent(try @matches[@best])
  runner_up = try rivals.filter_map(at => @matches[at].map(percent)).max()
  if own >= runner_up + 3 { :curves(own, runner_up) } else { none }
}

fn percent(likeness: F64) -> Int { (likeness * 100.0).round().to_int_clamped(0, 100) }
