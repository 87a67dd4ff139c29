// The steps from the roofs' exports to the roofs on the page. They're apart so that the page can
// keep the comparison, which is slow, through any choice that leaves `are_totals` as it is.
//
// `choices` has one for each export.
import ./detect/suggest { Comparison, Suggestion }
import ./detect/survey { Known }
import ./roof { Choices, Export, Roof }
import ./rules/wall_clock { WallClock }

pub fn are_totals(exports: [Export], choices: [Choices]) -> List<Bool> {
  List.filled_by(exports.size, at => choices[at].unit?.is_total else exports[at].sheet.keeps_rising)
}

pub fn compare(exports: [Export], totals: [Bool], zone: WallClock) -> Comparison {
  Comparison(exports.map(export => export.sheet), zone, totals)
}

pub fn suggestions(comparison: Comparison, choices: [Choices]) -> List<Suggestion> {
  comparison.suggest(choices.map(it => Known { timebase: it.timebase, edge: it.edge }))
}

pub fn roofs(
  exports: [Export],
  suggested: [Suggestion],
  choices: [Choices],
  zone: WallClock,
) -> List<Roof> {
  List.filled_by(exports.size, at => Roof(exports[at], suggested[at], choices[at], zone))
}
