// Chooses one option for each roof, so that they're plausible by themselves and agree with each
// other.

// `alone[roof][option]` scores an option by itself, and `together[roof][option][other][theirs]`
// scores it beside one of another roof's.
pub data Scores { alone: List<List<F64>>, together: List<List<List<List<F64>>>> }

// `best[roof]` is the chosen option, and `held[roof][option]` is the highest total that was found
// with the roof held to that option.
pub data Solution { best: List<Int>, held: List<List<F64>> }

// There are too many combinations to try. So each roof is held to each of its options in turn, and
// the others settle around it. That also finds the cases in which they all have to move at once.
pub fn Scores.solve(self) -> Solution {
  var best = List<Int>(), best_total = -F64.infinity(), held = List<List<F64>>()
  for roof, options in @alone {
    var totals = List<F64>()
    for option in 0..options.size {
      choices = @settle_around(roof, option)
      total = @total(choices)
      totals.push(total)
      if total > best_total { (best, best_total) = (choices, total) }
    }

    held.push(totals)
  }

  Solution { best, held }
}

fn Scores.settle_around(self, held: Int, option: Int) -> List<Int> {
  var choices: List<Int?> = List.filled(@alone.size, none)
  choices[held] = option
  for _ in 0..3 {
    for roof, options in @alone {
      if roof == held { continue }
      gains = List.filled_by(options.size, at => options[at] + @agreement(roof, at, choices))
      choices[roof] = List.filled_by(options.size, at => at).min_by(at => -gains[at])
    }
  }

  choices.map(choice => choice else panic("every roof has an option"))
}

fn Scores.agreement(self, roof: Int, option: Int, choices: [Int?]) -> F64 {
  var sum = 0.0
  for other, choice in choices {
    if other != roof and choice is some(theirs) { sum += @together[roof][option][other][theirs] }
  }

  sum
}

fn Scores.total(self, choices: [Int]) -> F64 {
  var sum = 0.0
  for roof, option in choices {
    sum += @alone[roof][option]
    for other in 0..roof { sum += @together[roof][option][other][choices[other]] }
  }

  sum
}
