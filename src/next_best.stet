// What to play if the best shot isn't there, and what that costs.
import ./calls { Call, Situation, best_calls, best_of, call_chance, call_ways, is_best }
import ./chance { Chance }
import ./tally { Tally }
import ./win_table { WinTable, all_ways }

part proofs/next_best

// `cost` is the chance of winning that these calls give up against the best.
pub data NextBest { calls: List<Call>, cost: Chance }

// Whether some choice beats this one, and only the best do.
pub spec fn is_next_best(tally: Tally, situation: Situation, choices: [Call], call: Call) -> Bool {
  choices.has(call) and not is_best(tally, situation, choices, call) and every other in choices {
    is_best(tally, situation, choices, other)
      or call_ways(tally, situation, other) <= call_ways(tally, situation, call)
  }
}

pub spec fn next_best_of(tally: Tally, situation: Situation, choices: [Call]) -> [Call] {
  claim every call: Call {
    result.has(call) == is_next_best(tally, situation, choices, call)
  }

  choices.filter(call => is_next_best(tally, situation, choices, call))
}

// How many fewer ways to win the next best has than the best. It's 0 if all the choices tie.
pub spec fn cost_ways(tally: Tally, situation: Situation, choices: [Call]) -> Int {
  best = best_of(tally, situation, choices).first() else return 0
  next = next_best_of(tally, situation, choices).first() else return 0
  call_ways(tally, situation, best) - call_ways(tally, situation, next)
}

pub spec fn has_calls_and_cost(
  tally: Tally,
  situation: Situation,
  choices: [Call],
  found: NextBest?,
) -> Bool {
  next = found else return next_best_of(tally, situation, choices).size == 0
  next.calls.size > 0
    and next.calls == next_best_of(tally, situation, choices)
    and next.cost.part.value() == cost_ways(tally, situation, choices)
    and next.cost.whole.value() == 100 * all_ways(tally, situation.ends_left - 1)
}

// Returns the choices with the highest chance below the best, or none if they all tie.
pub fn NextBest.of(chances: WinTable, situation: Situation, choices: [Call]) -> NextBest? {
  require situation.ends_left - 1 <= chances.ends()
  spec tally = chances.tally
  claim (result is none) == every call in choices { is_best(tally, situation, choices, call) }
  claim has_calls_and_cost(tally, situation, choices, result)

  best = best_calls(chances, situation, choices)
  others = choices.filter(call => not best.has(call))
  calls = best_calls(chances, situation, others)
  proof best_of_the_others(tally, situation, choices, others)
  lower = call_chance(chances, situation, try calls.first())
  highest = call_chance(chances, situation, best[0])
  NextBest { calls, cost: Chance.new(highest.part.sub(lower.part), highest.whole) }
}

// A skip who falls back on the next best loses just the stated cost, and passes over no shot that
// would lose less, apart from those that tie for best.
pub proof fn nothing_lies_between(
  chances: WinTable,
  situation: Situation,
  choices: [Call],
  best: Call,
  other: Call,
) {
  require situation.ends_left - 1 <= chances.ends(), choices.has(other)
  claim if best_calls(chances, situation, choices).has(best) {
    loss = call_chance(chances, situation, best).part.value()
      - call_chance(chances, situation, other).part.value()
    match NextBest.of(chances, situation, choices) {
      none => loss == 0
      some(next) if next.calls.has(other) => loss > 0 and loss == next.cost.part.value()
      some(next) => loss == 0 or loss > next.cost.part.value()
    }
  }
}
