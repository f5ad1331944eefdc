// What to play if the best shot isn't there, and what that costs.
import ./advice { Call, Situation, best_calls, call_chance }
import ./chance { Chance }
import ./win_table { WinTable }

// `cost` is the chance of winning that these calls give up against the best.
pub data NextBest { calls: List<Call>, cost: Chance }

// Returns the choices with the highest chance below the best, or none if they all tie.
pub fn NextBest.of(chances: WinTable, situation: Situation, choices: [Call]) -> NextBest? {
  require situation.ends_left - 1 <= chances.ends()

  best = best_calls(chances, situation, choices)
  calls = best_calls(chances, situation, choices.filter(call => not best.has(call)))
  lower = call_chance(chances, situation, try calls.first())
  highest = call_chance(chances, situation, best[0])
  NextBest { calls, cost: Chance.new(highest.part.sub(lower.part), highest.whole) }
}
