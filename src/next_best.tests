import ./samples { described, small_tally }
import ./shots { Percent }

// Level in the last end, a draw wins just as often as it's made.
fn next_best_draws(draws: [(Str, Percent)]) -> Text? {
  choices = draws.map(((key, made)) => described(key, [(1, made), (-1, 100 - made)]))
  chances = WinTable.new(small_tally(), 0)
  next = try NextBest.of(chances, Situation { ends_left: 1, lead: 0 }, choices)
  "{next.calls.map(call => call.symbol()).join("")} {next.cost.fraction()}"
}

test "the next best is below all that tie for best, and keeps its own ties in order" {
  expect next_best_draws([("E", 60), ("D", 80), ("C", 10), ("B", 80), ("A", 60)]) == "EA 1/5"
}

test "a hopeless shot can be next best" {
  expect next_best_draws([("A", 0), ("B", 100)]) == "A 1/1"
}

test "there's no next best if all the shots tie" {
  made = each(0, 50, 100)
  expect next_best_draws([("A", made), ("B", made)]) is none
}
