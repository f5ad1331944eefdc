// Why comparing two answers tells whether one hangs on a recorded end.
part of evidence

pub proof fn same_best_calls(ours: Tally, theirs: Tally, situation: Situation, choices: [Call]) {
  claim (best_of(ours, situation, choices) == best_of(theirs, situation, choices))
    == every call: Call {
      is_best(ours, situation, choices, call) == is_best(theirs, situation, choices, call)
    }

  if every call: Call {
    is_best(ours, situation, choices, call) == is_best(theirs, situation, choices, call)
  } {
    filter_same(
      choices,
      call => is_best(ours, situation, choices, call),
      call => is_best(theirs, situation, choices, call),
    )
  }
}

proof fn steady_unless_it_moves(
  tally: Tally,
  rest: Tally,
  situation: Situation,
  choices: [Call],
  next: NextBest?,
  recounted: NextBest?,
) {
  require tally.decisive_ends() > 0, rest.decisive_ends() > 0
  require has_calls_and_cost(tally, situation, choices, next)
  require has_calls_and_cost(rest, situation, choices, recounted)
  claim is_steady(next, recounted) != next_best_moves(tally, rest, situation, choices)

  some_way_exists(tally, situation.ends_left - 1)
}
