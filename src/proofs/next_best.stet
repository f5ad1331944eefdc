// Why the best of the choices that aren't best are the next best.
part of next_best

proof fn best_of_the_others(tally: Tally, situation: Situation, choices: [Call], others: [Call]) {
  require others == choices.filter(call => not is_best(tally, situation, choices, call))
  claim best_of(tally, situation, others) == next_best_of(tally, situation, choices)

  prove every call: Call {
    is_best(tally, situation, others, call) == is_next_best(tally, situation, choices, call)
  }

  narrower_filter(
    choices,
    call => not is_best(tally, situation, choices, call),
    call => is_next_best(tally, situation, choices, call),
  )
}

proof fn narrower_filter(calls: [Call], wide: fn(Call) -> Bool, narrow: fn(Call) -> Bool) {
  require every call in calls { wide(call) or not narrow(call) }
  claim calls.filter(wide).filter(narrow) == calls.filter(narrow)

  if calls.size > 0 {
    earlier = calls[..calls.size - 1]
    narrower_filter(earlier, wide, narrow)
  }
}
