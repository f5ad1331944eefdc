// Why the scoreboard alone settles most calls in the last end.
part of scoreboard

proof fn best_of_three_calls(tally: Tally, situation: Situation, shot: Percent, call: Call) {
  require settles_three_calls(tally, situation)

  spec lead = situation.lead
  spec two_is_only_hope = lead == -2 and shot > 0
  claim is_best(tally, situation, [:take_one, :blank, :go_for_two(shot)], call) == match call {
    :take_one => not two_is_only_hope
    :blank => not two_is_only_hope and lead != 0 and lead != -1
    :go_for_two(made) => made == shot and (lead <= -2 or lead >= 2 or shot == 100)
    :described(_) => false
  }
}

proof fn best_of_own_shots(tally: Tally, situation: Situation, choices: [Call], call: Call) {
  require settles_own_shots(tally, situation, choices)
  claim is_best(tally, situation, choices, call)
    == (choices.has(call) and is_always_best(call, choices, situation.lead))

  prove every one: Call, other: Call { are_in_order(tally, situation, one, other) } by {
    never_worse_on_any_records(tally, situation, one, other)
  }
}

// The part of `last_end_percent` that comes from results below `limit`.
spec fn last_end_wins(call: Call, lead: Int, hammer_wins: Bool, limit: Int) -> Int {
  decreases max(limit + 8, 0)

  if not -8 < limit <= 9 { return 0 }
  points = limit - 1
  is_won = if lead + points == 0 { (points <= 0) == hammer_wins } else { lead + points > 0 }
  last_end_wins(call, lead, hammer_wins, points) + if is_won { call.percent(points) } else { 0 }
}

proof fn last_end_ways_below(tally: Tally, situation: Situation, call: Call, limit: Int) {
  require situation.ends_left == 1, -8 <= limit <= 9
  claim ways_below(tally, situation, call, limit)
    == tally.scored_ends() * last_end_wins(call, situation.lead, true, limit)
      + tally.stolen_ends() * last_end_wins(call, situation.lead, false, limit)
  decreases limit + 8

  if limit > -8 { last_end_ways_below(tally, situation, call, limit - 1) }
}

// In the last end, the records only count by how often each side scored.
proof fn last_end_ways(tally: Tally, situation: Situation, call: Call) {
  require situation.ends_left == 1
  claim call_ways(tally, situation, call)
    == tally.scored_ends() * last_end_percent(call, situation.lead, true)
      + tally.stolen_ends() * last_end_percent(call, situation.lead, false)

  results_add_up(tally, situation, call)
  last_end_ways_below(tally, situation, call, 9)
}

// A call that's never worse than another beats it, unless the other is never worse either.
spec fn are_in_order(tally: Tally, situation: Situation, call: Call, other: Call) -> Bool {
  if not is_never_worse(call, other, situation.lead) { return true }
  ahead = call_ways(tally, situation, call) - call_ways(tally, situation, other)
  if is_never_worse(other, call, situation.lead) { ahead == 0 } else { ahead > 0 }
}

proof fn never_worse_on_any_records(tally: Tally, situation: Situation, call: Call, other: Call) {
  require situation.ends_left == 1, tally.scored_ends() > 0, tally.stolen_ends() > 0
  claim are_in_order(tally, situation, call, other)

  last_end_ways(tally, situation, call)
  last_end_ways(tally, situation, other)
}

proof fn all_tie(tally: Tally, situation: Situation, choices: [Call]) {
  require is_two_sided_last_end(tally, situation)
  require choices.all(call => is_always_best(call, choices, situation.lead))
  claim next_best_of(tally, situation, choices).size == 0
    and cost_ways(tally, situation, choices) == 0

  prove every call in choices { is_best(tally, situation, choices, call) } by {
    best_of_own_shots(tally, situation, choices, call)
  }
}

proof fn always_next(tally: Tally, situation: Situation, choices: [Call], best: Call, next: Call) {
  require is_two_sided_last_end(tally, situation), choices.has(best), choices.has(next)
  require is_always_next(best, next, choices, situation.lead)

  spec lead = situation.lead
  claim every call in choices {
    is_next_best(tally, situation, choices, call)
      == (is_never_worse(call, next, lead) and is_never_worse(next, call, lead))
  }

  claim cost_ways(tally, situation, choices)
    == (last_end_percent(best, lead, true) - last_end_percent(next, lead, true))
      * all_ways(tally, 0)

  prove every one: Call, other: Call { are_in_order(tally, situation, one, other) } by {
    never_worse_on_any_records(tally, situation, one, other)
  }

  prove is_best(tally, situation, choices, best)
  prove call_ways(tally, situation, next) < call_ways(tally, situation, best)
  prove is_next_best(tally, situation, choices, next)
  cost_between(tally, situation, choices, best, next)
  last_end_ways(tally, situation, best)
  last_end_ways(tally, situation, next)
}

proof fn cost_between(tally: Tally, situation: Situation, choices: [Call], best: Call, next: Call) {
  require is_best(tally, situation, choices, best), is_next_best(tally, situation, choices, next)
  claim cost_ways(tally, situation, choices)
    == call_ways(tally, situation, best) - call_ways(tally, situation, next)

  prove best_of(tally, situation, choices).has(best)
    and next_best_of(tally, situation, choices).has(next)
}

proof fn some_call_is_best(tally: Tally, situation: Situation, choices: [Call]) {
  require choices.size > 0
  claim best_of(tally, situation, choices).size > 0

  if choices.size == 1 { return }

  some_call_is_best(tally, situation, choices[1..])
}

// ## Two records that stand for all
// Percentages differ by 100 at most, so 101 ends to one ranks calls as a certain extra end would.

spec fn mostly_scored() -> Tally {
  claim result.scored_ends() == 101 and result.stolen_ends() == 1

  Tally { counts: [0, 0, 0, 0, 0, 0, 0, 1, 0, 101, 0, 0, 0, 0, 0, 0, 0] }
}

spec fn mostly_stolen() -> Tally {
  claim result.scored_ends() == 1 and result.stolen_ends() == 101

  Tally { counts: [0, 0, 0, 0, 0, 0, 0, 101, 0, 1, 0, 0, 0, 0, 0, 0, 0] }
}

proof fn lopsided_ways(situation: Situation, call: Call) {
  require situation.ends_left == 1

  spec if_scored = last_end_percent(call, situation.lead, true)
  spec if_stolen = last_end_percent(call, situation.lead, false)
  claim 0 <= if_scored <= 100 and 0 <= if_stolen <= 100
  claim call_ways(mostly_scored(), situation, call) == 101 * if_scored + if_stolen
  claim call_ways(mostly_stolen(), situation, call) == if_scored + 101 * if_stolen

  results_add_up(mostly_scored(), situation, call)
  last_end_ways(mostly_scored(), situation, call)
  last_end_ways(mostly_stolen(), situation, call)
}

proof fn lopsided_records_settle_next_best(situation: Situation, choices: [Call]) {
  require settles_own_shots(mostly_scored(), situation, choices)
  require has_same_next_best(mostly_scored(), mostly_stolen(), situation, choices)
  claim settles_next_best(mostly_scored(), situation, choices)

  lead = situation.lead
  prove every call in choices {
    is_best(mostly_scored(), situation, choices, call) == is_always_best(call, choices, lead)
      and is_best(mostly_stolen(), situation, choices, call) == is_always_best(call, choices, lead)
  } by {
    best_of_own_shots(mostly_scored(), situation, choices, call)
    best_of_own_shots(mostly_stolen(), situation, choices, call)
  }

  others = choices.filter(call => not is_always_best(call, choices, lead))
  if others.size == 0 { return }

  best = choices.first_where(call => is_always_best(call, choices, lead)) else return
  some_call_is_best(mostly_scored(), situation, others)
  next = best_of(mostly_scored(), situation, others)[0]
  prove is_best(mostly_scored(), situation, others, next)
  prove is_next_best(mostly_scored(), situation, choices, next)
  prove is_next_best(mostly_stolen(), situation, choices, next)
  cost_between(mostly_scored(), situation, choices, best, next)
  cost_between(mostly_stolen(), situation, choices, best, next)
  lopsided_ways(situation, best)
  lopsided_ways(situation, next)
  prove every other in choices {
    is_never_worse(other, best, lead) or is_never_worse(next, other, lead)
  } by {
    lopsided_ways(situation, other)
  }

  prove is_always_next(best, next, choices, lead)
}
