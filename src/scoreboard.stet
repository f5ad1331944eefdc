// What the scoreboard settles, so that it needs no mark however few ends are on record.
import ./calls {
  Call, Situation, best_calls, best_of, call_ways, is_best, results_add_up, ways_below,
}
import ./game { stones_per_team }
import ./next_best { cost_ways, is_next_best, next_best_of }
import ./tally { Tally }
import ./win_table { WinTable, all_ways }

part proofs/scoreboard

// In the last end, the records only matter for who wins an extra end. But a tally in which one side
// never scores calls extra ends certain, which can tip any call.
pub fn is_settled_by_scoreboard(tally: Tally, situation: Situation, choices: [Call]) -> Bool {
  if situation.ends_left > 1 or tally.scored_ends() == 0 or tally.stolen_ends() == 0 {
    return false
  }

  if choices.any(call => call is :described(_)) {
    return choices.any(call => is_always_best(call, choices, situation.lead))
  }

  // The three calls only turn on an extra end when we're one down and weighing the two against it.
  choices.has(:take_one)
    and not (situation.lead == -1 and choices.any(call => call is :go_for_two(_)))
}

// Whether the best calls, the next best and their cost are all the same on any records in which
// both sides have scored.
pub fn is_next_best_settled(tally: Tally, situation: Situation, choices: [Call]) -> Bool {
  if not is_settled_by_scoreboard(tally, situation, choices) { return false }

  choices.all(call => is_always_best(call, choices, situation.lead))
    or choices.any(best => choices.any(next => is_always_next(best, next, choices, situation.lead)))
}

fn is_always_best(call: Call, choices: [Call], lead: i32) -> Bool {
  choices.all(other => is_never_worse(call, other, lead))
}

// Whether `next` always comes straight after `best`, and always at the same cost.
fn is_always_next(best: Call, next: Call, choices: [Call], lead: i32) -> Bool {
  cost = last_end_percent(best, lead, true) - last_end_percent(next, lead, true)
  cost > 0
    and cost == last_end_percent(best, lead, false) - last_end_percent(next, lead, false)
    and is_always_best(best, choices, lead)
    and choices.all(other => is_never_worse(other, best, lead) or is_never_worse(next, other, lead))
}

// A call's chance in the last end is a straight line in the hammer's chance of an extra end. So
// comparing two calls where that's certain and where it's hopeless compares them on any records.
fn is_never_worse(call: Call, other: Call, lead: i32) -> Bool {
  last_end_percent(call, lead, true) >= last_end_percent(other, lead, true)
    and last_end_percent(call, lead, false) >= last_end_percent(other, lead, false)
}

// How often a call in the last end wins, if the hammer wins every extra end, or loses every one.
fn last_end_percent(call: Call, lead: i32, hammer_wins: Bool) -> Int {
  claim result == last_end_wins(call, lead, hammer_wins, 9)

  var percent = 0
  for points in -stones_per_team..stones_per_team + 1 {
    margin = Int(lead) + points
    if margin > 0 or (margin == 0 and (points <= 0) == hammer_wins) {
      percent += call.percent(points)
    }
  }

  percent
}

// The advice that's let off as settled is for the last end, and is the same for any other records
// in which both sides have scored.
pub proof fn settled_advice_ignores_records(
  ours: WinTable,
  theirs: WinTable,
  situation: Situation,
  choices: [Call],
  call: Call,
) {
  require is_settled_by_scoreboard(ours.tally, situation, choices)
  require theirs.tally.scored_ends() > 0, theirs.tally.stolen_ends() > 0
  claim situation.ends_left == 1
  claim best_calls(ours, situation, choices).has(call)
    == best_calls(theirs, situation, choices).has(call)

  settled_call(ours.tally, situation, choices, call)

  // Both tables give the scoreboard's call, so they agree.
  settled_call(theirs.tally, situation, choices, call)
}

// A last end or an extra end with a skip's own shots, on records in which both sides have scored.
spec fn could_be_settled(tally: Tally, situation: Situation, choices: [Call]) -> Bool {
  situation.ends_left == 1
    and tally.scored_ends() > 0
    and tally.stolen_ends() > 0
    and choices.any(call => call is :described(_))
}

// Whether the next best calls in the last end, and their exact cost, are the same on both records.
pub spec fn has_same_next_best(
  ours: Tally,
  theirs: Tally,
  situation: Situation,
  choices: [Call],
) -> Bool {
  next_best_of(ours, situation, choices) == next_best_of(theirs, situation, choices)
    and cost_ways(ours, situation, choices) * all_ways(theirs, 0)
      == cost_ways(theirs, situation, choices) * all_ways(ours, 0)
}

// With a skip's own shots, all the advice that could be let off as settled is.
pub proof fn advice_that_ignores_records_is_settled(
  ours: Tally,
  situation: Situation,
  choices: [Call],
) {
  require could_be_settled(ours, situation, choices)
  require every theirs: Tally {
    if could_be_settled(theirs, situation, choices) {
      best_of(ours, situation, choices) == best_of(theirs, situation, choices)
    }
  }

  claim is_settled_by_scoreboard(ours, situation, choices)

  some_call_is_best(ours, situation, choices)
  best = best_of(ours, situation, choices)[0]

  // A call that's best at both extremes is best everywhere between them.
  prove is_best(mostly_scored(), situation, choices, best)
    and is_best(mostly_stolen(), situation, choices, best)
  prove every other in choices { is_never_worse(best, other, situation.lead) } by {
    lopsided_ways(situation, best)
    lopsided_ways(situation, other)
  }
}

// These two say the same of the next best and its cost, in each direction.
pub proof fn settled_next_best_ignores_records(
  ours: Tally,
  theirs: Tally,
  situation: Situation,
  choices: [Call],
) {
  require is_next_best_settled(ours, situation, choices),
    could_be_settled(theirs, situation, choices)
  claim is_settled_by_scoreboard(ours, situation, choices)
  claim has_same_next_best(ours, theirs, situation, choices)

  lead = situation.lead
  if choices.all(call => is_always_best(call, choices, lead)) {
    all_tie(ours, situation, choices)
    all_tie(theirs, situation, choices)
    return
  }

  prove every best: Call, next: Call {
    if choices.has(best) and choices.has(next) and is_always_next(best, next, choices, lead) {
      has_same_next_best(ours, theirs, situation, choices)
    }
  } by {
    always_next(ours, situation, choices, best, next)
    always_next(theirs, situation, choices, best, next)
    filter_same(
      choices,
      call => is_next_best(ours, situation, choices, call),
      call => is_next_best(theirs, situation, choices, call),
    )
  }
}

pub proof fn next_best_that_ignores_records_is_settled(
  ours: Tally,
  situation: Situation,
  choices: [Call],
) {
  require could_be_settled(ours, situation, choices),
    is_settled_by_scoreboard(ours, situation, choices)
  require every theirs: Tally {
    if could_be_settled(theirs, situation, choices) {
      has_same_next_best(ours, theirs, situation, choices)
    }
  }

  claim is_next_best_settled(ours, situation, choices)

  prove could_be_settled(mostly_scored(), situation, choices)
    and could_be_settled(mostly_stolen(), situation, choices)
  prove has_same_next_best(ours, mostly_scored(), situation, choices)
  prove has_same_next_best(ours, mostly_stolen(), situation, choices)

  lopsided_records_settle_next_best(situation, choices)
}
