// What the scoreboard settles, so that it needs no mark however few ends are on record.
import ./calls {
  Call, Repertoire, Situation, best_calls, best_of, call_ways, is_best, results_add_up, safe_calls,
  ways_below,
}
import ./game { stones_per_team }
import ./next_best { cost_ways, is_next_best, next_best_of }
import ./shots { Percent }
import ./tally { Tally }
import ./win_table { WinTable, all_ways }

part proofs/scoreboard

// ## The rules

// In the last end, the records only matter for who wins an extra end. But a tally in which one side
// never scores calls extra ends certain, which can tip any call.
fn can_settle(tally: Tally, situation: Situation) -> Bool {
  situation.ends_left == 1 and tally.scored_ends() > 0 and tally.stolen_ends() > 0
}

// The two rules differ when we're one down. A certain two is then settled if it's a shot from a
// file, and not if it's one of the three calls.
pub fn settles_advice(tally: Tally, situation: Situation, repertoire: Repertoire) -> Bool {
  claim if repertoire is :three_calls(_, _) {
    result == (is_two_sided_last_end(tally, situation) and situation.lead != -1)
  }

  match repertoire {
    :three_calls(_, _) => settles_three_calls(tally, situation)
    :from_file(_) => settles_own_shots(tally, situation, repertoire.calls())
  }
}

// The three calls only turn on an extra end when we're one down and weighing the two against it.
// This holds however often the two is made, so it covers the number on the back of the card too.
pub fn settles_three_calls(tally: Tally, situation: Situation) -> Bool {
  can_settle(tally, situation) and situation.lead != -1
}

// Even one down, a point that ties beats a blank that loses, whoever tends to win extra ends.
pub fn settles_safe_call(tally: Tally, situation: Situation) -> Bool {
  claim result == is_two_sided_last_end(tally, situation)

  can_settle(tally, situation)
}

// A skip's own shots are settled if one of them is best on any records in which both sides have
// scored.
fn settles_own_shots(tally: Tally, situation: Situation, choices: [Call]) -> Bool {
  can_settle(tally, situation)
    and choices.any(call => is_always_best(call, choices, situation.lead))
}

// Whether the best shots, the next best and their cost are all the same on any such records.
pub fn settles_next_best(tally: Tally, situation: Situation, choices: [Call]) -> Bool {
  if not settles_own_shots(tally, situation, choices) { return false }

  choices.all(call => is_always_best(call, choices, situation.lead))
    or choices.any(best => choices.any(next => is_always_next(best, next, choices, situation.lead)))
}

// ## Comparing shots on any records

fn is_always_best(call: Call, choices: [Call], lead: i32) -> Bool {
  choices.all(other => is_never_worse(call, other, lead))
}

// Whether `next` always comes straight after `best`, and always at the same cost.
fn is_always_next(best: Call, next: Call, choices: [Call], lead: i32) -> Bool {
  cost = last_end_percent(best, lead, true) - last_end_percent(next, lead, true)
  cost > 0
    and cost == last_end_percent(best, lead, false) - last_end_percent(next, lead, false)
    and is_always_best(best, choices, lead)
    and choices.all(other => is_never_worse(other, best, lead) or is_never_worse(next, other, lead))
}

// A call's chance in the last end is a straight line in the hammer's chance of an extra end. So
// comparing two calls where that's certain and where it's hopeless compares them on any records.
fn is_never_worse(call: Call, other: Call, lead: i32) -> Bool {
  last_end_percent(call, lead, true) >= last_end_percent(other, lead, true)
    and last_end_percent(call, lead, false) >= last_end_percent(other, lead, false)
}

// How often a call in the last end wins, if the hammer wins every extra end, or loses every one.
fn last_end_percent(call: Call, lead: i32, hammer_wins: Bool) -> Int {
  claim result == last_end_wins(call, lead, hammer_wins, 9)

  var percent = 0
  for points in -stones_per_team..stones_per_team + 1 {
    margin = Int(lead) + points
    if margin > 0 or (margin == 0 and (points <= 0) == hammer_wins) {
      percent += call.percent(points)
    }
  }

  percent
}

// ## What a skip can rely on

// The advice that's let off as settled is for the last end, and is the same for any other records
// in which both sides have scored.
pub proof fn settled_advice_ignores_records(
  ours: WinTable,
  theirs: WinTable,
  situation: Situation,
  repertoire: Repertoire,
  call: Call,
) {
  require settles_advice(ours.tally, situation, repertoire)
  require theirs.tally.scored_ends() > 0, theirs.tally.stolen_ends() > 0
  claim situation.ends_left == 1

  spec choices = repertoire.calls()
  claim best_calls(ours, situation, choices).has(call)
    == best_calls(theirs, situation, choices).has(call)

  // Both tables give the scoreboard's call, so they agree.
  if repertoire is :three_calls(shot, _) {
    best_of_three_calls(ours.tally, situation, shot, call)
    best_of_three_calls(theirs.tally, situation, shot, call)
  } else {
    best_of_own_shots(ours.tally, situation, choices, call)
    best_of_own_shots(theirs.tally, situation, choices, call)
  }
}

// So is a safe call that's let off.
pub proof fn settled_safe_call_ignores_records(
  ours: WinTable,
  theirs: WinTable,
  situation: Situation,
  call: Call,
) {
  require settles_safe_call(ours.tally, situation)
  require theirs.tally.scored_ends() > 0, theirs.tally.stolen_ends() > 0
  claim situation.ends_left == 1
  claim best_calls(ours, situation, safe_calls).has(call)
    == best_calls(theirs, situation, safe_calls).has(call)
}

// A last end or an extra end, on records in which both sides have scored. The claims don't call
// `can_settle` for this, since a slip there would then narrow them too.
spec fn is_two_sided_last_end(tally: Tally, situation: Situation) -> Bool {
  situation.ends_left == 1 and tally.scored_ends() > 0 and tally.stolen_ends() > 0
}

// Whether the next best calls in the last end, and their exact cost, are the same on both records.
pub spec fn has_same_next_best(
  ours: Tally,
  theirs: Tally,
  situation: Situation,
  choices: [Call],
) -> Bool {
  next_best_of(ours, situation, choices) == next_best_of(theirs, situation, choices)
    and cost_ways(ours, situation, choices) * all_ways(theirs, 0)
      == cost_ways(theirs, situation, choices) * all_ways(ours, 0)
}

// With a skip's own shots, all the advice that could be let off as settled is.
pub proof fn advice_that_ignores_records_is_settled(
  ours: Tally,
  situation: Situation,
  repertoire: Repertoire,
) {
  require is_two_sided_last_end(ours, situation), repertoire is :from_file(shots) and shots.size > 0
  require every theirs: Tally {
    if is_two_sided_last_end(theirs, situation) {
      best_of(ours, situation, repertoire.calls()) == best_of(theirs, situation, repertoire.calls())
    }
  }

  claim settles_advice(ours, situation, repertoire)

  choices = repertoire.calls()
  some_call_is_best(ours, situation, choices)
  best = best_of(ours, situation, choices)[0]

  // A call that's best at both extremes is best everywhere between them.
  prove is_best(mostly_scored(), situation, choices, best)
    and is_best(mostly_stolen(), situation, choices, best)
  prove every other in choices { is_never_worse(best, other, situation.lead) } by {
    lopsided_ways(situation, best)
    lopsided_ways(situation, other)
  }
}

// These two say the same of the next best and its cost, in each direction.
pub proof fn settled_next_best_ignores_records(
  ours: Tally,
  theirs: Tally,
  situation: Situation,
  choices: [Call],
) {
  require settles_next_best(ours, situation, choices), is_two_sided_last_end(theirs, situation)
  claim settles_own_shots(ours, situation, choices)
  claim has_same_next_best(ours, theirs, situation, choices)

  lead = situation.lead
  if choices.all(call => is_always_best(call, choices, lead)) {
    all_tie(ours, situation, choices)
    all_tie(theirs, situation, choices)
    return
  }

  prove every best: Call, next: Call {
    if choices.has(best) and choices.has(next) and is_always_next(best, next, choices, lead) {
      has_same_next_best(ours, theirs, situation, choices)
    }
  } by {
    always_next(ours, situation, choices, best, next)
    always_next(theirs, situation, choices, best, next)
    filter_same(
      choices,
      call => is_next_best(ours, situation, choices, call),
      call => is_next_best(theirs, situation, choices, call),
    )
  }
}

pub proof fn next_best_that_ignores_records_is_settled(
  ours: Tally,
  situation: Situation,
  choices: [Call],
) {
  require settles_own_shots(ours, situation, choices)
  require every theirs: Tally {
    if is_two_sided_last_end(theirs, situation) {
      has_same_next_best(ours, theirs, situation, choices)
    }
  }

  claim settles_next_best(ours, situation, choices)

  prove is_two_sided_last_end(mostly_scored(), situation)
    and is_two_sided_last_end(mostly_stolen(), situation)
  prove has_same_next_best(ours, mostly_scored(), situation, choices)
  prove has_same_next_best(ours, mostly_stolen(), situation, choices)

  lopsided_records_settle_next_best(situation, choices)
}
