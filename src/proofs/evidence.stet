// Why the scoreboard alone settles most calls in the last end.
part of evidence

// What the scoreboard says of each call in the last end, where it settles the matter.
spec fn is_scoreboard_call(situation: Situation, choices: [Call], call: Call) -> Bool {
  lead = situation.lead
  two_is_only_hope = lead == -2 and situation.shot > 0 and choices.has(:go_for_two)
  match call {
    :take_one => not two_is_only_hope
    :blank => not two_is_only_hope and lead != 0 and lead != -1
    :go_for_two => lead <= -2 or lead >= 2 or situation.shot == 100
  }
}

proof fn settled_call(tally: Tally, situation: Situation, choices: [Call], call: Call) {
  require is_settled_by_scoreboard(tally, situation, choices)
  claim is_best(tally, situation, choices, call)
    == (choices.has(call) and is_scoreboard_call(situation, choices, call))
}
