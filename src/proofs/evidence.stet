// Why the scoreboard alone settles most calls in the last end.
part of evidence

// What the scoreboard says of the three calls in the last end, where it settles the matter.
spec fn is_scoreboard_call(situation: Situation, choices: [Call], call: Call) -> Bool {
  lead = situation.lead
  two_is_only_hope = lead == -2 and any other in choices { other is :go_for_two(shot) and shot > 0 }
  match call {
    :take_one => not two_is_only_hope
    :blank => not two_is_only_hope and lead != 0 and lead != -1
    :go_for_two(shot) if lead == -2 => not any other in choices {
      other is :go_for_two(surer) and surer > shot
    }
    :go_for_two(shot) => lead < -2 or lead >= 2 or shot == 100
    :described(_) => false
  }
}

proof fn settled_call(tally: Tally, situation: Situation, choices: [Call], call: Call) {
  require is_settled_by_scoreboard(tally, situation, choices)
  claim is_best(tally, situation, choices, call)
    == (choices.has(call) and is_scoreboard_call(situation, choices, call))
}
