// How the calls that are given follow from the best ones.
part of advice

// The three calls are listed simplest first, and if the best has no hope then none has.
proof fn first_best_is_simplest(tally: Tally, situation: Situation, repertoire: Repertoire) {
  require repertoire is :three_calls(_, :give_simplest)

  spec best = best_of(tally, situation, repertoire.calls())
  claim best.size > 0
  claim given_of(tally, situation, repertoire)
    == if call_ways(tally, situation, best[0]) == 0 { best } else { [best[0]] }

  :three_calls(shot, _) = repertoire else return
  prove repertoire.calls() == [:take_one, :blank, :go_for_two(shot)]
  later = situation.ends_left - 1
  ways_total(tally, later, situation.lead + 1, false)
  ways_total(tally, later, situation.lead, true)
  ways_total(tally, later, situation.lead + 2, false)
  ways_total(tally, later, situation.lead - 1, true)
  prove every call in repertoire.calls() { call_ways(tally, situation, call) >= 0 }
}

// A skip who is given all of the best calls sees any change in them.
proof fn any_change_overturns(tally: Tally, situation: Situation, repertoire: Repertoire) {
  claim every struck: Points {
    repertoire is :three_calls(_, :give_simplest)
      or is_overturned_by(tally, situation, repertoire, struck)
        == best_hangs_on(tally, situation, repertoire.calls(), struck)
  } by {
    if tally.count(struck) > 0 {
      same_best_calls(tally.without_one(struck), tally, situation, repertoire.calls())
    }
  }
}
