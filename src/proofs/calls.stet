// Why one sum over the results of an end gives the chance of any call.
part of calls

// How often a call has a result below `limit`.
pub spec fn percent_below(call: Call, limit: Int) -> Int {
  decreases max(limit + 8, 0)

  if not -8 < limit <= 9 { return 0 }
  percent_below(call, limit - 1) + call.percent(limit - 1)
}

// The ways to win in which a call has a result below `limit`.
pub spec fn ways_below(tally: Tally, situation: Situation, call: Call, limit: Int) -> Int {
  decreases max(limit + 8, 0)

  if not -8 < limit <= 9 { return 0 }
  points = limit - 1
  ways_below(tally, situation, call, points)
    + call.percent(points) * winning_ways(
      tally,
      situation.ends_left - 1,
      situation.lead + points,
      points <= 0,
    )
}

pub proof fn results_add_up(tally: Tally, situation: Situation, call: Call) {
  claim percent_below(call, 9) == 100 by { unfold percent_below(call, 9) 18 }
  claim ways_below(tally, situation, call, 9) == call_ways(tally, situation, call)

  results_so_far(tally, situation, call, 9)
}

proof fn results_so_far(tally: Tally, situation: Situation, call: Call, limit: Int) {
  require -8 <= limit <= 9

  spec later = situation.ends_left - 1
  spec lead = situation.lead
  claim ways_below(tally, situation, call, limit) == match call {
    :take_one => if limit > 1 { 100 * winning_ways(tally, later, lead + 1, false) } else { 0 }
    :blank => if limit > 0 { 100 * winning_ways(tally, later, lead, true) } else { 0 }
    :go_for_two(shot) => (if limit > 2 {
      shot * winning_ways(tally, later, lead + 2, false)
    } else {
      0
    }) + (if limit > -1 { (100 - shot) * winning_ways(tally, later, lead - 1, true) } else { 0 })
    :described(shot) => range_list(-8, limit).sum(points => {
      shot.percent(points) * winning_ways(tally, later, lead + points, points <= 0)
    })
  }

  decreases limit + 8

  if limit > -8 { results_so_far(tally, situation, call, limit - 1) }
}

// The choices that win in just this many ways.
spec fn calls_with(tally: Tally, situation: Situation, choices: [Call], ways: Int) -> [Call] {
  choices.filter(call => call_ways(tally, situation, call) == ways)
}

proof fn one_more_choice(tally: Tally, situation: Situation, choices: [Call], at: Int, ways: Int) {
  require 0 <= at < choices.size

  spec before = calls_with(tally, situation, choices[..at], ways)
  claim calls_with(tally, situation, choices[..at + 1], ways)
    == if call_ways(tally, situation, choices[at]) == ways {
      before + [choices[at]]
    } else {
      before
    }

  claim if every call in choices[..at] { call_ways(tally, situation, call) < ways } {
    before.size == 0
  }
}
