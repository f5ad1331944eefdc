// Whether the club has recorded enough ends for an answer to be trusted. It hasn't if the answer
// rests on few ends, or hangs on any one of them.
import ./calls { Call, Situation, best_calls, best_of, is_best, number_needed, shot_needed }
import ./game { Points }
import ./next_best { NextBest, cost_ways, has_calls_and_cost, next_best_of }
import ./recounts { Recounts }
import ./tally { Tally }
import ./win_table { WinTable, all_ways, some_way_exists }

part proofs/evidence

// How far striking out one end may move the number on the back of the card, and leave it unmarked.
pub const max_steady_move = 5

// ## What "too few" means

// The recorded ends that bear on a situation. Blanks don't decide who wins the extra ends, and
// nothing else can follow the last end.
pub spec fn ends_behind(tally: Tally, situation: Situation) -> Int {
  tally.ends() - if situation.ends_left == 1 { tally.count(0) } else { 0 }
}

pub spec fn rests_on_few_ends(evidence: Evidence, situation: Situation) -> Bool {
  ends_behind(evidence.chances.tally, situation) < evidence.min_ends
}

// Whether striking out one end with this result would change the best calls, or leave no table.
pub spec fn best_hangs_on(
  tally: Tally,
  situation: Situation,
  choices: [Call],
  struck: Points,
) -> Bool {
  if tally.count(struck) == 0 { return false }

  rest = tally.without_one(struck)
  rest.decisive_ends() == 0 or any call: Call {
    is_best(rest, situation, choices, call) != is_best(tally, situation, choices, call)
  }
}

pub spec fn is_lowest(points: Points, holds: fn(Points) -> Bool) -> Bool {
  holds(points) and every lower: Points { lower >= points or not holds(lower) }
}

// Whether the best of these choices rests on too few ends, or hangs on one of them.
pub spec fn lacks_evidence(evidence: Evidence, situation: Situation, choices: [Call]) -> Bool {
  rests_on_few_ends(evidence, situation) or any struck: Points {
    best_hangs_on(evidence.chances.tally, situation, choices, struck)
  }
}

// Whether striking out one end with this result would move the number that's needed for the two by
// more than 5, or leave no table at all.
pub spec fn number_hangs_on(tally: Tally, situation: Situation, struck: Points) -> Bool {
  if tally.count(struck) == 0 { return false }

  rest = tally.without_one(struck)
  rest.decisive_ends() == 0
    or not -5 <= number_needed(rest, situation) - number_needed(tally, situation) <= 5
}

// Whether striking out one end with this result would change the next best calls, move their cost
// by more than 5 in 100, or leave no table at all.
pub spec fn next_best_hangs_on(
  tally: Tally,
  situation: Situation,
  choices: [Call],
  struck: Points,
) -> Bool {
  if tally.count(struck) == 0 { return false }

  rest = tally.without_one(struck)
  rest.decisive_ends() == 0 or next_best_moves(tally, rest, situation, choices)
}

spec fn next_best_moves(tally: Tally, rest: Tally, situation: Situation, choices: [Call]) -> Bool {
  opaque

  whole = 100 * all_ways(tally, situation.ends_left - 1)
  rest_whole = 100 * all_ways(rest, situation.ends_left - 1)
  move =
    cost_ways(rest, situation, choices) * whole - cost_ways(tally, situation, choices) * rest_whole
  next_best_of(rest, situation, choices) != next_best_of(tally, situation, choices)
    or 100 * move.abs() > 5 * rest_whole * whole
}

// ## Weighing the evidence

// The club's win table, and how many recorded ends the skip wants behind an answer.
pub type Evidence {
  pub readonly chances: WinTable,
  pub readonly min_ends: Size,
  pub readonly recounts: Recounts,
}
  claim @recounts.are_of(@chances)

pub fn Evidence.new(take chances: WinTable, min_ends: Size) -> Evidence {
  claim result.chances == old chances and result.min_ends == min_ends

  recounts = Recounts.of(chances)
  Evidence { chances, min_ends, recounts }
}

// Only extra ends can follow the last end, and blanks have no bearing on who wins those.
pub fn Evidence.ends_for(self, situation: Situation) -> Int {
  if situation.ends_left == 1 { @chances.tally.decisive_ends() } else { @chances.tally.ends() }
}

pub fn Evidence.has_few_ends(self, situation: Situation) -> Bool {
  claim result == rests_on_few_ends(self, situation)

  @ends_for(situation) < @min_ends
}

// Returns the lowest result that the best calls hang on, if there's any.
pub fn Evidence.lowest_that_best_hangs_on(
  self,
  situation: Situation,
  choices: [Call],
  best: [Call],
) -> Points? {
  require situation.ends_left - 1 <= @chances.ends()
  proved require best == best_of(@chances.tally, situation, choices)
  spec tally = @chances.tally
  claim match result {
    some(named) => is_lowest(named, struck => best_hangs_on(tally, situation, choices, struck))
    none => not any struck: Points { best_hangs_on(tally, situation, choices, struck) }
  }

  @recounts.lowest_to_change(recount => {
    proof same_best_calls(recount.tally, tally, situation, choices)
    best_calls(recount, situation, choices) != best
  })
}

pub fn Evidence.number_hangs_on_an_end(self, situation: Situation) -> Bool {
  require situation.ends_left - 1 <= @chances.ends()
  claim result == any struck: Points { number_hangs_on(@chances.tally, situation, struck) }

  number = comparable_number(@chances, situation)
  @recounts.lowest_to_change(recount => {
    (comparable_number(recount, situation) - number).abs() > max_steady_move
  }) is not none
}

// No number counts as one more than the highest.
fn comparable_number(chances: WinTable, situation: Situation) -> Int {
  shot_needed(chances, situation) else 101
}

pub fn Evidence.next_best_hangs_on_an_end(self, situation: Situation, choices: [Call]) -> Bool {
  require situation.ends_left - 1 <= @chances.ends()
  claim result == any struck: Points {
    next_best_hangs_on(@chances.tally, situation, choices, struck)
  }

  next = NextBest.of(@chances, situation, choices)
  @recounts.lowest_to_change(recount => {
    recounted = NextBest.of(recount, situation, choices)
    proof steady_unless_it_moves(@chances.tally, recount.tally, situation, choices, next, recounted)
    not is_steady(next, recounted)
  }) is not none
}

fn is_steady(next: NextBest?, recounted: NextBest?) -> Bool {
  before = next else return recounted is none
  after = recounted else return false
  after.calls == before.calls and after.cost.is_within(max_steady_move, before.cost)
}
