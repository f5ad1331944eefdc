// Whether the club has recorded enough ends for a piece of advice to be trusted.
import ./calls {
  Call, Repertoire, Situation, best_calls, best_of, call_ways, calls_to_give, given_of,
  results_add_up, ways_below, is_best, number_needed, shot_needed, weighed_calls,
}
import ./game { Points, stones_per_team }
import ./next_best { NextBest, cost_ways, has_calls_and_cost, is_next_best, next_best_of }
import ./tally { Tally }
import ./win_table { WinTable, all_ways, some_way_exists }

part proofs/evidence

// How far striking out one end may move the number on the back of the card, and leave it unmarked.
pub const max_steady_move = 5

pub type Doubt =
  | few_ends(Int)    // only this many recorded ends are behind the advice
  | one_end(Points)  // the best calls change if one end with this result is struck out

pub data Advice { calls: List<Call>, doubt: Doubt? }

// ## What "too few" means

// The recorded ends that bear on a situation. Blanks don't decide who wins the extra ends, and
// nothing else can follow the last end.
pub spec fn ends_behind(tally: Tally, situation: Situation) -> Int {
  tally.ends() - if situation.ends_left == 1 { tally.count(0) } else { 0 }
}

pub spec fn rests_on_few_ends(adviser: Adviser, situation: Situation, choices: [Call]) -> Bool {
  tally = adviser.chances.tally
  not is_settled_by_scoreboard(tally, situation, choices)
    and ends_behind(tally, situation) < adviser.min_ends
}

pub spec fn next_best_rests_on_few_ends(
  adviser: Adviser,
  situation: Situation,
  choices: [Call],
) -> Bool {
  tally = adviser.chances.tally
  not is_next_best_settled(tally, situation, choices)
    and ends_behind(tally, situation) < adviser.min_ends
}

// Whether striking out one end with this result would change the best calls, or leave no table.
pub spec fn hangs_on(tally: Tally, situation: Situation, choices: [Call], struck: Points) -> Bool {
  if is_settled_by_scoreboard(tally, situation, choices) or tally.count(struck) == 0 {
    return false
  }

  rest = tally.without_one(struck)
  rest.decisive_ends() == 0 or any call: Call {
    is_best(rest, situation, choices, call) != is_best(tally, situation, choices, call)
  }
}

// Whether striking out one end with this result would change the calls that the skip is given, or
// leave no table at all. One call can survive a change in the calls that tie with it.
pub spec fn is_overturned_by(
  tally: Tally,
  situation: Situation,
  repertoire: Repertoire,
  struck: Points,
) -> Bool {
  if tally.count(struck) == 0 { return false }

  rest = tally.without_one(struck)
  rest.decisive_ends() == 0
    or given_of(rest, situation, repertoire) != given_of(tally, situation, repertoire)
}

pub spec fn is_lowest(points: Points, holds: fn(Points) -> Bool) -> Bool {
  holds(points) and every lower: Points { lower >= points or not holds(lower) }
}

pub spec fn is_in_doubt(adviser: Adviser, situation: Situation, choices: [Call]) -> Bool {
  rests_on_few_ends(adviser, situation, choices)
    or any struck: Points { hangs_on(adviser.chances.tally, situation, choices, struck) }
}

// Whether striking out one end with this result would move the number that's needed for the two by
// more than 5, or leave no table at all.
pub spec fn number_hangs_on(tally: Tally, situation: Situation, struck: Points) -> Bool {
  if is_settled_by_scoreboard(tally, situation, weighed_calls) or tally.count(struck) == 0 {
    return false
  }

  rest = tally.without_one(struck)
  rest.decisive_ends() == 0
    or not -5 <= number_needed(rest, situation) - number_needed(tally, situation) <= 5
}

// Whether striking out one end with this result would change the next best calls, move their cost
// by more than 5 in 100, or leave no table at all.
pub spec fn next_best_hangs_on(
  tally: Tally,
  situation: Situation,
  choices: [Call],
  struck: Points,
) -> Bool {
  if is_next_best_settled(tally, situation, choices) or tally.count(struck) == 0 { return false }

  rest = tally.without_one(struck)
  rest.decisive_ends() == 0 or next_best_moves(tally, rest, situation, choices)
}

spec fn next_best_moves(tally: Tally, rest: Tally, situation: Situation, choices: [Call]) -> Bool {
  opaque

  whole = 100 * all_ways(tally, situation.ends_left - 1)
  rest_whole = 100 * all_ways(rest, situation.ends_left - 1)
  move =
    cost_ways(rest, situation, choices) * whole - cost_ways(tally, situation, choices) * rest_whole
  next_best_of(rest, situation, choices) != next_best_of(tally, situation, choices)
    or 100 * move.abs() > 5 * rest_whole * whole
}

// ## The adviser

// The table as it would be without one recorded end, or none if that was the only decisive one.
type Recount { struck: Points, chances: WinTable? }

spec fn Recount.is_of(self, full: WinTable) -> Bool {
  full.tally.count(@struck) > 0 and match @chances {
    some(chances) =>
      chances.ends() == full.ends() and chances.tally == full.tally.without_one(@struck)
    none => full.tally.without_one(@struck).decisive_ends() == 0
  }
}

pub type Adviser {
  pub readonly chances: WinTable,
  pub readonly min_ends: Size,
  recounts: List<Recount>,
}
  claim every recount in @recounts { recount.is_of(@chances) }
  claim every at, recount in @recounts {
    every earlier in 0..at { @recounts[earlier].struck < recount.struck }
  }
  claim every struck: Points {
    @chances.tally.count(struck) == 0 or any recount in @recounts { recount.struck == struck }
  }

pub fn Adviser.new(take chances: WinTable, min_ends: Size) -> Adviser {
  claim result.chances == old chances and result.min_ends == min_ends

  var recounts = List<Recount>()
  for struck in -stones_per_team..=stones_per_team {
    if chances.tally.count(struck) > 0 { recounts.push(recount_without(chances, struck)) }
  }

  Adviser { chances, min_ends, recounts }
}

fn recount_without(full: WinTable, struck: Points) -> Recount {
  require full.tally.count(struck) > 0
  claim result.struck == struck and result.is_of(full)

  rest = full.tally.without_one(struck)
  chances = WinTable.new(rest, full.ends()) catch win_table.NoDecisiveEnd(_) {
    return Recount { struck, chances: none }
  }

  Recount { struck, chances }
}

pub fn Adviser.advise(self, situation: Situation, choices: [Call]) -> Advice {
  require situation.ends_left - 1 <= @chances.ends()
  claim every call: Call {
    result.calls.has(call) == is_best(@chances.tally, situation, choices, call)
  }

  claim result.calls == best_of(@chances.tally, situation, choices)

  spec tally = @chances.tally
  spec rests_on_records = not is_settled_by_scoreboard(tally, situation, choices)
  claim rests_on_records or result.doubt is none
  claim if rests_on_records and tally.ends() < @min_ends { result.doubt is :few_ends(_) }
  claim if result.doubt is :few_ends(_) { rests_on_records and tally.decisive_ends() < @min_ends }

  // Advice that isn't marked stands whichever recorded end is struck out.
  claim if rests_on_records and result.doubt is none {
    every struck: Points, call: Call {
      if tally.count(struck) > 0 {
        result.calls.has(call) == is_best(tally.without_one(struck), situation, choices, call)
      }
    }
  }

  // The mark is given just when it's due, and with a true reason.
  claim (result.doubt is not none) == is_in_doubt(self, situation, choices)
  claim (result.doubt is :few_ends(_)) == rests_on_few_ends(self, situation, choices)
  claim if result.doubt is :few_ends(count) { count == ends_behind(tally, situation) }
  claim if result.doubt is :one_end(named) {
    is_lowest(named, struck => hangs_on(tally, situation, choices, struck))
  }

  calls = best_calls(@chances, situation, choices)
  Advice { calls, doubt: @doubt(situation, choices, calls) }
}

fn Adviser.doubt(self, situation: Situation, choices: [Call], calls: [Call]) -> Doubt? {
  tally = @chances.tally
  if is_settled_by_scoreboard(tally, situation, choices) { return none }

  behind = @evidence_for(situation)
  if behind < @min_ends { return :few_ends(behind) }

  for recount in @recounts {
    proof same_best_calls(tally.without_one(recount.struck), tally, situation, choices)
    if not (recount.chances is some(chances) and best_calls(chances, situation, choices) == calls) {
      return :one_end(recount.struck)
    }
  }

  none
}

// Returns the lowest result of which one fewer would change the calls that the skip is given.
pub fn Adviser.lowest_to_overturn(self, situation: Situation, repertoire: Repertoire) -> Points? {
  require situation.ends_left - 1 <= @chances.ends()
  spec tally = @chances.tally
  claim match result {
    some(named) =>
      is_lowest(named, struck => is_overturned_by(tally, situation, repertoire, struck))
    none => not any struck: Points { is_overturned_by(tally, situation, repertoire, struck) }
  }

  given = given_calls(@chances, situation, repertoire)
  for recount in @recounts {
    chances = recount.chances else return recount.struck
    if given_calls(chances, situation, repertoire) != given { return recount.struck }
  }

  none
}

fn given_calls(chances: WinTable, situation: Situation, repertoire: Repertoire) -> List<Call> {
  calls_to_give(chances, situation, repertoire, best_calls(chances, situation, repertoire.calls()))
}

// Only extra ends can follow the last end, and blanks have no bearing on who wins those.
fn Adviser.evidence_for(self, situation: Situation) -> Int {
  if situation.ends_left == 1 { @chances.tally.decisive_ends() } else { @chances.tally.ends() }
}

// Whether the number that's needed for the two hangs on one recorded end.
pub fn Adviser.is_number_shaky(self, situation: Situation) -> Bool {
  require situation.ends_left - 1 <= @chances.ends()
  claim result == any struck: Points { number_hangs_on(@chances.tally, situation, struck) }

  if is_settled_by_scoreboard(@chances.tally, situation, weighed_calls) { return false }

  number = comparable_number(@chances, situation)
  for recount in @recounts {
    chances = recount.chances else return true
    if (comparable_number(chances, situation) - number).abs() > max_steady_move { return true }
  }

  false
}

// No number counts as one more than the highest.
fn comparable_number(chances: WinTable, situation: Situation) -> Int {
  shot_needed(chances, situation) else 101
}

// Whether the next best calls, or their cost, rest on fewer ends than the minimum. They can even
// where the scoreboard settles the best.
pub fn Adviser.is_next_best_thin(self, situation: Situation, choices: [Call]) -> Bool {
  claim result == next_best_rests_on_few_ends(self, situation, choices)

  @evidence_for(situation) < @min_ends
    and not is_next_best_settled(@chances.tally, situation, choices)
}

// Whether the next best calls, or their cost, hang on one recorded end.
pub fn Adviser.is_next_best_shaky(self, situation: Situation, choices: [Call]) -> Bool {
  require situation.ends_left - 1 <= @chances.ends()
  claim result == any struck: Points {
    next_best_hangs_on(@chances.tally, situation, choices, struck)
  }

  if is_next_best_settled(@chances.tally, situation, choices) { return false }

  next = NextBest.of(@chances, situation, choices)
  for recount in @recounts {
    chances = recount.chances else return true
    recounted = NextBest.of(chances, situation, choices)
    proof steady_unless_it_moves(@chances.tally, chances.tally, situation, choices, next, recounted)
    if not is_steady(next, recounted) { return true }
  }

  false
}

fn is_steady(next: NextBest?, recounted: NextBest?) -> Bool {
  before = next else return recounted is none
  after = recounted else return false
  after.calls == before.calls and after.cost.is_within(max_steady_move, before.cost)
}

// ## What the scoreboard settles

// In the last end, the records only matter for who wins an extra end. But a tally in which one side
// never scores calls extra ends certain, which can tip any call.
fn is_settled_by_scoreboard(tally: Tally, situation: Situation, choices: [Call]) -> Bool {
  if situation.ends_left > 1 or tally.scored_ends() == 0 or tally.stolen_ends() == 0 {
    return false
  }

  if choices.any(call => call is :described(_)) {
    return choices.any(call => is_always_best(call, choices, situation.lead))
  }

  // The three calls only turn on an extra end when we're one down and weighing the two against it.
  choices.has(:take_one)
    and not (situation.lead == -1 and choices.any(call => call is :go_for_two(_)))
}

// Whether the best calls, the next best and their cost are all the same on any records in which
// both sides have scored.
fn is_next_best_settled(tally: Tally, situation: Situation, choices: [Call]) -> Bool {
  if not is_settled_by_scoreboard(tally, situation, choices) { return false }

  choices.all(call => is_always_best(call, choices, situation.lead))
    or choices.any(best => choices.any(next => is_always_next(best, next, choices, situation.lead)))
}

fn is_always_best(call: Call, choices: [Call], lead: i32) -> Bool {
  choices.all(other => is_never_worse(call, other, lead))
}

// Whether `next` always comes straight after `best`, and always at the same cost.
fn is_always_next(best: Call, next: Call, choices: [Call], lead: i32) -> Bool {
  cost = last_end_percent(best, lead, true) - last_end_percent(next, lead, true)
  cost > 0
    and cost == last_end_percent(best, lead, false) - last_end_percent(next, lead, false)
    and is_always_best(best, choices, lead)
    and choices.all(other => is_never_worse(other, best, lead) or is_never_worse(next, other, lead))
}

// A call's chance in the last end is a straight line in the hammer's chance of an extra end. So
// comparing two calls where that's certain and where it's hopeless compares them on any records.
fn is_never_worse(call: Call, other: Call, lead: i32) -> Bool {
  last_end_percent(call, lead, true) >= last_end_percent(other, lead, true)
    and last_end_percent(call, lead, false) >= last_end_percent(other, lead, false)
}

// How often a call in the last end wins, if the hammer wins every extra end, or loses every one.
fn last_end_percent(call: Call, lead: i32, hammer_wins: Bool) -> Int {
  claim result == last_end_wins(call, lead, hammer_wins, 9)

  var percent = 0
  for points in -stones_per_team..stones_per_team + 1 {
    margin = Int(lead) + points
    if margin > 0 or (margin == 0 and (points <= 0) == hammer_wins) {
      percent += call.percent(points)
    }
  }

  percent
}

// The advice that's let off as settled is for the last end, and is the same for any other records
// in which both sides have scored.
pub proof fn settled_advice_ignores_records(
  ours: WinTable,
  theirs: WinTable,
  situation: Situation,
  choices: [Call],
  call: Call,
) {
  require is_settled_by_scoreboard(ours.tally, situation, choices)
  require theirs.tally.scored_ends() > 0, theirs.tally.stolen_ends() > 0
  claim situation.ends_left == 1
  claim best_calls(ours, situation, choices).has(call)
    == best_calls(theirs, situation, choices).has(call)

  settled_call(ours.tally, situation, choices, call)

  // Both tables give the scoreboard's call, so they agree.
  settled_call(theirs.tally, situation, choices, call)
}

// A last end or an extra end with a skip's own shots, on records in which both sides have scored.
spec fn could_be_settled(tally: Tally, situation: Situation, choices: [Call]) -> Bool {
  situation.ends_left == 1
    and tally.scored_ends() > 0
    and tally.stolen_ends() > 0
    and choices.any(call => call is :described(_))
}

// Whether the next best calls in the last end, and their exact cost, are the same on both records.
pub spec fn has_same_next_best(
  ours: Tally,
  theirs: Tally,
  situation: Situation,
  choices: [Call],
) -> Bool {
  next_best_of(ours, situation, choices) == next_best_of(theirs, situation, choices)
    and cost_ways(ours, situation, choices) * all_ways(theirs, 0)
      == cost_ways(theirs, situation, choices) * all_ways(ours, 0)
}

// With a skip's own shots, all the advice that could be let off as settled is.
pub proof fn advice_that_ignores_records_is_settled(
  ours: Tally,
  situation: Situation,
  choices: [Call],
) {
  require could_be_settled(ours, situation, choices)
  require every theirs: Tally {
    if could_be_settled(theirs, situation, choices) {
      best_of(ours, situation, choices) == best_of(theirs, situation, choices)
    }
  }

  claim is_settled_by_scoreboard(ours, situation, choices)

  some_call_is_best(ours, situation, choices)
  best = best_of(ours, situation, choices)[0]

  // A call that's best at both extremes is best everywhere between them.
  prove is_best(mostly_scored(), situation, choices, best)
    and is_best(mostly_stolen(), situation, choices, best)
  prove every other in choices { is_never_worse(best, other, situation.lead) } by {
    lopsided_ways(situation, best)
    lopsided_ways(situation, other)
  }
}

// These two say the same of the next best and its cost, in each direction.
pub proof fn settled_next_best_ignores_records(
  ours: Tally,
  theirs: Tally,
  situation: Situation,
  choices: [Call],
) {
  require is_next_best_settled(ours, situation, choices),
    could_be_settled(theirs, situation, choices)
  claim is_settled_by_scoreboard(ours, situation, choices)
  claim has_same_next_best(ours, theirs, situation, choices)

  lead = situation.lead
  if choices.all(call => is_always_best(call, choices, lead)) {
    all_tie(ours, situation, choices)
    all_tie(theirs, situation, choices)
    return
  }

  prove every best: Call, next: Call {
    if choices.has(best) and choices.has(next) and is_always_next(best, next, choices, lead) {
      has_same_next_best(ours, theirs, situation, choices)
    }
  } by {
    always_next(ours, situation, choices, best, next)
    always_next(theirs, situation, choices, best, next)
    filter_same(
      choices,
      call => is_next_best(ours, situation, choices, call),
      call => is_next_best(theirs, situation, choices, call),
    )
  }
}

pub proof fn next_best_that_ignores_records_is_settled(
  ours: Tally,
  situation: Situation,
  choices: [Call],
) {
  require could_be_settled(ours, situation, choices),
    is_settled_by_scoreboard(ours, situation, choices)
  require every theirs: Tally {
    if could_be_settled(theirs, situation, choices) {
      has_same_next_best(ours, theirs, situation, choices)
    }
  }

  claim is_next_best_settled(ours, situation, choices)

  prove could_be_settled(mostly_scored(), situation, choices)
    and could_be_settled(mostly_stolen(), situation, choices)
  prove has_same_next_best(ours, mostly_scored(), situation, choices)
  prove has_same_next_best(ours, mostly_stolen(), situation, choices)

  lopsided_records_settle_next_best(situation, choices)
}
