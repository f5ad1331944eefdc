// What a skip is advised to play, and why that's marked. The card's front and the advise command
// only put this into words.
import ./calls {
  Call, Repertoire, Situation, all_three, best_calls, best_of, call_chance, call_ways, is_best,
}
import ./evidence {
  Evidence, best_hangs_on, ends_behind, is_lowest, lacks_evidence, rests_on_few_ends,
  same_best_calls,
}
import ./game { Points }
import ./scoreboard { settles_advice }
import ./shots { Percent }
import ./tally { Tally }
import ./win_table { WinTable, ways_total }

part proofs/advice

// Why advice is marked. The last two name the lowest result that they're true of.
pub type Doubt =
  | few_ends(Int)           // only this many recorded ends are behind the advice
  | overturned_by(Points)   // one end fewer with this result would give other calls, or no table
  | tie_changed_by(Points)  // the one call would stand, but a tie with it would be made or broken

pub data Advice { calls: List<Call>, doubt: Doubt? }

// ## What the advice has to say

pub spec fn is_lost(tally: Tally, situation: Situation, choices: [Call]) -> Bool {
  every call in choices { call_ways(tally, situation, call) == 0 }
}

// The best calls, or just the simplest of them if the skip wants one call and has any hope.
pub spec fn given_of(tally: Tally, situation: Situation, repertoire: Repertoire) -> [Call] {
  choices = repertoire.calls()
  if repertoire is :three_calls(shot, :give_simplest) and not is_lost(tally, situation, choices) {
    if is_best(tally, situation, choices, :take_one) { return [:take_one] }
    if is_best(tally, situation, choices, :blank) { return [:blank] }
    return [:go_for_two(shot)]
  }

  best_of(tally, situation, choices)
}

pub spec fn is_in_doubt(evidence: Evidence, situation: Situation, repertoire: Repertoire) -> Bool {
  not settles_advice(evidence.chances.tally, situation, repertoire)
    and lacks_evidence(evidence, situation, repertoire.calls())
}

// Whether striking out one end with this result would change the calls that the skip is given, or
// leave no table at all. One call can survive a change in the calls that tie with it.
pub spec fn is_overturned_by(
  tally: Tally,
  situation: Situation,
  repertoire: Repertoire,
  struck: Points,
) -> Bool {
  if tally.count(struck) == 0 { return false }

  rest = tally.without_one(struck)
  rest.decisive_ends() == 0
    or given_of(rest, situation, repertoire) != given_of(tally, situation, repertoire)
}

spec fn Doubt.is_true_of(self, tally: Tally, situation: Situation, repertoire: Repertoire) -> Bool {
  match self {
    :few_ends(count) => count == ends_behind(tally, situation)
    :overturned_by(named) =>
      is_lowest(named, struck => is_overturned_by(tally, situation, repertoire, struck))
    :tie_changed_by(named) => is_lowest(
      named,
      struck => best_hangs_on(tally, situation, repertoire.calls(), struck),
    ) and not any struck: Points { is_overturned_by(tally, situation, repertoire, struck) }
  }
}

// ## Advising

pub fn Advice.of(evidence: Evidence, situation: Situation, repertoire: Repertoire) -> Advice {
  require situation.ends_left - 1 <= evidence.chances.ends()
  spec tally = evidence.chances.tally
  spec rests_on_records = not settles_advice(tally, situation, repertoire)
  claim result.calls == given_of(tally, situation, repertoire)

  // If advice isn't marked, the best calls stand whichever recorded end is struck out.
  claim if rests_on_records and result.doubt is none {
    every struck: Points, call: Call {
      if tally.count(struck) > 0 {
        is_best(tally, situation, repertoire.calls(), call)
          == is_best(tally.without_one(struck), situation, repertoire.calls(), call)
      }
    }
  }

  // The mark is given just when it's due, and with a true reason.
  claim (result.doubt is not none) == is_in_doubt(evidence, situation, repertoire)
  claim (result.doubt is :few_ends(_))
    == (rests_on_records and rests_on_few_ends(evidence, situation))
  claim if result.doubt is some(doubt) { doubt.is_true_of(tally, situation, repertoire) }

  best = best_calls(evidence.chances, situation, repertoire.calls())
  Advice {
    calls: calls_to_give(evidence.chances, situation, repertoire, best),
    doubt: find_doubt(evidence, situation, repertoire, best),
  }
}

// Returns those of the best calls that the skip is given. They tie exactly, since a call that only
// rounds to the same percentage is a worse one.
fn calls_to_give(
  chances: WinTable,
  situation: Situation,
  repertoire: Repertoire,
  best: [Call],
) -> List<Call> {
  require situation.ends_left - 1 <= chances.ends()
  proved require best == best_of(chances.tally, situation, repertoire.calls())
  claim result == given_of(chances.tally, situation, repertoire)

  if repertoire is not :three_calls(_, :give_simplest) { return best }
  proof first_best_is_simplest(chances.tally, situation, repertoire)
  simplest = best[0]
  if call_chance(chances, situation, simplest).part.is_zero() { best } else { [simplest] }
}

fn find_doubt(
  evidence: Evidence,
  situation: Situation,
  repertoire: Repertoire,
  best: [Call],
) -> Doubt? {
  require situation.ends_left - 1 <= evidence.chances.ends()
  proved require best == best_of(evidence.chances.tally, situation, repertoire.calls())

  if settles_advice(evidence.chances.tally, situation, repertoire) { return none }
  if evidence.has_few_ends(situation) { return :few_ends(evidence.ends_for(situation)) }

  struck = try evidence.lowest_that_best_hangs_on(situation, repertoire.calls(), best)
  proof any_change_overturns(evidence.chances.tally, situation, repertoire)
  if repertoire is not :three_calls(_, :give_simplest) { return :overturned_by(struck) }

  // One call is marked whenever the best calls are, even if it would still be the one that's given.
  match lowest_to_overturn(evidence, situation, repertoire) {
    some(lowest) => :overturned_by(lowest)
    none => :tie_changed_by(struck)
  }
}

// Returns the lowest result of which one fewer would change the calls that the skip is given.
fn lowest_to_overturn(evidence: Evidence, situation: Situation, repertoire: Repertoire) -> Points? {
  require situation.ends_left - 1 <= evidence.chances.ends()
  spec tally = evidence.chances.tally
  claim match result {
    some(named) =>
      is_lowest(named, struck => is_overturned_by(tally, situation, repertoire, struck))
    none => not any struck: Points { is_overturned_by(tally, situation, repertoire, struck) }
  }

  given = given_calls(evidence.chances, situation, repertoire)
  evidence.recounts.lowest_to_change(
    recount => given_calls(recount, situation, repertoire) != given
  )
}

fn given_calls(chances: WinTable, situation: Situation, repertoire: Repertoire) -> List<Call> {
  calls_to_give(chances, situation, repertoire, best_calls(chances, situation, repertoire.calls()))
}

// ## What a skip who asks for one call can rely on

// A skip who asks for one call and has any hope gets just one, and gives up no chance by playing
// it.
pub proof fn one_call_costs_nothing(
  chances: WinTable,
  situation: Situation,
  shot: Percent,
  other: Call,
) {
  require situation.ends_left - 1 <= chances.ends(), all_three(shot).has(other)

  spec best = best_calls(chances, situation, all_three(shot))
  spec given = calls_to_give(chances, situation, :three_calls(shot, :give_simplest), best)
  spec other_ways = call_chance(chances, situation, other).part.value()
  claim given.size == 1 or (given == all_three(shot) and other_ways == 0)
  claim every call in given {
    call_chance(chances, situation, call).part.value() >= other_ways
  }
}

// Where a tie is the reason, the skip asked for one call, and striking out that end really does
// make or break an exact tie between that call and another.
pub proof fn tie_is_made_or_broken(
  tally: Tally,
  situation: Situation,
  repertoire: Repertoire,
  struck: Points,
) {
  require best_hangs_on(tally, situation, repertoire.calls(), struck)
  require not is_overturned_by(tally, situation, repertoire, struck)
  claim repertoire is :three_calls(_, :give_simplest)

  spec rest = tally.without_one(struck)
  claim given_of(tally, situation, repertoire) is [call] and any other in repertoire.calls() {
    (call_ways(tally, situation, call) == call_ways(tally, situation, other))
      != (call_ways(rest, situation, call) == call_ways(rest, situation, other))
  }
}
