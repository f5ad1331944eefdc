// The pocket card. Its front has the best call at each score. Its back is for when the shot for two
// is harder or easier than usual, or isn't there at all. With a skip's own shots, the back has the
// next best.
import ./advice { Advice, given_of, is_in_doubt, is_lost }
import ./calls {
  Call, Repertoire, Situation, Ties, best_calls, best_of, is_best, safe_calls, shot_needed,
}
import ./evidence {
  Evidence, ends_behind, lacks_evidence, max_steady_move, next_best_hangs_on, number_hangs_on,
  rests_on_few_ends,
}
import ./game { Points }
import ./grid { Gap, Grid, format_grid, is_grid_of, score_grid }
import ./next_best { NextBest, next_best_of }
import ./report { assumptions, recorded_ends }
import ./scoreboard {
  has_same_next_best, settled_next_best_ignores_records, settles_next_best, settles_safe_call,
  settles_three_calls,
}
import ./shots { Percent }
import ./tally { Tally }
import ./win_table { WinTable }

// ## What a cell has to say

// These calls, in the symbols of the card's key.
spec fn written_as(calls: [Call]) -> [u8] {
  calls
    .map(call => match call {
      :take_one => "1".bytes
      :blank => "B".bytes
      :go_for_two(_) => "2".bytes
      :described(shot) => shot.key.bytes
    })
    .join("")
}

// The calls with the highest exact chance.
spec fn best_symbols(tally: Tally, situation: Situation, choices: [Call]) -> [u8] {
  if every call in choices { is_best(tally, situation, choices, call) } { return "=" }
  written_as(best_of(tally, situation, choices))
}

// The best calls, or the one that's given in their place.
spec fn given_symbols(tally: Tally, situation: Situation, repertoire: Repertoire) -> [u8] {
  if repertoire is :three_calls(_, :give_simplest)
      and not is_lost(tally, situation, repertoire.calls()) {
    return written_as(given_of(tally, situation, repertoire))
  }

  best_symbols(tally, situation, repertoire.calls())
}

spec fn front_text(evidence: Evidence, situation: Situation, repertoire: Repertoire) -> [u8] {
  given_symbols(evidence.chances.tally, situation, repertoire)
    + if is_in_doubt(evidence, situation, repertoire) { "?" } else { "" }
}

spec fn is_safe_call_in_doubt(evidence: Evidence, situation: Situation) -> Bool {
  not settles_safe_call(evidence.chances.tally, situation)
    and lacks_evidence(evidence, situation, [:take_one, :blank])
}

spec fn is_number_in_doubt(evidence: Evidence, situation: Situation) -> Bool {
  tally = evidence.chances.tally
  if settles_three_calls(tally, situation) { return false }
  rests_on_few_ends(evidence, situation)
    or any struck: Points { number_hangs_on(tally, situation, struck) }
}

spec fn safe_text(evidence: Evidence, situation: Situation) -> [u8] {
  is_marked = is_safe_call_in_doubt(evidence, situation) or is_number_in_doubt(evidence, situation)
  best_symbols(evidence.chances.tally, situation, [:take_one, :blank])
    + if is_marked { "?" } else { "" }
}

spec fn is_next_best_in_doubt(evidence: Evidence, situation: Situation, choices: [Call]) -> Bool {
  tally = evidence.chances.tally
  if settles_next_best(tally, situation, choices) { return false }
  rests_on_few_ends(evidence, situation)
    or any struck: Points { next_best_hangs_on(tally, situation, choices, struck) }
}

// With a skip's own shots, the back is also marked if the front is.
spec fn next_best_mark(evidence: Evidence, situation: Situation, repertoire: Repertoire) -> [u8] {
  is_marked = is_in_doubt(evidence, situation, repertoire)
    or is_next_best_in_doubt(evidence, situation, repertoire.calls())
  if is_marked { "?" } else { "" }
}

// A call and its number always have a space between them, and more if it takes more to fill five.
spec fn set_apart(call: [u8], number: [u8]) -> [u8] {
  call + " ".bytes.pad_end(5 - call.size - number.size, ' ') + number
}

// ## The card

pub fn pocket_card(evidence: Evidence, repertoire: Repertoire, widest_gap: Gap) -> Text {
  // Each side is next to its own key.
  spec front_side = format_grid(front_grid(evidence, repertoire, widest_gap), :left)
  spec back_side = format_grid(back_grid(evidence, repertoire, widest_gap), :left)
  claim if repertoire is :three_calls(_, _) {
    result.contains(front_side + "\n1 take one") and result.contains("or more.\n\n" + back_side)
  } else {
    result.contains(front_side + "\n" + assumptions(repertoire))
      and result.contains("it costs.\n\n" + back_side)
  }

  front = format_grid(front_grid(evidence, repertoire, widest_gap), :left)
  back = format_grid(back_grid(evidence, repertoire, widest_gap), :left)
  sides = match repertoire {
    :three_calls(_, ties) => """
      {front}
      1 take one   B blank   2 go for two   = all the same
      {explain_ties(ties)}
      {assumptions(repertoire)}

      HOW SURE OF THE TWO?
      "B 55" means blank, unless you'd make the two 55 times in 100 or more.

      {back}
      """
    :from_file(_) => """
      {front}
      {assumptions(repertoire)}
      = all the same. Keys together are equally good.

      IF THAT SHOT ISN'T THERE
      The next best, and how many wins in 100 it costs.

      {back}
      """
  }

  tie_note = if repertoire is :three_calls(_, :give_simplest) {
    "  A tie that's made or broken counts as a change.\n"
  } else {
    ""
  }

  """
    TAKE ONE OR BLANK
    Your call with the last stone, from {recorded_ends(evidence.chances.tally.ends())}

    {sides}
    ? Too few recorded ends: the call rests on fewer than {evidence.min_ends.with_commas()},
      or would change if one of them were struck out.
      On the back, it also marks a number that would then move by more than {max_steady_move}.
    {tie_note}
    """
}

table explain_ties(ties: Ties) -> Str {
  :give_all      => "Two together are equally good."
  :give_simplest => "Of calls that are as good, the front has the simplest."
}

fn front_grid(evidence: Evidence, repertoire: Repertoire, widest_gap: Gap) -> Grid {
  claim is_grid_of(result, evidence.chances.ends(), widest_gap, (ends_left, lead) => {
    front_cell(evidence, Situation { ends_left, lead }, repertoire)
  })

  score_grid(evidence.chances.ends(), widest_gap, (ends_left, lead) => {
    front_cell(evidence, Situation { ends_left, lead }, repertoire)
  })
}

fn back_grid(evidence: Evidence, repertoire: Repertoire, widest_gap: Gap) -> Grid {
  claim is_grid_of(result, evidence.chances.ends(), widest_gap, (ends_left, lead) => {
    match repertoire {
      :three_calls(_, _) => safe_call_cell(evidence, Situation { ends_left, lead })
      :from_file(_) => next_best_cell(evidence, Situation { ends_left, lead }, repertoire)
    }
  })

  score_grid(evidence.chances.ends(), widest_gap, (ends_left, lead) => {
    match repertoire {
      :three_calls(_, _) => safe_call_cell(evidence, Situation { ends_left, lead })
      :from_file(_) => next_best_cell(evidence, Situation { ends_left, lead }, repertoire)
    }
  })
}

fn front_cell(evidence: Evidence, situation: Situation, repertoire: Repertoire) -> Text {
  require situation.ends_left - 1 <= evidence.chances.ends()
  claim result == front_text(evidence, situation, repertoire)

  advice = Advice.of(evidence, situation, repertoire)
  symbols_among(advice.calls, repertoire.calls()) + mark_if(advice.doubt is not none)
}

fn safe_call_cell(evidence: Evidence, situation: Situation) -> Text {
  require situation.ends_left - 1 <= evidence.chances.ends()
  claim result == match shot_needed(evidence.chances, situation) {
    none => safe_text(evidence, situation)
    some(needed) => set_apart(safe_text(evidence, situation), signed_decimal(needed))
  }

  best = best_calls(evidence.chances, situation, safe_calls)
  is_marked = doubts_safe_call(evidence, situation, best) or doubts_number(evidence, situation)
  safe = symbols_among(best, safe_calls) + mark_if(is_marked)
  needed = shot_needed(evidence.chances, situation) else return safe
  number = "{needed}"
  "{safe} ".pad_end(5 - number.size) + number
}

fn doubts_safe_call(evidence: Evidence, situation: Situation, best: [Call]) -> Bool {
  require situation.ends_left - 1 <= evidence.chances.ends()
  proved require best == best_of(evidence.chances.tally, situation, safe_calls)
  claim result == is_safe_call_in_doubt(evidence, situation)

  if settles_safe_call(evidence.chances.tally, situation) { return false }
  evidence.has_few_ends(situation)
    or evidence.lowest_that_best_hangs_on(situation, safe_calls, best) is not none
}

fn doubts_number(evidence: Evidence, situation: Situation) -> Bool {
  require situation.ends_left - 1 <= evidence.chances.ends()
  claim result == is_number_in_doubt(evidence, situation)

  if settles_three_calls(evidence.chances.tally, situation) { return false }
  evidence.has_few_ends(situation) or evidence.number_hangs_on_an_end(situation)
}

fn next_best_cell(evidence: Evidence, situation: Situation, repertoire: Repertoire) -> Text {
  require situation.ends_left - 1 <= evidence.chances.ends()
  spec keys = written_as(next_best_of(evidence.chances.tally, situation, repertoire.calls()))
  spec mark = next_best_mark(evidence, situation, repertoire)
  claim result == match NextBest.of(evidence.chances, situation, repertoire.calls()) {
    none => "=" + mark
    some(next) => keys + mark + " " + next.cost.percent()
  }

  choices = repertoire.calls()
  is_marked = Advice.of(evidence, situation, repertoire).doubt is not none
    or doubts_next_best(evidence, situation, choices)

  // Settling the mark first spares the prover a long search.
  prove mark_if(is_marked) == mark
  match NextBest.of(evidence.chances, situation, choices) {
    none => "={mark_if(is_marked)}"
    some(next) => "{symbols(next.calls)}{mark_if(is_marked)} {next.cost.percent()}"
  }
}

fn doubts_next_best(evidence: Evidence, situation: Situation, choices: [Call]) -> Bool {
  require situation.ends_left - 1 <= evidence.chances.ends()
  claim result == is_next_best_in_doubt(evidence, situation, choices)

  if settles_next_best(evidence.chances.tally, situation, choices) { return false }
  evidence.has_few_ends(situation) or evidence.next_best_hangs_on_an_end(situation, choices)
}

fn symbols(calls: [Call]) -> Text {
  claim result == written_as(calls)

  calls.map(call => call.symbol()).join("")
}

fn symbols_among(calls: [Call], choices: [Call]) -> Text {
  if calls == choices { "=" } else { symbols(calls) }
}

fn mark_if(is_marked: Bool) -> Str {
  if is_marked { "?" } else { "" }
}

// ## What a skip can rely on

// An unmarked number is within 5 of the one that the club would have had with any one end fewer.
pub proof fn unmarked_number_is_steady(
  evidence: Evidence,
  situation: Situation,
  struck: Points,
  recount: WinTable,
) {
  require situation.ends_left - 1 <= min(evidence.chances.ends(), recount.ends())
  require situation.ends_left > 1 or situation.lead == -1
  require evidence.chances.tally.count(struck) > 0
  require recount.tally == evidence.chances.tally.without_one(struck)
  claim if not safe_call_cell(evidence, situation).has('?') {
    printed = shot_needed(evidence.chances, situation) else 101
    recounted = shot_needed(recount, situation) else 101
    printed - 5 <= recounted <= printed + 5
  }
}

// The last end is only ever marked when we're one down, so long as both sides have scored.
pub proof fn settled_cell_is_unmarked(
  evidence: Evidence,
  situation: Situation,
  shot: Percent,
  ties: Ties,
) {
  require situation.ends_left == 1, situation.lead != -1
  require evidence.chances.tally.scored_ends() > 0, evidence.chances.tally.stolen_ends() > 0
  claim not front_cell(evidence, situation, :three_calls(shot, ties)).has('?')
  claim not safe_call_cell(evidence, situation).has('?')
}

// Asking for one call neither hides a warning nor raises one.
pub proof fn one_call_keeps_the_mark(evidence: Evidence, situation: Situation, shot: Percent) {
  require situation.ends_left - 1 <= evidence.chances.ends()
  claim front_cell(evidence, situation, :three_calls(shot, :give_simplest)).has('?')
    == front_cell(evidence, situation, :three_calls(shot, :give_all)).has('?')
}

// With too few ends, a skip is warned of any next best or cost that other records would change.
pub proof fn next_best_on_few_ends_is_marked(
  evidence: Evidence,
  situation: Situation,
  repertoire: Repertoire,
  theirs: Tally,
) {
  require situation.ends_left - 1 <= evidence.chances.ends()
  require ends_behind(evidence.chances.tally, situation) < evidence.min_ends
  require theirs.scored_ends() > 0, theirs.stolen_ends() > 0

  spec choices = repertoire.calls()
  claim next_best_cell(evidence, situation, repertoire).has('?')
    or (situation.ends_left == 1
      and has_same_next_best(evidence.chances.tally, theirs, situation, choices))

  if settles_next_best(evidence.chances.tally, situation, choices) {
    settled_next_best_ignores_records(evidence.chances.tally, theirs, situation, choices)
  }
}
