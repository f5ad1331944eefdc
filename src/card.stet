// The pocket card. Its front has the best call at each score. Its back is for when the shot for two
// is harder or easier than usual, or isn't there at all.
import ./advice { Call, Percent, Situation, safe_calls, shot_needed }
import ./evidence { Adviser }
import ./grid { score_grid }
import ./report { recorded_ends, shot_assumption }

pub fn pocket_card(adviser: Adviser, shot: Percent, widest_gap: Size) -> Text {
  ends = adviser.chances.ends()
  front = score_grid(ends, widest_gap, :left, (ends_left, lead) => {
    front_cell(adviser, Situation { ends_left, lead: i32(lead), shot })
  })

  back = score_grid(ends, widest_gap, :left, (ends_left, lead) => {
    back_cell(adviser, Situation { ends_left, lead: i32(lead), shot })
  })

  """
    TAKE ONE OR BLANK
    Your call with the last stone, from {recorded_ends(adviser.chances.tally.ends())}

    {front}
    1 take one   B blank   2 go for two   = all the same
    Two together are equally good.
    {shot_assumption(shot)}

    HOW SURE OF THE TWO?
    "B 55" means blank, unless you'd make the two 55 times in 100 or more.

    {back}
    ? Too few recorded ends: the call rests on fewer than {adviser.min_ends.with_commas()},
      or would change if one of them were struck out.

    """
}

fn front_cell(adviser: Adviser, situation: Situation) -> Text {
  advice = adviser.advise(situation, Call.all)
  symbols(advice.calls, Call.all, is_marked: advice.doubt is not none)
}

fn back_cell(adviser: Adviser, situation: Situation) -> Text {
  advice = adviser.advise(situation, safe_calls)

  // The number can rest on a thin record even where the safe call is plain from the scoreboard.
  is_thin = adviser.advise(situation, Call.all).doubt is :few_ends(_)
  safe = symbols(advice.calls, safe_calls, is_marked: is_thin or advice.doubt is not none)
  needed = shot_needed(adviser.chances, situation) else return safe
  safe.pad_end(2) + "{needed}".pad_start(3)
}

fn symbols(calls: [Call], choices: [Call], is_marked: Bool) -> Text {
  written = if calls == choices { "=" } else { calls.map(call => call.symbol).join("") }
  if is_marked { written + "?" } else { written }
}
