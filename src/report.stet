// What the commands print.
import unicode
import ./advice { Advice, Doubt, given_of, is_in_doubt, is_overturned_by }
import ./calls { Call, Repertoire, Situation, call_chance }
import ./evidence { Evidence, best_hangs_on, is_lowest, rests_on_few_ends }
import ./game { Points, stones_per_team }
import ./grid { Gap, Grid, format_grid, is_grid_of, lead_name, score_grid }
import ./shots { Shot }
import ./tally { Tally }
import ./win_table { Position, WinTable }

pub fn tally_report(tally: Tally, games: Int) -> Text {
  var rows: List<List<Text>> = [["With the last stone", "Ends"]]
  for points in reverse -stones_per_team..=stones_per_team {
    count = tally.count(points)
    if count > 0 { rows.push([result_name(points), count.with_commas()]) }
  }

  "{tally.ends().with_noun("end", "ends")} in {games.with_noun("game", "games")}\n\n"
    + unicode.format_table(rows, [:left, :right])
}

fn result_name(points: Points) -> Text {
  if points > 0 { "scored {points}" } else if points < 0 { "gave up {-points}" } else { "blanked" }
}

pub fn percent_tables(chances: WinTable, widest_gap: Gap) -> Text {
  require chances.ends() >= 1
  claim result.contains(
    "With the last stone\n" + format_grid(percent_grid(chances, widest_gap, true), :right)
  )
  claim result.contains(
    "Without the last stone\n" + format_grid(percent_grid(chances, widest_gap, false), :right)
  )

  """
    Win chances in percent before each end, from {recorded_ends(chances.tally.ends())}

    With the last stone
    {format_grid(percent_grid(chances, widest_gap, has_hammer: true), :right)}
    Without the last stone
    {format_grid(percent_grid(chances, widest_gap, has_hammer: false), :right)}
    """
}

fn percent_grid(chances: WinTable, widest_gap: Gap, has_hammer: Bool) -> Grid {
  require chances.ends() >= 1
  claim is_grid_of(result, chances.ends(), widest_gap, (ends_left, lead) => {
    chances.chance(Position { ends_left, lead, has_hammer }).percent()
  })

  score_grid(chances.ends(), widest_gap, (ends_left, lead) => {
    chances.chance(Position { ends_left, lead, has_hammer }).percent()
  })
}

pub fn recorded_ends(count: Int) -> Text { count.with_noun("recorded end", "recorded ends") }

// Returns CSV with a row for each score from which the trailing team could still catch up.
pub fn exact_table(chances: WinTable) -> Text {
  var text = "end,hammer_lead,hammer_wins,other_wins\n"
  for end in 1..=chances.ends() {
    ends_left = chances.ends() - end + 1
    widest_gap = stones_per_team * ends_left
    for lead in reverse -widest_gap..=widest_gap {
      text.add("{end},{lead},{both_fractions(chances, ends_left, lead)}\n")
    }
  }

  text + "extra,0,{both_fractions(chances, 0, 0)}\n"
}

fn both_fractions(chances: WinTable, ends_left: Size, lead: Int) -> Text {
  hammer = chances.chance(Position { ends_left, lead, has_hammer: true })
  other = chances.chance(Position { ends_left, lead: -lead, has_hammer: false })
  "{hammer.fraction()},{other.fraction()}"
}

// `end_name` is how the heading begins, such as "End 7 of 8".
pub fn advice_report(
  evidence: Evidence,
  situation: Situation,
  repertoire: Repertoire,
  end_name: Str,
) -> Text {
  require situation.ends_left - 1 <= evidence.chances.ends()
  claim result.starts_with("{end_name}, {lead_name(situation.lead)}, ")
  claim result.contains(format_calls(call_rows(evidence.chances, situation, repertoire.calls())))
  claim result.ends_with(verdict(evidence, situation, repertoire))

  """
    {end_name}, {lead_name(situation.lead)}, with the last stone
    {assumptions(repertoire)}

    {format_calls(call_rows(evidence.chances, situation, repertoire.calls()))}
    {verdict(evidence, situation, repertoire)}
    """
}

fn call_rows(chances: WinTable, situation: Situation, choices: [Call]) -> List<List<Text>> {
  require situation.ends_left - 1 <= chances.ends()
  claim result.size == 1 + choices.size
  claim every at, call in choices {
    chance = call_chance(chances, situation, call)
    result[1 + at] == [call.wording(), chance.percent(), chance.fraction()]
  }

  var rows: List<List<Text>> = [["Call", "Win %", "Exactly"]]
  for call in choices {
    chance = call_chance(chances, situation, call)
    rows.push([call.wording(), chance.percent(), chance.fraction()])
  }

  rows
}

fn format_calls(rows: [List<Text>]) -> Text { unicode.format_table(rows, [:left, :right, :left]) }

// Names the calls with the highest exact chance, or the simplest of them.
spec fn advice_line(tally: Tally, situation: Situation, repertoire: Repertoire) -> [u8] {
  wordings = given_of(tally, situation, repertoire).map(call => match call {
    :take_one => "take one".bytes
    :blank => "blank".bytes
    :go_for_two(_) => "go for two".bytes
    :described(shot) => shot.name.bytes
  })

  "Advice: " + wordings.join(" or ") + "\n"
}

spec fn with_one_fewer(effect: [u8], struck: Points) -> [u8] {
  effect + " with one fewer \"" + result_name(struck) + "\""
}

// Advice is only said not to stand if it wouldn't. Either reason names the lowest result that it's
// true of.
spec fn is_true_reason(
  reason: [u8],
  tally: Tally,
  situation: Situation,
  repertoire: Repertoire,
) -> Bool {
  any named: Points {
    if any struck: Points { is_overturned_by(tally, situation, repertoire, struck) } {
      is_lowest(named, struck => is_overturned_by(tally, situation, repertoire, struck))
        and reason == with_one_fewer("this wouldn't stand", named)
    } else {
      is_lowest(named, struck => best_hangs_on(tally, situation, repertoire.calls(), struck))
        and reason == with_one_fewer("a tie would be made or broken", named)
    }
  }
}

fn verdict(evidence: Evidence, situation: Situation, repertoire: Repertoire) -> Text {
  require situation.ends_left - 1 <= evidence.chances.ends()
  spec line = advice_line(evidence.chances.tally, situation, repertoire)
  claim if is_in_doubt(evidence, situation, repertoire) {
    result.starts_with(line + "? Too few recorded ends")
  } else {
    result == line
  }

  claim if is_in_doubt(evidence, situation, repertoire)
      and not rests_on_few_ends(evidence, situation) {
    any reason: Text {
      is_true_reason(reason, evidence.chances.tally, situation, repertoire)
        and result == line + "? Too few recorded ends: " + reason + ".\n"
    }
  }

  advice = Advice.of(evidence, situation, repertoire)
  var text = "Advice: {advice.calls.map(call => call.wording()).join(" or ")}\n"
  if advice.doubt is some(doubt) {
    reason = explain(doubt, evidence.min_ends)
    prove doubt is :few_ends(_)
      or is_true_reason(reason, evidence.chances.tally, situation, repertoire)
    text.add("? Too few recorded ends: {reason}.\n")
  }

  text
}

fn explain(doubt: Doubt, min_ends: Size) -> Text {
  match doubt {
    :few_ends(count) => "this rests on {count.with_commas()}, and needs {min_ends.with_commas()}"
    :overturned_by(struck) => "this wouldn't stand with one fewer \"{result_name(struck)}\""
    :tie_changed_by(struck) =>
      "a tie would be made or broken with one fewer \"{result_name(struck)}\""
  }
}

pub fn assumptions(repertoire: Repertoire) -> Text {
  match repertoire {
    :three_calls(shot, _) =>
      "The shot for two is made {shot}% of the time, and a miss gives up one."
    :from_file(shots) => shots.map(describe).join("\n")
  }
}

fn describe(shot: Shot) -> Text {
  var results = List<Text>()
  for points in reverse -stones_per_team..=stones_per_team {
    percent = shot.percent(points)
    if percent > 0 { results.push("{percent}% {result_name(points)}") }
  }

  "{shot.key} {shot.name}: {results.join(", ")}"
}
