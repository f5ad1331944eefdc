// Lemmas about `winning_ways`, each by induction on the ends left and the results of the next end.
part of win_table

pub proof fn some_way_exists(tally: Tally, ends_left: Int) {
  require tally.decisive_ends() > 0
  claim all_ways(tally, ends_left) > 0

  if ends_left > 0 { some_way_exists(tally, ends_left - 1) }
}

// Each way that the game can go is won by exactly one team.
pub proof fn ways_total(tally: Tally, ends_left: Int, lead: Int, has_hammer: Bool) {
  claim winning_ways(tally, ends_left, lead, has_hammer)
      + winning_ways(tally, ends_left, -lead, not has_hammer)
    == all_ways(tally, ends_left)
  claim 0 <= winning_ways(tally, ends_left, lead, has_hammer) <= all_ways(tally, ends_left)
  decreases (max(ends_left, 0), result_count + 1)

  if ends_left > 0 {
    ways_through_total(tally, ends_left, lead, has_hammer, result_count)
  }
}

proof fn ways_through_total(
  tally: Tally,
  ends_left: Int,
  lead: Int,
  has_hammer: Bool,
  results: Int,
) {
  require ends_left > 0, 0 <= results <= result_count
  claim ways_through(tally, ends_left, lead, has_hammer, results)
      + ways_through(tally, ends_left, -lead, not has_hammer, results)
    == all_ways(tally, ends_left - 1) * tally.counts[..results].sum()
  claim ways_through(tally, ends_left, lead, has_hammer, results) >= 0
  claim ways_through(tally, ends_left, -lead, not has_hammer, results) >= 0
  decreases (max(ends_left, 0), results)

  if results > 0 {
    points = results - 1 - stones_per_team
    gain = if has_hammer { points } else { -points }
    ways_through_total(tally, ends_left, lead, has_hammer, results - 1)
    ways_total(tally, ends_left - 1, lead + gain, if gain == 0 { has_hammer } else { gain < 0 })
  }
}

// A team can't win from further behind than eight points an end.
proof fn out_of_reach(tally: Tally, ends_left: Int, lead: Int, has_hammer: Bool) {
  require ends_left >= 0
  claim if lead < -stones_per_team * ends_left {
    winning_ways(tally, ends_left, lead, has_hammer) == 0
  }

  decreases (ends_left, result_count + 1)

  if ends_left > 0 and lead < -stones_per_team * ends_left {
    no_way_through(tally, ends_left, lead, has_hammer, result_count)
  }
}

proof fn no_way_through(tally: Tally, ends_left: Int, lead: Int, has_hammer: Bool, results: Int) {
  require ends_left > 0, 0 <= results <= result_count, lead < -stones_per_team * ends_left
  claim ways_through(tally, ends_left, lead, has_hammer, results) == 0
  decreases (ends_left, results)

  if results > 0 {
    no_way_through(tally, ends_left, lead, has_hammer, results - 1)
  }
}

pub proof fn ways_grow(tally: Tally, ends_left: Int, lead: Int, bigger: Int, has_hammer: Bool) {
  require lead <= bigger
  claim winning_ways(tally, ends_left, lead, has_hammer)
    <= winning_ways(tally, ends_left, bigger, has_hammer)
  decreases (max(ends_left, 0), result_count + 1)

  if ends_left > 0 {
    ways_through_grow(tally, ends_left, lead, bigger, has_hammer, result_count)
  }
}

proof fn ways_through_grow(
  tally: Tally,
  ends_left: Int,
  lead: Int,
  bigger: Int,
  has_hammer: Bool,
  results: Int,
) {
  require ends_left > 0, 0 <= results <= result_count, lead <= bigger
  claim ways_through(tally, ends_left, lead, has_hammer, results)
    <= ways_through(tally, ends_left, bigger, has_hammer, results)
  decreases (max(ends_left, 0), results)

  if results > 0 {
    points = results - 1 - stones_per_team
    gain = if has_hammer { points } else { -points }
    has_next_hammer = if gain == 0 { has_hammer } else { gain < 0 }
    ways_through_grow(tally, ends_left, lead, bigger, has_hammer, results - 1)

    // The same result leaves the bigger lead bigger, with the same hammer.
    ways_grow(tally, ends_left - 1, lead + gain, bigger + gain, has_next_hammer)
  }
}

// From level in the last end, the hammer loses on a steal, goes on after a blank and wins on a
// score.
proof fn level_last_end(tally: Tally, results: Int) {
  require 0 <= results <= result_count
  claim ways_through(tally, 1, 0, true, results)
    == if results <= stones_per_team {
      0
    } else {
      tally.scored_ends() * tally.count(0)
        + tally.decisive_ends() * tally.counts[stones_per_team + 1..results].sum()
    }

  if results > 0 { level_last_end(tally, results - 1) }
}
