// Tallies and shots for the tests of several modules.
import ./advice { Call }
import ./game { Points }
import ./shots { Percent, Shot }
import ./tally { Tally }

pub fn tally_of(counts: [(Points, Size)]) -> Tally {
  var tally = Tally {}
  for (points, count) in counts { tally.counts[points + 8] += count }
  tally
}

// Six ends, few enough to work out by hand. The hammer wins 4 in 5 extra ends.
pub fn small_tally() -> Tally { tally_of([(2, 2), (1, 2), (0, 1), (-1, 1)]) }

pub fn shot_of(key: Str, name: Str, results: [(Points, Percent)]) -> Shot {
  var percents: [Percent; 17] = [0; 17]
  for (points, percent) in results { percents[points + 8] += percent }
  Shot { key, name, percents }
}

pub fn described(key: Str, results: [(Points, Percent)]) -> Call {
  :described(shot_of(key, key, results))
}
