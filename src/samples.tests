// Tallies for the tests of several modules.
import ./game { Points }
import ./tally { Tally }

pub fn tally_of(counts: [(Points, Size)]) -> Tally {
  var tally = Tally {}
  for (points, count) in counts { tally.counts[points + 8] += count }
  tally
}

// Six ends, few enough to work out by hand. The hammer wins 4 in 5 extra ends.
pub fn small_tally() -> Tally { tally_of([(2, 2), (1, 2), (0, 1), (-1, 1)]) }
