// Tallies, shots and names for the tests of several modules.
import ./calls { Call }
import ./game { Points }
import ./shots { Percent, Shot }
import ./tally { Tally }

pub fn tally_of(counts: [(Points, Size)]) -> Tally {
  var tally = Tally {}
  for (points, count) in counts { tally.counts[points + 8] += count }
  tally
}

// Six ends, few enough to work out by hand. The hammer wins 4 in 5 extra ends.
pub fn small_tally() -> Tally { tally_of([(2, 2), (1, 2), (0, 1), (-1, 1)]) }

pub fn shot_of(key: Str, name: Str, results: [(Points, Percent)]) -> Shot {
  var percents: [Percent; 17] = [0; 17]
  for (points, percent) in results { percents[points + 8] += percent }
  Shot { key, name, percents }
}

pub fn described(key: Str, results: [(Points, Percent)]) -> Call {
  :described(Frozen.of(shot_of(key, key, results)))
}

// All of Unicode's white space but the tab and the line breaks, which some names can't have.
pub const spaces: List<Char> = (
  " \u{a0}\u{1680}\u{2000}\u{2001}\u{2002}\u{2003}\u{2004}\u{2005}"
    + "\u{2006}\u{2007}\u{2008}\u{2009}\u{200a}\u{202f}\u{205f}\u{3000}"
).char_list()

pub type SpaceIndex = Int where 0 <= it < spaces.size
pub type Space = tab | other(SpaceIndex)
pub type Spacing = List<Space> where 1 <= it.size <= 3

// Puts a run of white space in place of each space.
pub fn respaced(text: Str, spacing: Spacing) -> Text {
  run = spacing.map(space => if space is :other(at) { "{spaces[at]}" } else { "\t" })
  text.replace(" ", run.join(""))
}

pub const line_breaks: List<Char> = "\n\u{b}\u{c}\r\u{85}\u{2028}\u{2029}".char_list()
