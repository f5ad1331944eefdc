// A shot that a skip has described, by how often it has each result.
import ./game { Points, stones_per_team }
import ./tally { result_count }

pub type Percent = Int where 0 <= it <= 100

// The percentages run from giving up eight, through a blank, to scoring eight.
pub data Shot { key: Text, name: Text, percents: [Percent; result_count] }
  where is_key(key), percents.sum() == 100

pub fn is_key(text: Str) -> Bool { text.size == 1 and text[0] is 'A'..='Z' | '0'..='9' }

pub fn Shot.percent(self, points: Points) -> Percent { @percents[points + stones_per_team] }
