// The names that people type for games, teams and shots.
import unicode

// Two names are the same if they have the same key. Any run of white space inside a name counts as
// one space, and neither case nor the way that an accent was typed matters.
pub fn name_key(name: Str) -> Text { unicode.name_key(unicode.words(name).join(" ")) }
