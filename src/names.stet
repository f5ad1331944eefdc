// The names that people type for games, teams and shots.
import unicode

// Two names are the same if they have the same key. Any run of white space inside a name counts as
// one space, and neither case nor the way that an accent was typed matters.
pub fn name_key(name: Str) -> Text { unicode.name_key(unicode.words(name).join(" ")) }

// Whether a name has none of Unicode's seven line breaks.
pub spec fn is_one_line(name: Str) -> Bool {
  every c in name.chars {
    Int(c) is not 0x0a | 0x0b | 0x0c | 0x0d | 0x85 | 0x2028 | 0x2029
  }
}

pub fn has_line_break(name: Str) -> Bool {
  claim result == not is_one_line(name)

  name.chars.any(c => c is '\n'..='\r' | '\u{85}' | '\u{2028}' | '\u{2029}')
}

// A terminal obeys these characters, and doesn't show them.
pub spec fn is_free_of_controls(name: Str) -> Bool {
  every c in name.chars { 0x20 <= Int(c) < 0x7f or Int(c) > 0x9f }
}

pub fn has_control(name: Str) -> Bool {
  claim result == not is_free_of_controls(name)

  name.chars.any(c => c is '\u{0}'..='\u{1f}' | '\u{7f}'..='\u{9f}')
}
