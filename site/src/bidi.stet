// Keeps a name that runs from right to left, or asks for that, from reordering the words around it.

// Every name that the page shows goes through this, unless it's in a field. It returns text, and
// not a <bdi>, so that it also serves in a title or a message.
pub fn isolate(name: Str) -> Text {
  if not name.chars.any(may_turn_text) { return name }

  var inside = ""
  for c in name.chars {
    match c {
      '\u{2066}'..='\u{2069}' => {}  // The name's own isolates could end ours, or outlast it.
      // So could a new paragraph.
      '\n' | '\r' | '\u{1c}'..='\u{1e}' | '\u{85}' | '\u{2029}' => inside.push(' ')
      else => inside.push_char(c)
    }
  }

  "\u{2068}{inside}\u{2069}"
}

// The blocks that Unicode keeps for right-to-left scripts, and its controls of direction.
fn may_turn_text(c: Char) -> Bool {
  c is '\u{590}'..='\u{8ff}' | '\u{fb1d}'..='\u{fdff}' | '\u{fe70}'..='\u{feff}'
    | '\u{10800}'..='\u{10fff}' | '\u{1e800}'..='\u{1efff}' | '\u{200e}' | '\u{200f}'
    | '\u{202a}'..='\u{202e}' | '\u{2066}'..='\u{2069}'
}
