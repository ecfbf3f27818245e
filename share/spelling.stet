// Which spellings of a destination count as one.
import unicode
import ./char_class { CharClass }

// Two names have the same key if they differ only in capitals, spacing, marks that nobody can see,
// the punctuation in `is_gap`, or the accents on Latin letters.
pub fn key(name: Str) -> Text {
  visible = unicode.split_where(name, unicode.is_default_ignorable).join("")
  var found = ""
  found.reserve(visible.size)
  var base = ' '  // What an accent would sit on.
  for c in unicode.fold_full(unicode.nfd(visible)).chars {
    if is_accent(c) and latin_letters.has(base) { continue }
    is_lone_accent = base == ' ' and c is '\u{300}' | '\u{301}'
    if is_gap(c) or is_lone_accent {
      base = ' '
      continue
    }

    if base == ' ' and not found.is_empty() { found.push(' ') }
    base = without_stroke(c)
    found.push_char(base)
  }

  found
}

// Unicode's blocks of combining diacritical marks.
fn is_accent(c: Char) -> Bool {
  c is '\u{300}'..='\u{36f}' | '\u{1ab0}'..='\u{1aff}' | '\u{1dc0}'..='\u{1dff}'
    | '\u{fe20}'..='\u{fe2f}'
}

// Unicode doesn't split these into a letter and an accent, but "Łódź" is written "Lodz".
table without_stroke(c: Char) -> Char {
  'đ'  => 'd'
  'ħ'  => 'h'
  'ı'  => 'i'
  'ł'  => 'l'
  'ø'  => 'o'
  'ŧ'  => 't'
  else => c
}

fn is_gap(c: Char) -> Bool {
  if c is 'a'..='z' | '0'..='9' { return false }  // This is only for speed.
  c.is_space()
    or c is '.' | ',' | ':' | ';' | '/' | '_' | '(' | ')' | '[' | ']'
    or quotation_marks.has(c)
    or dashes.has(c)
    or is_lookalike(c)
}

// The apostrophes, quotation marks and hyphens that Unicode's lists leave out, with the accents and
// primes that are typed for them.
fn is_lookalike(c: Char) -> Bool {
  c is '`' | '\u{b4}' | '\u{2b9}'..='\u{2bf}' | '\u{2ca}' | '\u{2cb}' | '\u{2ee}' | '\u{55a}'
    | '\u{7f4}' | '\u{7f5}' | '\u{2027}' | '\u{2032}' | '\u{2033}' | '\u{2035}' | '\u{2036}'
    | '\u{2043}' | '\u{275b}'..='\u{2760}' | '\u{276e}' | '\u{276f}' | '\u{a78c}' | '\u{ff40}'
    | '\u{1f676}'..='\u{1f678}'
}

const latin_letters = CharClass("Latin")
const quotation_marks = CharClass("Quotation_Mark")
const dashes = CharClass("Dash")
