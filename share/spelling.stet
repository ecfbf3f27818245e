// Which spellings of a destination count as one.
import unicode

// Two names have the same key if they differ only in capitals, spacing, marks that nobody can see,
// the punctuation in `is_gap`, or the accents on Latin letters.
pub fn key(name: Str) -> Text {
  visible = unicode.split_where(name, unicode.is_default_ignorable).join("")
  var found = ""
  var base = ' '  // What an accent would sit on.
  for c in unicode.fold_full(unicode.nfd(visible)).chars {
    if is_accent(c) and unicode.script(base) is :latin { continue }
    is_lone_accent = base == ' ' and c is '\u{300}' | '\u{301}'
    if is_gap(c) or is_lone_accent {
      base = ' '
      continue
    }

    if base == ' ' and not found.is_empty() { found.push(' ') }
    base = without_stroke(c)
    found.push_char(base)
  }

  found
}

// Unicode's blocks of combining diacritical marks.
fn is_accent(c: Char) -> Bool {
  c is '\u{300}'..='\u{36f}' | '\u{1ab0}'..='\u{1aff}' | '\u{1dc0}'..='\u{1dff}'
    | '\u{fe20}'..='\u{fe2f}'
}

// Unicode doesn't split these into a letter and an accent, but "Łódź" is written "Lodz".
table without_stroke(c: Char) -> Char {
  'đ'  => 'd'
  'ħ'  => 'h'
  'ı'  => 'i'
  'ł'  => 'l'
  'ø'  => 'o'
  'ŧ'  => 't'
  else => c
}

fn is_gap(c: Char) -> Bool {
  if c is 'a'..='z' { return false }  // This is only for speed.
  c.is_space()
    or c is '.' | ',' | ':' | ';' | '/' | '_' | '(' | ')' | '[' | ']'
    or is_apostrophe(c)
    or is_quotation_mark(c)
    or is_dash(c)
}

// These include the accents, primes and letters that are typed for one.
fn is_apostrophe(c: Char) -> Bool {
  c is '\'' | '`' | '\u{b4}' | '\u{2b9}'..='\u{2bf}' | '\u{2ca}' | '\u{2cb}' | '\u{2ee}' | '\u{55a}'
    | '\u{7f4}' | '\u{7f5}' | '\u{2032}' | '\u{2033}' | '\u{2035}' | '\u{2036}' | '\u{a78c}'
    | '\u{ff07}' | '\u{ff40}'
}

fn is_quotation_mark(c: Char) -> Bool {
  c is '"' | '«' | '»' | '\u{2018}'..='\u{201f}' | '\u{2039}' | '\u{203a}' | '\u{275b}'..='\u{2760}'
    | '\u{276e}' | '\u{276f}' | '\u{2e42}' | '\u{300c}'..='\u{300f}' | '\u{301d}'..='\u{301f}'
    | '\u{fe41}'..='\u{fe44}' | '\u{ff02}' | '\u{ff62}' | '\u{ff63}' | '\u{1f676}'..='\u{1f678}'
}

fn is_dash(c: Char) -> Bool {
  unicode.category(c) is :dash_punctuation
    or c is '\u{2027}' | '\u{2043}' | '\u{2053}' | '\u{207b}' | '\u{208b}' | '\u{2212}'
}
