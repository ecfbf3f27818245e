// The characters that have one of Unicode's properties, such as "Dash". Keep one in a constant,
// which is worked out as the app is built, so that the page needn't download Unicode's tables.
import unicode

// `bounds` has the first and the last code point of each range, in order.
pub type CharClass { bounds: List<Int> }

pub fn CharClass.new(property: Str) -> CharClass {
  CharClass { bounds: unicode.property_ranges(property) else panic("Unicode has it") }
}

pub fn CharClass.has(self, c: Char) -> Bool {
  at = @bounds.partition_point(bound => bound < Int(c))
  at % 2 == 1 or @bounds.get(at) == Int(c)
}
