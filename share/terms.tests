import sim

pub fn they_send(destination: Str, minutes: Minutes, rate: Rate) -> Line {
  Line { id: 0, destination, direction: :inbound, minutes, rate }
}

pub fn we_send(destination: Str, minutes: Minutes, rate: Rate) -> Line {
  Line { id: 0, destination, direction: :outbound, minutes, rate }
}

test "the net value is what they pay, less what we pay" {
  lines = [
    they_send("Poland Mobile", 2_000_000, 0.021),
    we_send("Kenya Mobile", 500_000, 0.11),
    they_send("Kenya Mobile", 1_000, 0.125),
  ]
  expect total(lines, :inbound) == 42_125 and total(lines, :outbound) == 55_000
  expect net_value(lines) == -12_875
  expect net_value([]) == 0
}

test "a line is rounded to the nearest cent, alike in both directions" {
  expect charge(1, 0.004999) == 0 and charge(1, 0.005) == 0.01
  expect net_value([they_send("Peru", 3, 0.005), we_send("Peru", 3, 0.005)]) == 0
}

test "the largest round is valued exactly" {
  lines = List.filled(max_lines, we_send("Inmarsat", 10_000_000_000, 99.999999))
  expect net_value(lines) == -499_999_995_000_000
}

test "a destination is the same whatever its capitals and spaces" {
  spelling =
    each("CÔTE D'IVOIRE", " côte   d'ivoire ", "Côte\u{a0}d'Ivoire", "Co\u{302}te d'Ivoire")
  expect route(spelling, :inbound) == route("Côte d'Ivoire", :inbound)
  expect route(spelling, :outbound) != route("Côte d'Ivoire", :inbound)
}

pub fn chars_with(property: Str) -> List<Char> {
  bounds = unicode.property_ranges(property) else panic("Unicode has it")
  var found = List<Char>()
  for i in 0..bounds.size by 2 {
    for code in bounds[i]..=bounds[i + 1] { found.push(Char.of(code) else panic("it's one")) }
  }

  found
}

test "no space that Unicode has, and no mark that it leaves unseen, makes another destination" {
  plain = route("Kenya Mobile", :inbound)
  for space in chars_with("White_Space") {
    expect route("{space}Kenya{space}{space}Mobile{space}", :inbound) == plain
    expect route("Kenya{space}Mobile", :inbound) == plain
  }

  for mark in chars_with("Default_Ignorable_Code_Point") {
    expect route("{mark} Ken{mark}ya {mark} Mobile{mark}", :inbound) == plain
  }
}

fn are_one(a: Str, b: Str) -> Bool { route(a, :inbound) == route(b, :inbound) }

test "punctuation and accents don't make another destination, but they do keep words apart" {
  expect are_one("Guinea-Bissau", "Guinea–Bissau") and are_one("Guinea-Bissau", "Guinea Bissau")
  expect are_one("Türkiye", "TÜRKİYE") and are_one("Kenya (Mobile)", "Kenya Mobile")
  expect are_one("Łódź", "LODZ") and are_one("Tromsø", "Tromso") and are_one("Kıbrıs", "KIBRIS")
  expect are_one("Côte d \u{301}Ivoire", "Cote d'Ivoire")
  expect not are_one("Zone 1-2", "Zone 12") and not are_one("Kenya Mobile+", "Kenya Mobile")
  expect not are_one("バリ", "パリ")
}

// Unicode doesn't list these as quotation marks or dashes.
const other_breaks: List<Text> = [
  ".,:;/_()[]\u{37e}",  // The last is Greek, and Unicode takes it for a semicolon.
  "`´\u{2ca}\u{2cb}\u{ff40}\u{1fef}\u{1ffd}",  // graves and acutes
  "\u{2bb}\u{2bc}\u{2bd}\u{2be}\u{2bf}\u{2ee}\u{55a}\u{7f4}\u{7f5}\u{a78b}\u{a78c}",  // apostrophes
  "\u{2b9}\u{2ba}\u{374}\u{2032}\u{2033}\u{2035}\u{2036}",  // primes
  "\u{275b}\u{275c}\u{275d}\u{275e}\u{275f}\u{2760}\u{276e}\u{276f}\u{1f676}\u{1f677}\u{1f678}",
  "\u{2027}\u{2043}",  // hyphens
]

test "just the apostrophes, quotation marks, dashes and ten other signs count as a space" {
  breaks = chars_with("Quotation_Mark") + chars_with("Dash") + other_breaks.join("").chars.list()
  for sign in breaks {
    expect are_one("{sign}Kenya{sign}Mobile {sign}{sign}", "Kenya Mobile")
  }

  for sign in ["P", "S", "N", "Lm", "Latin"].flat_map(chars_with) {
    if breaks.has(sign) { continue }
    expect not are_one("Kenya{sign}Mobile", "Kenya Mobile")
    expect not are_one("Kenya{sign}Mobile", "KenyaMobile")
  }
}

test "every accented Latin letter is its plain one, and no other script's is" {
  for letter in chars_with("L") {
    parts = unicode.nfd("{letter}").chars.list()
    if parts.size == 1 { continue }
    expect are_one("{letter}", "{parts[0]}") == (unicode.script(letter) is :latin)
  }
}

test "capitals never matter, and nor does whether an accent is typed apart from its letter" {
  for letter in chars_with("Cased") + chars_with("M") {
    name = "a{letter}\u{323}"
    expect are_one(name, unicode.name_key(name)) and are_one(name, unicode.nfc(name))
  }
}

// A row's spellings are all one, and no two rows have the same.
table Letter | spellings: Str {
  e          | "e E é É e\u{301} ệ e\u{200b}\u{300}"
  i          | "i I İ ı î Ï"
  o          | "o O ô Ø ǿ o\u{ad}"
  one        | "1"
  two        | "2"
  plus       | "+"
  ampersand  | "&"
  ha         | "ハ"
  ba         | "バ ハ\u{3099}"
  pa         | "パ ハ\u{309a}"
  cyrillic_i | "и И"
  short_i    | "й Й и\u{306}"
}

type Piece = letter(Letter) | gap

const gaps = " |\u{a0}|'|’|`|´|\"|-| – |. |_| (|]/"

fn spelled_somehow(pieces: [Piece]) -> Text {
  var name = ""
  for piece in pieces {
    choices = if piece is :letter(it) {
      it.spellings.words().list()
    } else {
      gaps.split('|').list()
    }

    name.add(choices[Sim.below(choices.size)])
  }

  name
}

fn words_of(pieces: [Piece]) -> Text {
  plain = pieces.map(piece => if piece is :letter(it) { "<{it.name}>" } else { " " })
  tidy(plain.join(""))
}

test "two names are one destination just if they have the same words" (
  start: List<Piece>,
  a: Piece?,
  b: Piece?,
  end: List<Piece>,
) {
  names = [a, b].map(middle => start + (middle.map(it => [it]) else []) + end)
  expect are_one(spelled_somehow(names[0]), spelled_somehow(names[0]))
  expect are_one(spelled_somehow(names[0]), spelled_somehow(names[1]))
    == (words_of(names[0]) == words_of(names[1]))
}

// `words` has no spaces of its own, and gets some of any kind between them, and maybe at its ends.
fn offer_spaced_somehow(words: [Str]) -> Offer {
  spaces: [Str] = [" ", "  ", "\u{a0}", "\u{202f}", "\u{2009} ", "\u{3000}", "\t"]
  var name = ""
  for i in 0..=words.size {
    if 0 < i < words.size or Sim.below(2) == 1 { name.add(spaces[Sim.below(spaces.size)]) }
    name.add(words.get(i) else "")
  }

  made_on = time.Date.parse("2027-02-26") else panic("it's a date")
  Offer { made_by: :us, made_on, note: "", lines: [they_send(name, 1_000, 0.1)] }
}

test "a destination's spacing makes no correction, and any other respelling does" (_run: Int) {
  names: [Str] = [
    "Kenya Mobile", "KenyaMobile", "KENYA MOBILE", "Kenya - Mobile", "Kénya Mobile",
    "Ken ya Mobile",
  ]
  (was, now) = (each(names), each(names))
  expect offer_spaced_somehow(now.words().list()).reads_as(offer_spaced_somehow(was.words().list()))
    == (was == now)
}

// The proofs about pairing go by `route`, so they'd still pass if it took two places for one.
test "any other difference makes another destination" {
  names: List<Text> = [
    "Niger",
    "Nigeria",
    "Nigeria Mobile",
    "Nigeria Fixed",
    "Mobile Nigeria",
    "Nigeria Mobile 1",
    "Nigeria Mobile 2",
    "NigeriaMobile",
    "中国",
    "日本",
    "{"x".repeat(79)}a",
    "{"x".repeat(79)}b",
  ]
  expect Set.of(names.map(name => route(name, :inbound))).size == names.size
}

test "a route that's listed twice is found, and so is an id" {
  peru = they_send("Peru", 10, 0.1)
  other_way = Line { ..we_send("Peru", 10, 0.1), id: 1 }
  again = Line { ..they_send("PERU ", 20, 0.2), id: 1 }
  expect first_repeat([peru, other_way]) is none and have_own_ids([peru, other_way])
  expect first_repeat([peru, again]) == again
  expect not have_own_ids([peru, they_send("Chile", 10, 0.1)])
}
