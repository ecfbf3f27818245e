pub fn they_send(destination: Str, minutes: Minutes, rate: Rate) -> Line {
  Line { id: 0, destination, direction: :inbound, minutes, rate }
}

pub fn we_send(destination: Str, minutes: Minutes, rate: Rate) -> Line {
  Line { id: 0, destination, direction: :outbound, minutes, rate }
}

test "the net value is what they pay, less what we pay" {
  lines = [
    they_send("Poland Mobile", 2_000_000, 0.021),
    we_send("Kenya Mobile", 500_000, 0.11),
    they_send("Kenya Mobile", 1_000, 0.125),
  ]
  expect total(lines, :inbound) == 42_125 and total(lines, :outbound) == 55_000
  expect net_value(lines) == -12_875
  expect net_value([]) == 0
}

test "a line is rounded to the nearest cent, alike in both directions" {
  expect charge(1, 0.004999) == 0 and charge(1, 0.005) == 0.01
  expect net_value([they_send("Peru", 3, 0.005), we_send("Peru", 3, 0.005)]) == 0
}

test "the largest round is valued exactly" {
  lines = List.filled(max_lines, we_send("Inmarsat", 10_000_000_000, 99.999999))
  expect net_value(lines) == -499_999_995_000_000
}

test "a destination is the same whatever its capitals and spaces" {
  spelling =
    each("CÔTE D'IVOIRE", " côte   d'ivoire ", "Côte\u{a0}d'Ivoire", "Co\u{302}te d'Ivoire")
  expect route(spelling, :inbound) == route("Côte d'Ivoire", :inbound)
  expect route(spelling, :outbound) != route("Côte d'Ivoire", :inbound)
}

fn chars_with(property: Str) -> List<Char> {
  bounds = unicode.property_ranges(property) else panic("Unicode has it")
  var found = List<Char>()
  for i in 0..bounds.size by 2 {
    for code in bounds[i]..=bounds[i + 1] { found.push(Char.of(code) else panic("it's one")) }
  }

  found
}

test "no space that Unicode has, and no mark that it leaves unseen, makes another destination" {
  plain = route("Kenya Mobile", :inbound)
  for space in chars_with("White_Space") {
    expect route("{space}Kenya{space}{space}Mobile{space}", :inbound) == plain
    expect route("Kenya{space}Mobile", :inbound) == plain
  }

  for mark in chars_with("Default_Ignorable_Code_Point") {
    expect route("{mark} Ken{mark}ya {mark} Mobile{mark}", :inbound) == plain
  }
}

// The proofs about pairing go by `route`, so they'd still pass if it took two places for one.
test "any other difference makes another destination" {
  names: List<Text> = [
    "Niger",
    "Nigeria",
    "Nigeria Mobile",
    "Nigeria Fixed",
    "Mobile Nigeria",
    "Nigeria Mobile 1",
    "Nigeria Mobile 2",
    "Nigeria-Mobile",
    "NigeriaMobile",
    "Nigéria",
    "中国",
    "日本",
    "{"x".repeat(79)}a",
    "{"x".repeat(79)}b",
  ]
  expect Set.of(names.map(name => route(name, :inbound))).size == names.size
}

test "a route that's listed twice is found, and so is an id" {
  peru = they_send("Peru", 10, 0.1)
  other_way = Line { ..we_send("Peru", 10, 0.1), id: 1 }
  again = Line { ..they_send("PERU ", 20, 0.2), id: 1 }
  expect first_repeat([peru, other_way]) is none and have_own_ids([peru, other_way])
  expect first_repeat([peru, again]) == again
  expect not have_own_ids([peru, they_send("Chile", 10, 0.1)])
}
