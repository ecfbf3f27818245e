test "a heading, a blank row and a further column are left out" {
  text = "Destination\tDirection\tMinutes\tRate\r\nKenya  Mobile\tOUT\t1,200,000\t0.108\t129600\r\n\r\nPeru\tThey send\t40\t0,5\r\n"
  expect read(text, 10) == [
    Line {
      id: 11,
      destination: "Kenya Mobile",
      direction: :outbound,
      minutes: 1_200_000,
      rate: 0.108,
    },
    Line { id: 13, destination: "Peru", direction: :inbound, minutes: 40, rate: 0.5 },
  ]
}

test "minutes are read in any country's groups, but a fraction is never taken for one" {
  expect read_minutes(each("1200000", "1,200,000", "1.200.000", "1 200 000")) == 1_200_000
  expect read_minutes(each("", "0", "-5", "1.5", "0.500", "1200.500", "1,200.500", "12,00")) is none
}

test "a row that can't be read is named, and so is what's wrong with it" {
  (row, start) = each(
    ("Chad\tIn\t5", "Row 2: it needs a destination, a direction"),
    ("\tIn\t5\t1", "Row 2: it needs a destination of"),
    ("Chad\tBoth\t5\t1", "Row 2: “Both” isn't a direction"),
    ("Chad\tIn\tmany\t1", "Row 2: “many” isn't"),
    ("Chad\tIn\t5\t0.0000001", "Row 2: “0.0000001” isn't a rate"),
    ("Chad\tIn\t5\t-0.1", "Row 2: “-0.1” isn't a rate"),
  )
  expect read("Peru\tIn\t1\t1\n{row}", 0) fails e and e.message.starts_with(start)
}

test "too few rows or too many are refused" {
  expect read("Peru\tIn\t1\t1\n".repeat(each(0, 501)), 0) fails e
    and e.message == "Paste from 1 to 500 rows."
}

test "no text makes it panic" (text: Text, minutes: Text) {
  _ = read(text, 0) catch _ { [] }
  _ = read_minutes(minutes)
}

test "a sheet's narrow or wide spaces become plain ones, so its lines match ours" {
  space = each("\u{a0}", "\u{202f}", "\u{2009}", "\u{3000}")
  lines = read("Kenya{space}Mobile\tWe{space}send\t1{space}200{space}000\t0,1", 0)
  expect lines == [
    Line {
      id: 0,
      destination: "Kenya Mobile",
      direction: :outbound,
      minutes: 1_200_000,
      rate: 0.1,
    },
  ]
}

test "minutes with three decimals aren't read as a thousand times as many" {
  row = each("Peru\tIn\t125.500\t0.108", "Peru\tIn\t125,500\t0,108")
  expect read(row, 0) fails e and e.message.starts_with("Row 1: “125")
}
