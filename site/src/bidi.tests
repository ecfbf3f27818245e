import ../../share/terms { chars_with }

test "a name keeps its letters, and one that runs from left to right is left alone" {
  expect isolate("Côte d’Ivoire 中国") == "Côte d’Ivoire 中国"
  expect isolate("اتصالات (UAE)") == "\u{2068}اتصالات (UAE)\u{2069}"
  expect isolate("בזק\u{2069}\u{2029}2") == "\u{2068}בזק 2\u{2069}"
}

test "every control of direction, and every letter of these scripts, is isolated" {
  kind =
    each("Bidi_Control", "Arabic", "Hebrew", "Syriac", "Thaana", "Nko", "Adlam", "Hanifi_Rohingya")
  for c in chars_with(kind) { expect isolate("a{c}").starts_with("\u{2068}") }
}
