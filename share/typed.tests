test "text that's written from the left is shown as it was typed" {
  typed = each("Ann", "Zoë O’Neil (2)", "李明", "Two\nlines")
  expect "{Typed(typed)}" == typed
}

test "text that's written from the right keeps its letters and marks, a line at a time" {
  expect "{Typed("שרה כהן")} is owed" == "\u{2068}שרה כהן\u{2069} is owed"
  expect "{Typed("می\u{200c}روم\n5\u{200f}")}"
    == "\u{2068}می\u{200c}روم\u{2069}\n\u{2068}5\u{200f}\u{2069}"
}

test "a tab or another separator in it becomes a space" {
  separator = each("\t", "\r", "\u{1c}", "\u{85}", "\u{2028}", "\u{2029}")
  expect "{Typed("שרה{separator}כהן")}" == "\u{2068}שרה כהן\u{2069}"
}
