test "every kind of line break splits a line, and CR LF is one break" {
  ending = each("\n", "\r", "\r\n", "\u{b}", "\u{c}", "\u{85}", "\u{2028}", "\u{2029}")
  expect split_lines("{ending}a {ending}{ending} b{ending}") == ["", "a ", "", " b"]
}

expect split_lines("").is_empty()
expect split_lines("a\n\rb") == ["a", "", "b"]

expect controls_as_numbers("a\u{0}\u{1a}\u{202e}\u{feff}") == "aU+0000U+001AU+202EU+FEFF"

test "tabs, line breaks and the marks that right-to-left text needs are kept" {
  text = "\tש\u{200f}\r\n"
  expect controls_as_numbers(text) == text
}
