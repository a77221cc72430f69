import ../conventions { refusing, replacing }

test "a replacement isn't escaped again" {
  escapes = replacing([("<", "&lt;"), ("&", "&amp;")])
  expect escape("é<&lt;", escapes, starts_line: false) == "é&lt;&amp;lt;"
}

test "the first escape that applies wins" {
  escapes = replacing([("*/", "1"), ("*", "2")])
  expect escape("**/*", escapes, starts_line: false) == "212"
}

test "text with no replacement is refused" {
  expect escape("a */", refusing(["*/"]), starts_line: false) is none
  expect escape("a * /", refusing(["*/"]), starts_line: false) == "a * /"
}

test "a line starts after its indent, whatever spaces that's made of" {
  escapes = replacing([("@", "!")], at: :line_start)
  expect escape(" \t\u{a0}@@ @", escapes, starts_line: true) == " \t\u{a0}!@ @"
  expect escape("@a", escapes, starts_line: false) == "@a"
}

test "an escape can be limited to either end of a word" {
  escapes = replacing([("@", "!")], at: :word_start) + replacing([("_", "?")], at: :word_end)
  expect escape("@a b@c @d_e_, f_", escapes, starts_line: false) == "!a b@c !d_e?, f?"
}

test "a list's number is told from other numbers" {
  escapes = replacing([(".", "!")], at: :number_end)
  expect escape(" 12. 3.", escapes, starts_line: true) == " 12! 3."
  text = each("1.5", "a1.", ".")
  expect escape(text, escapes, starts_line: true) == text
}

test "a list's letter or Roman numeral is told from other words" {
  escapes = replacing([(".", "!")], at: :letter_end)
  label = each("a", "J", "i", "xiv", "MCM")
  expect escape("{label}. {label}.", escapes, starts_line: true) == "{label}! {label}."
  text = each("e.g.", "ai.", "is.", "a1.", ".")
  expect escape(text, escapes, starts_line: true) == text
}
