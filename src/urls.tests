test "an address ends at whitespace, a backtick, a quote or an angle bracket" {
  after = each("", " a", "\u{a0}a", "`a`", `"a`, "<a", ">a")
  expect address_at_start("http://x/é{after}") == "http://x/é"
}

test "an address leaves out final punctuation, and any final parenthesis that it didn't open" {
  (text, address) = each(
    ("https://x.org/a.b?!,;:.", "https://x.org/a.b"),
    ("https://x.org/a.).)", "https://x.org/a"),
    ("https://x.org/f(a.)),", "https://x.org/f(a.)"),
    ("https://x.org/a)(b)", "https://x.org/a)(b)"),
    ("https://x.org/(a", "https://x.org/(a"),
  )

  expect address_at_start(text) == address
}

expect address_at_start(each("http://", "http://.)", "https:// a", "ftp://a", "http:a")) is none
