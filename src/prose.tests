expect paragraphs("\n one\r\n  two \n \t\n\nthree") == ["one two", "three"]
expect paragraphs(" \n").is_empty()

expect spans("a `b`, ``c`d``") == [:plain("a "), :code("`", "b"), :plain(", "), :code("``", "c`d")]
expect spans("a `` b `c`") == [:plain("a `` b "), :code("`", "c")]

test "a link has a label, and a URL with a scheme and paired parentheses" {
  expect spans("[a [b `]`](ab:f(`c`)))")
    == [:plain("[a "), :link("b `]`", "ab:f(`c`)"), :plain(")")]

  text = each("a[i](x)", "[a](/docs)", "[ ](ab:c)", "[a[0]](ab:c)", "[a](ab:c d)", "[a](ab:(c)")
  expect spans(text) == [:plain(text)]
}

test "nothing is a link inside code or a label, or in the simple syntax" {
  expect spans("`[a](https://x.org)`") == [:code("`", "[a](https://x.org)")]
  expect spans("[a `](ab:c)`") == [:plain("[a "), :code("`", "](ab:c)")]
  expect spans("[http://x](ab:c)") == [:link("http://x", "ab:c")]
  expect spans("[a](ab:c) http://x", :simple) == [:plain("[a](ab:c) http://x")]
}

expect spans("[a](http://x y)") == [:plain("[a]("), :address("http://x"), :plain(" y)")]

table Mark | written: Str {
  backtick | "`"
  open     | "[a"
  middle   | "](ab:"
  close    | ")"
  address  | "http://"
}

test "the spans add up to the paragraph" (pieces: List<Text>, marks: List<Mark>) {
  paragraph = marks.map(mark => mark.written).join("") + pieces.join("`")
  written = spans(paragraph).map(span => match span {
    :plain(text) => "{text}"
    :code(fence, source) => "{fence}{source}{fence}"
    :link(label, url) => "[{label}]({url})"
    :address(url) => "{url}"
  })

  expect written.join("") == paragraph
}
