expect paragraphs("\n one\r\n  two \n \t\n\nthree") == ["one two", "three"]
expect paragraphs(" \n").is_empty()

expect spans("a `b`, ``c`d``") == [:plain("a "), :code("`", "b"), :plain(", "), :code("``", "c`d")]
expect spans("a `` b `c`") == [:plain("a `` b "), :code("`", "c")]

test "the spans add up to the paragraph" (pieces: List<Text>) {
  paragraph = pieces.join("`")
  written = spans(paragraph).map(span => match span {
    :plain(text) => "{text}"
    :code(fence, source) => "{fence}{source}{fence}"
  })

  expect written.join("") == paragraph
}
