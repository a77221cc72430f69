fn plain(text: Str) -> List<Word> { text.words().map(word => Word { text: word, leading: word }) }

fn Paragraph.wrap_bytes(self, width: Int) -> List<Text> { @wrap(width, text => text.size) }

test "the opening, the closing and the indent all count toward the width" {
  paragraph = Paragraph { open: "<p>", words: plain("aa bb cc dd"), close: "</p>", indent: "  " }
  expect paragraph.wrap_bytes(18) == ["<p>aa bb cc dd</p>"]
  expect paragraph.wrap_bytes(17) == ["<p>aa bb cc", "  dd</p>"]
  expect paragraph.wrap_bytes(7) == ["<p>aa", "  bb cc", "  dd</p>"]
}

test "a word has its leading form wherever it comes first" {
  word = Word { text: "#", leading: `\#` }
  expect Paragraph { words: [word, word, word] }.wrap_bytes(4) == [`\# #`, `\#`]
}

test "the first word moves down if that gives it more room" {
  expect Paragraph { open: "@param a ", words: plain("word"), indent: "  " }.wrap_bytes(10)
    == ["@param a", "  word"]
  expect Paragraph { open: "* ", words: plain("word"), indent: "  " }.wrap_bytes(3) == ["* word"]
}

expect Paragraph { open: "@see X ", words: [] }.wrap_bytes(80) == ["@see X"]

type Length = Int where 1 <= it <= 12
type Width = Int where -2 <= it <= 30

test "no word is lost, and each line is full but not too long" (
  lengths: List<Length>,
  width: Width,
) {
  text = lengths.map(length => "x".repeat(length)).join(" ")
  lines = Paragraph { words: plain(text) }.wrap_bytes(width)
  expect lines.join(" ") == text
  for index, line in lines {
    expect line.size <= width or not line.has(' ')
    if lines.get(index + 1) is some(next) { expect line.size + 1 + next.cut(' ').0.size > width }
  }
}
