// Fills lines with words.

// A word is never split. Some need more escaping when nothing comes before them, so each has a
// second spelling for that.
pub data Word { text: Text, leading: Text }

pub fn Word.add(edit self, text: Str) {
  @text.add(text)
  @leading.add(text)
}

// The first line starts with `open`, and the others with `indent`. The last ends with `close`.
pub data Paragraph { open: Text = "", words: List<Word>, close: Text = "", indent: Text = "" }

// Puts as many words on each line as fit in the width, and at least one.
pub fn Paragraph.wrap(self, width: Int, measure: fn(Str) -> Int) -> List<Text> {
  if @words.is_empty() { return [@open.trim_end() + @close] }

  var lines = List<Text>(), line = @open + @words[0].leading
  var used = measure(line)
  for index in 1..@words.size {
    word = @words[index]
    used += 1 + measure(word.text)
    if index == @words.size - 1 { used += measure(@close) }
    if used <= width {
      line.add(" {word.text}")
    } else {
      lines.push(replace(edit line, @indent + word.leading))
      used = measure(line)
    }
  }

  lines.push(line + @close)
  lines
}
