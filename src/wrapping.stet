// Fills lines with words.

// A word is never split. Some need more escaping when nothing comes before them, so each has a
// second spelling for that.
pub data Word { text: Text, leading: Text }

pub fn Word.add(edit self, text: Str) {
  @text.add(text)
  @leading.add(text)
}

// The first line starts with `open`, and the others with `indent`. The last ends with `close`.
pub data Paragraph { open: Text = "", words: List<Word>, close: Text = "", indent: Text = "" }

// Puts as many words on each line as fit in the width. A word that fits nowhere overflows.
pub fn Paragraph.wrap(self, width: Int, measure: fn(Str) -> Int) -> List<Text> {
  if @words.is_empty() { return [@open.trim_end() + @close] }

  // The first word may leave the opening only at a space, and only to get more room.
  can_break_first =
    @open.ends_with(" ") and not @open.is_blank() and measure(@open) > measure(@indent)
  var lines = List<Text>(), line = @open, used = measure(@open)
  for index, word in @words {
    addition = if index == 0 { word.leading } else { " {word.text}" }
    used += measure(addition)
    if index == @words.size - 1 { used += measure(@close) }
    if used <= width or (index == 0 and not can_break_first) {
      line.add(addition)
    } else {
      lines.push(line.trim_end())
      line = @indent + word.leading
      used = measure(line)
    }
  }

  lines.push(line + @close)
  lines
}
