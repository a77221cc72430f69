// Fills lines with words.

// A word is never split. Some need more escaping when nothing comes before them, so each has a
// second form for that.
pub data Word { text: Text, leading: Text }

pub fn Word.add(edit self, text: Str) {
  @text.add(text)
  @leading.add(text)
}

// The first line starts with `open`, and the others with `indent`. The last ends with `close`.
pub data Paragraph { open: Text = "", words: List<Word>, close: Text = "", indent: Text = "" }

// What's left of a text without its whitespace, which is all that wrapping may change.
spec fn ink(text: [u8]) -> [u8] { text.filter(byte => not byte.is_space()) }

// The ink is that of the opening and then of each word in turn. A word has its leading form if
// it's the first, or comes after an indent.
spec fn Paragraph.has_ink(self, written: [u8], count: Int) -> Bool {
  decreases max(count, 0)

  if count <= 0 or count > @words.size { return written == ink(@open) }
  word = @words[count - 1]
  same_line = ink(if count == 1 { word.leading } else { word.text })
  new_line = ink(@indent) + ink(word.leading)
  (written.ends_with(same_line) and @has_ink(written[..written.size - same_line.size], count - 1))
    or (written.ends_with(new_line)
      and @has_ink(written[..written.size - new_line.size], count - 1))
}

// No word is lost, repeated or moved.
pub spec fn Paragraph.is_written_in(self, lines: [Text]) -> Bool {
  opaque

  written = lines.flat_map(each => ink(each))
  written.ends_with(ink(@close))
    and @has_ink(written[..written.size - ink(@close).size], @words.size)
}

// Puts as many words on each line as fit in the width. A word that fits nowhere overflows.
pub fn Paragraph.wrap(self, width: Int, measure: fn(Str) -> Int) -> List<Text> {
  claim @is_written_in(result)

  proof trimming_keeps_ink(@open)
  if @words.is_empty() { return [@open.trim_end() + @close] }

  // The first word may leave the opening only at a space, and only to get more room.
  can_break_first =
    @open.ends_with(" ") and not @open.is_blank() and measure(@open) > measure(@indent)
  var lines = List<Text>(), line = @open, used = measure(@open)
  for index, word in @words {
    invariant @has_ink(lines.flat_map(each => ink(each)) + ink(line), index)

    spec before = lines.flat_map(each => ink(each)) + ink(line)
    addition = if index == 0 { word.leading } else { " {word.text}" }
    used += measure(addition)
    if index == @words.size - 1 { used += measure(@close) }
    if used <= width or (index == 0 and not can_break_first) {
      line.add(addition)
      prove lines.flat_map(each => ink(each)) + ink(line)
        == before + ink(if index == 0 { word.leading } else { word.text })
    } else {
      proof trimming_keeps_ink(line)
      lines.push(line.trim_end())
      line = @indent + word.leading
      used = measure(line)
      prove lines.flat_map(each => ink(each)) + ink(line)
        == before + (ink(@indent) + ink(word.leading))
    }
  }

  lines.push(line + @close)
  lines
}

proof fn trimming_keeps_ink(text: [u8]) {
  claim ink(text.trim_end()) == ink(text)

  prove text == text.trim_end() + text[text.trim_end().size..]
}
