// Deals with the characters that are unsafe in a comment in any language.

// Unicode's mandatory line breaks. JavaScript and C# end a line comment at more than CR and LF.
pub fn is_line_break(char: Char) -> Bool {
  char is '\n' | '\r' | '\u{b}' | '\u{c}' | '\u{85}' | '\u{2028}' | '\u{2029}'
}

// The same characters with one LF for each line break, of whatever kind.
spec fn with_line_feeds(chars: [Char]) -> [u8] {
  last = chars.last() else return []
  before = chars[..chars.size - 1]
  with_line_feeds(before) + match Int(last) {
    0xa if before.last() == '\r' => []
    0xa..=0xd | 0x85 | 0x2028 | 0x2029 => "\n".bytes
    else => "{last}".bytes
  }
}

spec fn ended(text: [u8]) -> [u8] {
  if text.size == 0 or text[text.size - 1] == '\n' { text } else { text + "\n" }
}

// Splits text at every kind of line break. A break at the very end doesn't begin another line.
pub fn split_lines(text: Str) -> List<Text> {
  claim result.flat_map(each => each.bytes + "\n") == ended(with_line_feeds(text.chars.remaining()))
  claim every each in result { not each.bytes.has('\n') }

  var lines = List<Text>(), line = "", follows_return = false
  spec var done = List<Char>()
  for char in text.chars {
    invariant done + _rest.chars.remaining() == text.chars.remaining()
    invariant lines.flat_map(each => each.bytes + "\n") + line.bytes == with_line_feeds(done)
    invariant follows_return == (done.last() == '\r')
    invariant not line.bytes.has('\n') and every each in lines { not each.bytes.has('\n') }

    spec done += [char]
    if not is_line_break(char) {
      line.push_char(char)
    } else if not (follows_return and char == '\n') {
      lines.push(replace(edit line, ""))
    }

    follows_return = char == '\r'
  }

  if not line.is_empty() { lines.push(line) }
  lines
}

// Compilers reject these even in a comment, or take them for the end of the file: the control
// characters, the byte order mark, the two that XML forbids, and those that reorder the text around
// them.
fn is_unwritable(char: Char) -> Bool {
  if char == '\t' or is_line_break(char) { return false }
  char is '\u{0}'..='\u{1f}' | '\u{7f}'..='\u{9f}' | '\u{feff}' | '\u{fffe}' | '\u{ffff}'
    or char is '\u{202a}'..='\u{202e}' | '\u{2066}'..='\u{2069}'
}

// Writes each character that source code can't hold as its number, such as U+001B.
pub fn controls_as_numbers(text: Str) -> Text {
  claim if every char in text.chars { not is_unwritable(char) } { result == text }

  var written = ""
  for char in text.chars {
    invariant if every each in text.chars { not is_unwritable(each) } {
      written.bytes + _rest.bytes == text.bytes
    }

    if is_unwritable(char) {
      written.add("U+{Int(char).hex(4).upper_ascii()}")
    } else {
      written.push_char(char)
    }
  }

  written
}
