// Deals with the characters that are unsafe in a comment in any language.

// Unicode's mandatory line breaks. JavaScript and C# end a line comment at more than CR and LF.
pub fn is_line_break(char: Char) -> Bool {
  char is '\n' | '\r' | '\u{b}' | '\u{c}' | '\u{85}' | '\u{2028}' | '\u{2029}'
}

// Splits text at every kind of line break. A break at the very end doesn't begin another line.
pub fn split_lines(text: Str) -> List<Text> {
  var lines = List<Text>(), line = "", follows_return = false
  for char in text.chars {
    if not is_line_break(char) {
      line.push_char(char)
    } else if not (follows_return and char == '\n') {
      lines.push(replace(edit line, ""))
    }

    follows_return = char == '\r'
  }

  if not line.is_empty() { lines.push(line) }
  lines
}

// Compilers reject these even in a comment, or take them for the end of the file: the control
// characters, the byte order mark, the two that XML forbids, and those that reorder the text around
// them.
fn is_unwritable(char: Char) -> Bool {
  if char == '\t' or is_line_break(char) { return false }
  char is '\u{0}'..='\u{1f}' | '\u{7f}'..='\u{9f}' | '\u{feff}' | '\u{fffe}' | '\u{ffff}'
    or char is '\u{202a}'..='\u{202e}' | '\u{2066}'..='\u{2069}'
}

// Writes each character that source code can't hold as its number, such as U+001B.
pub fn spell_out_controls(text: Str) -> Text {
  var spelled = ""
  for char in text.chars {
    if is_unwritable(char) {
      spelled.add("U+{Int(char).hex(4).upper_ascii()}")
    } else {
      spelled.push_char(char)
    }
  }

  spelled
}
