// Cuts code in any language into quoted strings, words and single characters.

import ./word_edges

// Returns the quoted string, the word or else the one character that the code starts with. A
// character may be escaped, and then a quote opens no string.
pub fn first_token(code: Str) -> Str {
  if code[0] == '\\' and code.get(1) is some('\\' | '"' | '\'') { return code[..2] }
  if string_size(code) is some(size) { code[..size] } else { word_edges.first_word(code) }
}

// Returns the size of the string that the code starts with, or none if there's no closed one.
pub fn string_size(code: Str) -> Int? {
  if code.get(0) is not some('"' | '\'') { return none }
  var is_escaped = false
  for at in 1..code.size {
    if code[at] == code[0] and not is_escaped { return at + 1 }
    is_escaped = code[at] == '\\' and not is_escaped
  }

  none
}
