// Makes, reads and removes the hidden marks in inherited text. No other module knows what they are.
//
// Once it's renamed, inherited text is kept as plain prose, so that the writer and the claims on
// `render` treat it just like the heir's own. The writer then reads it again, and in two places it
// could read it differently from how it was written. A mark there keeps the first reading. Marks
// are made of rare spaces, which can't start any markup or be part of a name.

import unicode
import ./mentions
import ./structure

// Once its lines are joined, a paragraph may look like an item or a fence, as "-" and "a" do. A
// line that starts with this is neither, since only a plain space or a tab makes an indent.
const paragraph_mark = "\u{a0} "

// Returns what has to start a paragraph's one line, which is usually nothing.
pub fn for_paragraph(words: Str) -> Str {
  if structure.may_open_block(words) { paragraph_mark } else { "" }
}

pub fn unmarked_paragraph(words: Str) -> Str { words.trim_prefix(paragraph_mark) }

// It's the parameters where it was written that decide whether `date-time` is one name or a
// subtraction, but the writer only knows the heir's. This tells it that they decide wrongly.
const code_mark = "\u{1680}\u{205f}"

// Returns what has to start this renamed inline code, which is usually nothing.
pub fn for_code(renamed: Str, was_one_name: Bool, is_heirs: fn(Str) -> Bool) -> Str {
  if mentions.is_one_name(renamed, is_heirs) == was_one_name { "" } else { code_mark }
}

// What's between a pair of backticks. Its text has no mark, and no other whitespace at its ends.
pub type InlineCode { pub readonly text: Str, is_marked: Bool }

pub fn InlineCode.new(source: Str) -> InlineCode {
  InlineCode { text: unicode.trim(source), is_marked: source.starts_with(code_mark) }
}

// Whether the code was one hyphenated name where it was written.
pub fn InlineCode.was_one_name(self, is_heirs: fn(Str) -> Bool) -> Bool {
  is_one_name_here = mentions.is_one_name(@text, is_heirs)
  if @is_marked { not is_one_name_here } else { is_one_name_here }
}
