// Rewrites content so that a documentation tool reads it as plain text.

// Where a piece of text has a special meaning.
pub type Position =
  | anywhere
  | line_start  // Only whitespace comes before it on its line.
  | word_start  // It's at the start of the text, or follows whitespace.
  | word_end    // No ASCII letter or digit follows it.

// Text that has a special meaning, and what to write in its place. If there's no replacement, then
// content that has the text can't be written where this escape applies.
pub data Escape { text: Pattern, replacement: Text? = none, at: Position = :anywhere }

pub type Pattern = Text where it.size > 0

// Where the scan of a text has got to.
type Place = line_start | word_start | inside_word

fn Place.after(self, char: Char) -> Place {
  if not char.is_space() { :inside_word } else if self is :line_start { self } else { :word_start }
}

fn Escape.applies(self, rest: Str, place: Place) -> Bool {
  if not rest.starts_with(@text) { return false }
  match @at {
    :anywhere => true
    :line_start => place is :line_start
    :word_start => place is not :inside_word
    :word_end => not (rest.get(@text.size) is some(next) and (next.is_letter() or next.is_digit()))
  }
}

// Escapes part of a line in one pass, so a replacement is never escaped again. At each position the
// first escape that applies wins. Returns none if that one has no replacement.
pub fn escape(text: Str, escapes: [Escape], starts_line: Bool) -> Text? {
  var escaped = "", rest = text
  var place: Place = if starts_line { :line_start } else { :word_start }
  while not rest.is_empty() {
    if escapes.first_where(each => each.applies(rest, place)) is some(found) {
      escaped.add(try found.replacement)
      rest = rest[found.text.size..]
      for char in found.text.chars { place = place.after(char) }
    } else if rest.next_char() is some(char) {
      escaped.push_char(char)
      place = place.after(char)
    }
  }

  escaped
}
