// Rewrites content so that a documentation tool reads it as plain text.

import unicode
import ./urls

// Where a piece of text has a special meaning.
pub type Position =
  | anywhere
  | line_start     // Only whitespace comes before it on its line.
  | word_start     // It's at the start of the text, or follows whitespace.
  | word_end       // No ASCII letter or digit follows it.
  | number_end     // It ends a number that starts its line, as the dot does in a numbered list.
  | letter_end     // The same, for a list that's labeled with single letters or Roman numerals.
  | script_colon   // It follows a scheme that runs a script, and its word goes on, as in data:x.
  | before_script  // A URL that runs a script follows it, after any spaces.

// Text that has a special meaning, and what to write in its place. If there's no replacement, then
// content that has the text can't be written where this escape applies.
pub data Escape { text: Pattern, replacement: Text? = none, at: Position = :anywhere }

pub type Pattern = Text where it.size > 0

// Where the scan of a text has got to.
type Place = line_start | first_number | first_numeral | first_letter | word_start | inside_word

fn Place.after(self, char: Char) -> Place {
  if char.is_space() {
    return if self is :line_start { :line_start } else { :word_start }
  }

  match char.lower_ascii() {
    '0'..='9' if self is :line_start | :first_number => :first_number
    'i' | 'v' | 'x' | 'l' | 'c' | 'd' | 'm' if self is :line_start | :first_numeral =>
      :first_numeral
    'a'..='z' if self is :line_start => :first_letter
    else => :inside_word
  }
}

fn Escape.applies(self, before: Str, rest: Str, place: Place) -> Bool {
  after = rest.strip_prefix(@text) else return false
  ends_word = not (after.get(0) is some(next) and (next.is_letter() or next.is_digit()))
  match @at {
    :anywhere => true
    :line_start => place is :line_start
    :word_start => place is :line_start | :word_start
    :word_end => ends_word
    :number_end => place is :first_number and ends_word
    :letter_end => place is :first_letter | :first_numeral and ends_word
    :script_colon =>
      urls.is_script_scheme(last_letters(before)) and not after.first_chars(1).is_blank()
    :before_script => starts_with_script(after.trim_start())
  }
}

// A second colon leaves no script to run, and operator[](data::Key) is a real name.
fn starts_with_script(text: Str) -> Bool {
  urls.runs_script(text) and text.get(text.find_or_end(':') + 1) != ':'
}

fn last_letters(text: Str) -> Str {
  unicode.split_suffix_where(text, char => char is 'a'..='z' | 'A'..='Z').1
}

// Escapes part of a line in one pass, so a replacement is never escaped again. At each position the
// first escape that applies wins. Returns none if that one has no replacement.
pub fn escape(text: Str, escapes: [Escape], starts_line: Bool) -> Text? {
  claim every marker: Ascii {
    if removes(escapes, marker) and result is some(escaped) { not escaped.bytes.has(marker) }
  }

  // Text that has nothing special in it is neither changed nor refused.
  claim if is_ordinary(text, escapes) { result == text }

  // Most forms have no escapes, and each word is measured through them.
  if escapes.is_empty() { return text }

  var escaped = "", rest = text
  var place: Place = if starts_line { :line_start } else { :word_start }
  while not rest.is_empty() {
    invariant if is_ordinary(text, escapes) { escaped.bytes + rest.bytes == text.bytes }

    before = text[..text.size - rest.size]
    if escapes.first_where(each => each.applies(before, rest, place)) is some(found) {
      prove if escaped.bytes + rest.bytes == text.bytes {
        appears_at(text, found.text, escaped.size)
      }

      escaped.add(try found.replacement)
      rest = rest[found.text.size..]
      for char in found.text.chars { place = place.after(char) }
    } else if rest.next_char() is some(char) {
      escaped.push_char(char)
      place = place.after(char)
    }
  }

  escaped
}

spec fn is_ordinary(text: Str, escapes: [Escape]) -> Bool {
  every each in escapes { not text.contains(each.text) }
}

// A character is escaped wherever it is, and no replacement brings it back, like @ in Javadoc.
spec fn removes(escapes: [Escape], marker: u8) -> Bool {
  (any each in escapes { each.at is :anywhere and each.text.bytes == [marker] })
    and every each in escapes {
      if each.replacement is some(text) { not text.bytes.has(marker) }
    }
}
