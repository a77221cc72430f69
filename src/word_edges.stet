// Says where a word starts and ends, even in the scripts that put no spaces between words.

import unicode

pub fn is_name_char(char: Char) -> Bool {
  char is '_' | '$'
    or unicode.is_letter(char)
    or unicode.is_digit(char)
    or unicode.category(char) is :nonspacing_mark | :spacing_mark
}

// How a run of letters is cut into words.
pub type Words =
  | wide    // It's one word, which is all that's safe to rename.
  | narrow  // A word may also start or end at any Han, kana or Hangul character.

fn Words.goes_on_at(self, char: Char) -> Bool {
  is_name_char(char) and (self is :wide or not is_unspaced(char))
}

// Whether the character that's outside one end of a name carries its word on.
fn Words.joins(self, outside: Char?, inside: Char?) -> Bool {
  if self is :narrow and inside is some(char) and is_unspaced(char) { return false }
  outside is some(char) and @goes_on_at(char)
}

// Unicode gives no script to the marks that these share, such as the long vowel in ユーザー, or to
// the selectors of a Han character's variants.
pub fn is_unspaced(char: Char) -> Bool {
  char > '\u{7f}'
    and (unicode.script(char) is :han | :hiragana | :katakana | :hangul
      or char is '\u{3006}' | '\u{3031}'..='\u{303c}' | '\u{3099}'..='\u{30ff}'
        | '\u{ff70}'..='\u{ff9f}'
      or char is '\u{fe00}'..='\u{fe02}' | '\u{e0100}'..='\u{e01ef}')
}

pub fn first_word(text: Str, words: Words = :wide) -> Str {
  (word, _) = unicode.split_prefix_where(text, char => words.goes_on_at(char))
  if word.is_empty() { text.first_chars(1) } else { word }
}

// Whether a name touches no other word.
pub fn is_apart(before: Str, name: Str, after: Str, words: Words) -> Bool {
  var left = before, start = name, end = name, right = after
  not words.joins(left.next_back(), start.next_char())
    and not words.joins(right.next_char(), end.next_back())
}

pub fn ends_in_word(text: Str) -> Bool {
  var left = text
  left.next_back() is some(char) and is_name_char(char)
}

pub fn starts_with_letter(text: Str) -> Bool {
  var rest = text
  rest.next_char() is some(char) and unicode.is_letter(char)
}
