// Hides the addresses in a text from the search for names.

import unicode
import ./characters
import ./tokens { first_token, string_size }
import ./urls

// A line of code, with a copy of the same size in which its addresses are masked.
pub type MaskedCode { pub readonly source: Str, pub readonly masked: Text }

pub fn MaskedCode.new(source: Str) -> MaskedCode {
  MaskedCode { source, masked: mask_addresses(source, is_code: true) }
}

pub fn mask_lines(code: Str) -> Text {
  characters.split_lines(code).map(line => mask_addresses(line, is_code: true)).join("\n")
}

// In words, unlike code, a quote opens no string that could end an address.
pub fn mask_words(words: Str) -> Text { mask_addresses(words, is_code: false) }

// Puts a digit in place of each byte of each address, which makes it one word with no names in it.
// allow(may-not-terminate): It only recurses for what's inside a string, which isn't code.
fn mask_addresses(line: Str, is_code: Bool) -> Text {
  if not line.contains("://") { return line }

  var masked = ""
  while masked.size < line.size {
    rest = line[masked.size..]
    if urls.address_at_start(rest) is some(address) {
      // A final backslash may escape the quote after it.
      masked.add("0".repeat(unicode.split_suffix_where(address, char => char == '\\').0.size))
    } else if is_code and string_size(rest) is some(size) and not opens_address(rest[size - 1..]) {
      masked.add(mask_addresses(rest[..size - 1], is_code: false) + rest[size - 1..size])
    } else {
      masked.add(if rest[0] == '\\' { first_token(rest) } else { rest.first_chars(1) })
    }
  }

  masked
}

// Such a quote opens a string, even if an apostrophe or a lifetime comes earlier on its line.
fn opens_address(code: Str) -> Bool {
  code.starts_with("'http://") or code.starts_with("'https://")
}
