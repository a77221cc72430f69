// Says what counts as a URL, and makes one safe to put in markup.

const scheme_characters =
  ascii_set_where(c => c is 'a'..='z' | 'A'..='Z' | '0'..='9' | '+' | '-' | '.')

const url_characters = ascii_set_where(c => '!' <= c <= '~' and not "\"*<>\\^`\{|}".has(c))

// Markdown's angle brackets only make a link of a URL whose scheme has 2 to 32 characters. Anything
// else in them is read as an HTML tag or as more Markdown.
pub fn has_scheme(url: Str) -> Bool {
  size = url.skip(0, scheme_characters)
  size is 2..=32 and url[0].is_letter() and url.get(size) == ':'
}

const script_schemes: List<Text> = ["javascript", "vbscript", "data"]

pub fn is_script_scheme(word: Str) -> Bool {
  script_schemes.any(scheme => word.equals_no_case_ascii(scheme))
}

// Whether the text starts with a URL that a browser may run as a script.
pub fn runs_script(text: Str) -> Bool {
  size = text.skip(0, scheme_characters)
  text.get(size) == ':' and is_script_scheme(text[..size])
}

// Every link's destination comes from here. Returns none for a URL that mustn't be one.
pub fn encode(url: Str) -> Text? {
  if has_scheme(url) and not runs_script(url) { url.percent_encode(url_characters) } else { none }
}

// Whether each parenthesis is in a pair, and no pair is inside another.
pub fn has_simple_parentheses(url: Str) -> Bool {
  var is_open = false
  for byte in url.bytes {
    if byte is not '(' | ')' { continue }
    if is_open == (byte == '(') { return false }
    is_open = not is_open
  }

  not is_open
}

// Returns the bare address that the text starts with. It leaves out the punctuation of the sentence
// around it.
pub fn address_at_start(text: Str) -> Str? {
  rest = try (text.strip_prefix("http://") else text.strip_prefix("https://"))
  start = text.size - rest.size
  var end = start, size = start, depth = 0
  for char in rest.chars {
    if char.is_space() or char is '`' | '"' | '<' | '>' { break }
    size += char.utf8_size()
    if char is '.' | ',' | ';' | ':' | '!' | '?' or (char == ')' and depth == 0) { continue }
    if char == '(' { depth += 1 }
    if char == ')' { depth -= 1 }
    end = size
  }

  if end > start { text[..end] } else { none }
}
