// Writes prose and code in a documentation tool's markup.

import unicode
import ./characters
import ./declarations { Signature }
import ./escaping { Escape }
import ./prose { Syntax }
import ./wrapping { Word }

// The markup on each side of some content. It's written as it is, apart from its $placeholders.
pub data Wrapper { open: Text = "", close: Text = "" }

internal fn Wrapper.around(self, inner: Wrapper) -> Wrapper {
  Wrapper { open: @open + inner.open, close: inner.close + @close }
}

// Fills in the placeholders, in one pass so that a value is never taken for another.
internal fn Wrapper.fill(self, values: [(Text, Text)]) -> Wrapper {
  Wrapper { open: fill(@open, values), close: fill(@close, values) }
}

internal fn fill(template: Str, values: [(Text, Text)]) -> Text {
  escapes = values.map(((name, replacement)) => Escape { text: "${name}", replacement })
  escaping.escape(template, escapes, starts_line: false) else panic("each has a replacement")
}

// A way to mark something that isn't prose, such as code, and the escapes that apply inside it.
pub data Quoting { open: Text = "", close: Text = "", escapes: List<Escape> = [] }

pub data ProseStyle {
  // These apply to one word at a time, so their texts can't have whitespace.
  escapes: List<Escape> = [],

  // Code is written in the first of these that can hold it, or as plain words if none can. Their
  // escapes don't see the text that touches the code, so leave this empty if code has no marks.
  code: List<Quoting> = [],

  // Code that's just the name of a parameter or a type parameter tries one of these first.
  parameter: Quoting? = none,
  type_parameter: Quoting? = none,

  // This goes between code and any text that touches it, apart from ordinary punctuation.
  code_gap: Text = "",
} where escapes.all(escape => not escape.text.has(' ') and not escape.text.has('\t'))

// Escapes content, which has to be within one line. Returns none if it can't be written.
pub fn escape_content(text: Str, escapes: [Escape], starts_line: Bool = false) -> Text? {
  escaping.escape(characters.spell_out_controls(text), escapes, starts_line)
}

// Text that has yet to be escaped, or code that's ready to write.
type Piece = plain(Text) | quoted(Text)

// Returns a paragraph's words in this style, or none if one of them can't be written.
internal fn ProseStyle.words(
  self,
  paragraph: Str,
  signature: Signature,
  syntax: Syntax = :full,
) -> List<Word>? {
  var words = List<Word>()
  for pieces in split_words(@pieces(paragraph, signature, syntax)) {
    text = try @spell(pieces, starts_line: false)
    if @spell(pieces, starts_line: true) is some(leading) {
      words.push(Word { text, leading })
    } else {
      // A word that mustn't start a line stays with the one before it.
      if words.is_empty() { return none }
      words[words.size - 1].add(" {text}")
    }
  }

  words
}

// Plain text in a word is kept in one piece, so that an escape sees all of it.
fn split_words(take pieces: List<Piece>) -> List<List<Piece>> {
  var words = List<List<Piece>>(), word = List<Piece>(), plain = ""
  for piece in pieces + [Piece.plain(" ")] {
    match piece {
      :quoted(_) => {
        if not plain.is_empty() { word.push(:plain(replace(edit plain, ""))) }
        word.push(piece)
      }
      :plain(text) => for char in text.chars {
        if char is ' ' | '\t' {
          // An invisible word could hide that the next one starts a line.
          if not plain.is_blank() { word.push(:plain(plain)) }
          plain.clear()
          if not word.is_empty() { words.push(replace(edit word, [])) }
        } else {
          plain.push_char(char)
        }
      }
    }
  }

  words
}

fn ProseStyle.pieces(self, text: Str, signature: Signature, syntax: Syntax) -> List<Piece> {
  var pieces = List<Piece>()
  for span in prose.spans(text, syntax) {
    match span {
      :plain(words) | :address(words) => pieces.push(:plain(words))
      :code(fence, code) if code.is_blank() => pieces.push(:plain("{fence}{code}{fence}"))
      :code(_, code) => pieces.push(@code_piece(unicode.trim(code), signature))
      :link(label, url) => {
        pieces.push(:plain("["))
        pieces.append(@pieces(label, signature, :simple))
        pieces.push(:plain("]({url})"))
      }
    }
  }

  pieces
}

fn ProseStyle.code_piece(self, source: Str, signature: Signature) -> Piece {
  for quoting in @quotings_for(source, signature) {
    if escape_content(source, quoting.escapes, starts_line: quoting.open.is_blank())
        is some(escaped) {
      return :quoted(quoting.open + escaped + quoting.close)
    }
  }

  :plain(source)
}

fn ProseStyle.quotings_for(self, source: Str, signature: Signature) -> List<Quoting> {
  if @parameter is some(quoting) and signature.parameters.any(each => each.name == source) {
    [quoting] + @code
  } else if @type_parameter is some(quoting) and signature.type_parameters.has(source) {
    [quoting] + @code
  } else {
    @code
  }
}

const opening_punctuation = ascii_set("([-/")
const closing_punctuation = ascii_set(")]-/.,:;!?'")

fn ProseStyle.spell(self, pieces: [Piece], starts_line: Bool) -> Text? {
  var word = ""
  for index, piece in pieces {
    match piece {
      :quoted(code) => word.add(code)
      :plain(text) => {
        if index > 0 and not closing_punctuation.has(text[0]) { word.add(@code_gap) }
        word.add(try escape_content(text, @escapes, starts_line and index == 0))
        if index < pieces.size - 1 and not opening_punctuation.has(text[text.size - 1]) {
          word.add(@code_gap)
        }
      }
    }
  }

  word
}
