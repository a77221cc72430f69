// Writes prose and code in a documentation tool's markup.

import unicode
import ./characters
import ./declarations { Signature }
import ./escaping { Escape }
import ./prose { Syntax }
import ./terms { Vocabulary }
import ./urls
import ./wrapping { Word }

// The markup on each side of some content. It's written as it is, apart from its $placeholders.
pub data Wrapper { open: Text = "", close: Text = "" }

internal fn Wrapper.around(self, inner: Wrapper) -> Wrapper {
  Wrapper { open: @open + inner.open, close: inner.close + @close }
}

// Fills in the placeholders, in one pass so that a value is never taken for another.
internal fn Wrapper.fill(self, values: [(Text, Text)]) -> Wrapper {
  Wrapper { open: fill(@open, values), close: fill(@close, values) }
}

internal fn fill(template: Str, values: [(Text, Text)]) -> Text {
  escapes = values.map(((name, replacement)) => Escape { text: "${name}", replacement })
  escaping.escape(template, escapes, starts_line: false) else panic("each has a replacement")
}

// A way to mark something that isn't prose, such as code, and the escapes that apply inside it.
pub data Quoting { open: Text = "", close: Text = "", escapes: List<Escape> = [] }

pub data ProseStyle {
  // These apply to one word at a time, so their texts can't have whitespace.
  escapes: List<Escape> = [],

  // Code is written in the first of these that can hold it, or as plain words if none can. Their
  // escapes don't see the text that touches the code, so leave this empty if code has no marks.
  code: List<Quoting> = [],

  // Code that's just the name of a parameter or a type parameter tries one of these first.
  parameter: Quoting? = none,
  type_parameter: Quoting? = none,

  // Without this, a link is written as plain words.
  link: LinkStyle? = none,

  // This goes between code or a link and any text that touches it, apart from ordinary punctuation.
  code_gap: Text = "",
} where fit_in_words(escapes)

fn fit_in_words(escapes: [Escape]) -> Bool {
  escapes.all(escape => not escape.text.has(' ') and not escape.text.has('\t'))
}

// How a link in prose is written. A bare address is its own label.
pub data LinkStyle {
  // This goes around the label, and its escapes apply to the URL, which is its $target.
  around: Quoting,

  // These apply to the URL too, if its parentheses are nested or don't pair up.
  parenthesis_escapes: List<Escape> = [],

  // These come ahead of the prose's own escapes, in the label's words and in its code.
  label_escapes: List<Escape> = [],
  code_escapes: List<Escape> = [],

  // If this is false, then the label's code is written as plain words.
  marks_code: Bool = true,

  // These come ahead of the prose's own escapes in the text that touches the link's start.
  escapes_before: List<Escape> = [],
} where fit_in_words(label_escapes)

// Escapes content, which has to be within one line. Returns none if it can't be written.
pub fn escape_content(text: Str, escapes: [Escape], starts_line: Bool = false) -> Text? {
  escaping.escape(characters.controls_as_numbers(text), escapes, starts_line)
}

// Text that has yet to be escaped, or else code or a word of a link that's ready to write.
type Piece = plain(Text) | quoted(Text) | linked(Word)

// Returns a paragraph's words in this style, or none if one of them can't be written.
// allow(may-not-terminate): It only recurses for a label, which has no links.
internal fn ProseStyle.words(
  self,
  paragraph: Str,
  vocabulary: Vocabulary,
  syntax: Syntax = :full,
) -> List<Word>? {
  var words = List<Word>()
  for pieces in split_words(@pieces(paragraph, vocabulary, syntax)) {
    text = try @write_word(pieces, starts_line: false)
    if @write_word(pieces, starts_line: true) is some(leading) {
      words.push(Word { text, leading })
    } else {
      // A word that mustn't start a line stays with the one before it.
      if words.is_empty() { return none }
      words[words.size - 1].add(" {text}")
    }
  }

  words
}

// Plain text in a word is kept in one piece, so that an escape sees all of it.
fn split_words(take pieces: List<Piece>) -> List<List<Piece>> {
  var words = List<List<Piece>>(), word = List<Piece>(), plain = ""
  pieces.push(:plain(" "))
  for piece in take pieces {
    match piece {
      :quoted(_) | :linked(_) => {
        if not plain.is_empty() { word.push(:plain(replace(edit plain, ""))) }
        word.push(piece)
      }
      :plain(text) => for char in text.chars {
        if char is ' ' | '\t' {
          // An invisible word could hide that the next one starts a line.
          if not plain.is_blank() { word.push(:plain(plain)) }
          plain.clear()
          if not word.is_empty() { words.push(replace(edit word, [])) }
        } else {
          plain.push_char(char)
        }
      }
    }
  }

  words
}

fn ProseStyle.pieces(self, text: Str, vocabulary: Vocabulary, syntax: Syntax) -> List<Piece> {
  var pieces = List<Piece>()
  for span in prose.spans(text, syntax) {
    match span {
      :plain(words) => pieces.push(:plain(words))
      :code(fence, code) if code.is_blank() => pieces.push(:plain("{fence}{code}{fence}"))
      :code(_, code) => pieces.push(@code_piece(vocabulary.spelled(code), vocabulary.signature))
      :address(url) => pieces.append(@link_pieces(url, url, vocabulary) else [Piece.plain(url)])
      :link(label, url) => if @link_pieces(label, url, vocabulary) is some(linked) {
        pieces.append(linked)
      } else {
        pieces.push(:plain("["))
        pieces.append(@pieces(label, vocabulary, :simple))
        pieces.push(:plain("]({url})"))
      }
    }
  }

  pieces
}

// Returns none if this style has no links, or can't write this one.
fn ProseStyle.link_pieces(self, label: Str, url: Str, vocabulary: Vocabulary) -> List<Piece>? {
  link = try @link
  around = try link.wrapper(url)

  // A wide space just inside either mark could keep the tool from seeing it.
  var words = (try @for_label(link).words(label, vocabulary, :simple)).map(trimmed)
  words[words.size - 1].add(around.close)

  edit first = words[0]
  first.text.insert(0, around.open)
  first.leading = if around.open.is_blank() { around.open + first.leading } else { first.text }

  var pieces = List<Piece>()
  for word in words {
    if not pieces.is_empty() { pieces.push(:plain(" ")) }
    pieces.push(:linked(word))
  }

  pieces
}

fn trimmed(word: Word) -> Word {
  Word { text: unicode.trim(word.text), leading: unicode.trim(word.leading) }
}

fn LinkStyle.wrapper(self, url: Str) -> Wrapper? {
  extra = if urls.has_simple_parentheses(url) { List<Escape>() } else { @parenthesis_escapes }
  target = try escape_content(try urls.encode(url), extra + @around.escapes)
  Wrapper { open: @around.open, close: @around.close }.fill([("target", target)])
}

fn ProseStyle.for_label(self, link: LinkStyle) -> ProseStyle {
  escapes = link.label_escapes + @escapes
  if not link.marks_code { return ProseStyle { escapes } }
  ProseStyle {
    escapes,
    code: @code.map(quoting => quoting.after(link.code_escapes)),
    parameter: @parameter.map(quoting => quoting.after(link.code_escapes)),
    type_parameter: @type_parameter.map(quoting => quoting.after(link.code_escapes)),
    code_gap: @code_gap,
  }
}

fn Quoting.after(self, escapes: [Escape]) -> Quoting {
  Quoting { ..self, escapes: escapes + @escapes }
}

fn ProseStyle.code_piece(self, source: Str, signature: Signature) -> Piece {
  for quoting in @quotings_for(source, signature) {
    if escape_content(source, quoting.escapes, starts_line: quoting.open.is_blank())
        is some(escaped) {
      return :quoted(quoting.open + escaped + quoting.close)
    }
  }

  :plain(source)
}

fn ProseStyle.quotings_for(self, source: Str, signature: Signature) -> List<Quoting> {
  if @parameter is some(quoting) and signature.parameters.any(each => each.name == source) {
    [quoting] + @code
  } else if @type_parameter is some(quoting) and signature.type_parameters.has(source) {
    [quoting] + @code
  } else {
    @code
  }
}

const opening_punctuation = ascii_set("([-/")
const closing_punctuation = ascii_set(")]-/.,:;!?'")

fn ProseStyle.write_word(self, pieces: [Piece], starts_line: Bool) -> Text? {
  var word = ""
  for index, piece in pieces {
    is_first = starts_line and index == 0
    if index > 0 and piece is not :plain(_) and pieces[index - 1] is not :plain(_) {
      word.add(@code_gap)
    }

    match piece {
      :quoted(code) => word.add(code)
      :linked(linked) => word.add(if is_first { linked.leading } else { linked.text })
      :plain(text) => {
        if index > 0 and not closing_punctuation.has(text[0]) { word.add(@code_gap) }
        if pieces.get(index + 1) is some(:linked(_)) and @link is some(link) {
          word.add(try escape_content(text, copy link.escapes_before + copy @escapes, is_first))
        } else {
          word.add(try escape_content(text, @escapes, is_first))
        }

        if index < pieces.size - 1 and not opening_punctuation.has(text[text.size - 1]) {
          word.add(@code_gap)
        }
      }
    }
  }

  word
}
