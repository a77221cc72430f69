// Spells a schema's terms as the target language does.

import unicode
import ./declarations { Signature }
import ./marks { InlineCode }
import ./masking { MaskedCode }
import ./mentions { Names }
import ./prose { Syntax }
import ./structure { Passage }

// The words that have a meaning of their own in inline code.
pub data Vocabulary { signature: read Signature, spellings: read Map<Text, Text> }

// Returns what to write for this inline code, which is its spelling if it's a term.
pub fn Vocabulary.spelled(self, source: Str) -> Text {
  spec term = unicode.trim(source)
  spec names = @signature.type_parameters + @signature.parameter_names()

  // Code that has no spelling stays as it is.
  claim if (@spellings.get(term) else "").is_blank() { result == term }

  // Rule 4: so does the name of a parameter or a type parameter.
  claim if names.has(term) { result == term }

  code = InlineCode(source)
  spelling = @spellings.get(code.text) else return code.text
  if spelling.is_blank() or @would_lose_mention(code, spelling) { return code.text }

  // Inline code is within one line.
  unicode.trim(prose.paragraphs(spelling).join(" "))
}

// Whether a text has this bracket, which a spelling may bring in or take away.
pub fn Vocabulary.has_once_spelled(self, passage: Passage, bracket: Ascii) -> Bool {
  if @spellings.is_empty() { return passage.source.has(bracket) }

  passage.markers.has(bracket) or passage.elements.any(element => match element {
    :paragraph(words, syntax) => @words_have(words, syntax, bracket)
    :code(example) => example.code.has(bracket)
    :list_start(_) | :item_start(_, _) | :item_end(_) | :list_end(_) => false
  })
}

// allow(may-not-terminate): It only recurses for a label, which has no links.
fn Vocabulary.words_have(self, words: Str, syntax: Syntax, bracket: Ascii) -> Bool {
  prose.spans(words, syntax).any(span => match span {
    :plain(text) | :address(text) => text.has(bracket)
    :code(fence, source) => fence.has(bracket) or @spelled(source).has(bracket)
    :link(label, url) => "[]({url})".has(bracket) or @words_have(label, :simple, bracket)
  })
}

// Rule 4: a mention has to name its parameter, even if that's called `object` or `string`.
fn Vocabulary.would_lose_mention(self, term: InlineCode, spelling: Str) -> Bool {
  names = @names_in(term.text)
  if names.has(term.text) { return true }

  mentioned = mentioned_by(term, names)
  not mentioned.is_empty()
    and not mentioned_by(InlineCode(spelling), @names_in(spelling)).has_all(mentioned)
}

// Returns those of the names that the code mentions.
fn mentioned_by(code: InlineCode, candidates: [Text]) -> Set<Text> {
  names = Names<()>.new(Map.of(candidates, name => (name, ())))
  if code.was_one_name(word => names.meanings.has(word)) { return Set() }
  Set.of(names.mentions_in(MaskedCode(code.text)).map(each => "{code.text[each.start..each.end]}"))
}

fn Vocabulary.names_in(self, code: Str) -> List<Text> {
  claim if @signature.type_parameters.has(code) { result.has(code) }
  claim if @signature.parameter_names().has(code) { result.has(code) }

  @signature.type_parameters.filter(name => code.contains(name))
    + @signature.parameters.filter(each => code.contains(each.name)).map(each => each.name)
}
