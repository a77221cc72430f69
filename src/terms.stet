// Spells a schema's terms as the target language does.

import unicode
import ./declarations { Signature }
import ./mentions
import ./prose

// The words that have a meaning of their own in inline code.
pub data Vocabulary { signature: read Signature, spellings: read Map<Text, Text> }

// Returns what to write for this inline code, which is its spelling if it's a term.
pub fn Vocabulary.spelled(self, source: Str) -> Text {
  spec term = unicode.trim(source)
  spec names = @signature.type_parameters + @signature.parameter_names()

  // Code that has no spelling stays as it is.
  claim if (@spellings.get(term) else "").is_blank() { result == term }

  // Rule 4: so does the name of a parameter or a type parameter.
  claim if names.has(term) { result == term }

  code = unicode.trim(source)
  spelling = @spellings.get(code) else return code
  if spelling.is_blank() or @would_lose_mention(source, spelling) { return code }

  // Inline code is within one line.
  unicode.trim(prose.paragraphs(spelling).join(" "))
}

// Rule 4: a mention has to name its parameter, even if that's called `object` or `string`.
fn Vocabulary.would_lose_mention(self, source: Str, spelling: Str) -> Bool {
  term = unicode.trim(source)
  names = @names_in(term)
  if names.has(term) { return true }

  mentioned = mentions.in_code(source, names)
  not mentioned.is_empty()
    and not mentions.in_code(spelling, @names_in(spelling)).has_all(mentioned)
}

fn Vocabulary.names_in(self, code: Str) -> List<Text> {
  claim if @signature.type_parameters.has(code) { result.has(code) }
  claim if @signature.parameter_names().has(code) { result.has(code) }

  @signature.type_parameters.filter(name => code.contains(name))
    + @signature.parameters.filter(each => code.contains(each.name)).map(each => each.name)
}
