// Spells a schema's terms as the target language does.

import unicode
import ./declarations { Signature }
import ./prose

// The words that have a meaning of their own in inline code.
pub data Vocabulary { signature: read Signature, spellings: read Map<Text, Text> }

// Returns what to write for this inline code, which is its spelling if it's a term.
pub fn Vocabulary.spelled(self, source: Str) -> Text {
  code = unicode.trim(source)
  spelling = @spellings.get(code) else return code
  if spelling.is_blank() { return code }

  // Inline code is within one line.
  unicode.trim(prose.paragraphs(spelling).join(" "))
}
