// Keeps a type inside the brackets that a documentation tool reads it between.

pub data TypeBrackets {
  // The tool finds the end of a type by counting these, even between quotes.
  open: Ascii,
  close: Ascii,

  // This is the $type of a parameter or a result that has none, if its text has an opening
  // bracket, which the tool could otherwise take for the start of its type.
  any_type: Text,

  // The tool doesn't count a bracket that follows this, so a type can't have it before a bracket or
  // at its end.
  escape: Ascii? = none,
}

// Each closing bracket closes an earlier opening one, and none stays open.
pub spec fn are_paired(text: [u8], brackets: TypeBrackets) -> Bool {
  depth_after(text, brackets) == 0
    and every size in 0..=text.size { depth_after(text[..size], brackets) >= 0 }
}

spec fn depth_after(text: [u8], brackets: TypeBrackets) -> Int {
  text.count(byte => byte == brackets.open) - text.count(byte => byte == brackets.close)
}

// Once it's between its brackets, the type has no escape just before any bracket.
pub spec fn hides_no_bracket(text: [u8], brackets: TypeBrackets) -> Bool {
  every at, byte in text {
    if brackets.escape == byte {
      at + 1 < text.size and text[at + 1] != brackets.open and text[at + 1] != brackets.close
    }
  }
}

internal fn TypeBrackets.can_hold(self, type_name: Str) -> Bool {
  claim result == (are_paired(type_name.bytes, self) and hides_no_bracket(type_name.bytes, self))

  var depth = 0
  for at, byte in type_name.bytes {
    invariant depth == depth_after(type_name.bytes[..at], self)
    invariant every size in 0..=at { depth_after(type_name.bytes[..size], self) >= 0 }

    if byte == @open { depth += 1 }
    if byte == @close { depth -= 1 }
    if depth < 0 { return false }

    next = type_name.get(at + 1) else @close
    if @escape == byte and (next == @open or next == @close) { return false }
  }

  depth == 0
}
