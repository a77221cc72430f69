// Puts finished lines inside a language's comment markers, if they're safe there.

import ./characters
import ./escaping { Escape, Pattern }
import ./runs

// The text that opens or closes a comment, with any space that pads it, such as "/// " or " */".
pub type Marker = Text where it.trim().size > 0

pub type Shape =
  | lines(prefix: Marker)                             // Each line is a comment of its own.
  | block(open: Marker, prefix: Text, close: Marker)  // The two ends each get a line.
  // This is only used if all of the comment fits on a line.
  | one_line(open: Marker, close: Marker)

// One way to write a comment in a language.
pub data Form {
  shape: Shape,

  // These are applied to each finished line, as a Python string needs its backslashes doubled.
  escapes: List<Escape> = [],

  // What can't be in the comment, even if part of it is in a marker. If comments nest, list the
  // opening marker. The closing one needn't be listed.
  forbidden: List<Pattern> = [],

  // What joins a line to the next if the line ends with it, as a backslash does in C.
  line_joiners: List<Pattern> = [],
}

// One line of content as a whole line of the comment.
internal spec fn Form.framed(self, line: Str, indent: Str) -> [u8] {
  escaped = escaping.escape(line, @escapes, starts_line: true) else line
  match @shape {
    :lines(prefix) => prefixed(escaped, indent.bytes + prefix.bytes)
    :block(_, prefix, _) => prefixed(escaped, indent.bytes + prefix.bytes)
    :one_line(open, close) => indent.bytes + open.bytes + escaped.bytes + close.bytes + "\n"
  }
}

const whitespace = ascii_set(" \t\n\r\u{c}")

spec fn prefixed(line: Str, prefix: [u8]) -> [u8] {
  (if line == "" { prefix.trim_end_chars(whitespace) } else { prefix }) + line.bytes + "\n"
}

// Apart from its markers, and perhaps an empty last line, the comment is just these lines in order.
internal spec fn Form.encloses(self, comment: Str, lines: [Text], indent: Str) -> Bool {
  opaque

  content = lines.flat_map(line => @framed(line, indent))
  match @shape {
    :lines(prefix) => comment.bytes == content
      or comment.bytes == content + prefixed("", indent.bytes + prefix.bytes)
    :block(open, prefix, close) => {
      top = indent.bytes + open.bytes + "\n"
      bottom = indent.bytes + close.bytes + "\n"
      comment.bytes == top + content + bottom
        or comment.bytes == top + content + prefixed("", indent.bytes + prefix.bytes) + bottom
    }
    :one_line(_, _) => comment.bytes == content
  }
}

// Returns the comment, with each line indented and ended, or none if this form can't hold the
// lines.
internal fn Form.enclose(self, lines: [Text], indent: Str) -> Text? {
  claim if result is some(comment) { is_sealed(comment, self) }
  claim if result is some(comment) { @encloses(comment, lines, indent) }

  var escaped = List<Text>()
  for index, line in lines {
    invariant escaped
      == lines[..index].map(each => escaping.escape(each, @escapes, starts_line: true) else each)

    escaped.push(try escaping.escape(line, @escapes, starts_line: true))
  }

  spec margin = indent.bytes + match @shape {
    :lines(prefix) => prefix.bytes
    :block(_, prefix, _) => prefix.bytes
    :one_line(_, _) => []
  }

  prove if @shape is not :one_line(_, _) {
    escaped.flat_map(line => prefixed(line, margin))
      == lines.flat_map(line => @framed(line, indent))
  } by {
    flat_map_same(escaped, line => prefixed(line, margin), lines, line => @framed(line, indent))
  }

  // An empty line gives a joiner something to swallow other than the code after the comment.
  if escaped.last() is some(last) and @ends_with_joiner(last) { escaped.push("") }

  comment = match @shape {
    :lines(prefix) => prefix_lines(escaped, indent + prefix)
    :block(open, prefix, close) =>
      "{indent}{open}\n{prefix_lines(escaped, indent + prefix)}{indent}{close}\n"
    :one_line(open, close) => {
      [line] = escaped else return none
      "{indent}{open}{line}{close}\n"
    }
  }

  if is_sealed(comment, self) { comment } else { none }
}

// Returns the markers that share a line with the content, and so take up some of its width.
internal fn Shape.margins(self) -> Text {
  match self {
    :lines(prefix) => prefix
    :block(_, prefix, _) => prefix
    :one_line(open, close) => open + close
  }
}

fn prefix_lines(lines: [Text], prefix: Str) -> Text {
  claim result.bytes == lines.flat_map(line => prefixed(line, prefix))

  var text = ""
  for line in lines {
    text.add(if line.is_empty() { prefix.trim_end() } else { prefix })
    text.add(line)
    text.push('\n')
  }

  text
}

const blanks = ascii_set(" \t")

// GCC joins lines even if spaces follow the backslash.
fn Form.ends_with_joiner(self, line: Str) -> Bool {
  @line_joiners.any(joiner => line.trim_end_chars(blanks).ends_with(joiner))
}

// Returns the text as a compiler sees it, once each line that ends with a joiner has run into the
// next.
fn Form.join_lines(self, text: Str) -> Text {
  var joined = ""
  for line in text.split('\n') {
    trimmed = line.trim_end_chars(blanks)
    if @line_joiners.first_where(joiner => trimmed.ends_with(joiner)) is some(joiner) {
      joined.add(trimmed.trim_suffix(joiner))
    } else {
      joined.add("{line}\n")
    }
  }

  joined
}

// The comment goes on to the end of this text, and stops there.
pub spec fn is_one_comment(comment: Str, shape: Shape) -> Bool {
  text = comment.strip_suffix("\n") else return false
  match shape {
    :lines(prefix) => every line in text.parts('\n') {
      line.trim_start().starts_with(prefix.trim())
    }
    :block(open, _, close) | :one_line(open, close) =>
      closes_once(text.trim(), open.trim(), close.trim())
  }
}

spec fn closes_once(text: [u8], open: [u8], close: [u8]) -> Bool {
  text.starts_with(open)
    and text.ends_with(close)
    and text.size >= open.size + close.size
    and is_only_at_ends(close, text, open.size, close.size)
}

// The comment doesn't have this text, unless that's wholly inside its opening or closing marker.
spec fn is_free_of(comment: Str, forbidden: Str, shape: Shape) -> Bool {
  text = comment.strip_suffix("\n") else return false
  match shape {
    :lines(_) => not text.contains(forbidden)
    :block(open, _, close) | :one_line(open, close) =>
      is_only_at_ends(forbidden, text.trim(), open.trim().size, close.trim().size)
  }
}

spec fn is_only_at_ends(part: [u8], text: [u8], start_size: Int, end_size: Int) -> Bool {
  every at in 0..text.size - end_size {
    at + part.size <= start_size or not appears_at(text, part, at)
  }
}

// Whether a compiler would read all of this text as a comment, and nothing after it. This looks at
// the finished text, so it also sees a marker that's formed where content meets the markup.
pub fn is_sealed(comment: Str, form: Form) -> Bool {
  claim if result { is_one_comment(comment, form.shape) }
  claim if result {
    every each in form.forbidden { is_free_of(comment, each, form.shape) }
  }

  text = comment.strip_suffix("\n") else return false
  if text.chars.any(char => char != '\n' and characters.is_line_break(char)) { return false }
  inside = match form.shape {
    :lines(prefix) => {
      if not text.split('\n').all(line => line.trim_start().starts_with(prefix.trim())) {
        return false
      }

      if form.forbidden.any(each => text.contains(each)) { return false }
      text
    }
    :block(open, _, close) | :one_line(open, close) => {
      if not form.line_joiners.is_empty()
          and between(form.join_lines(text).trim(), open.trim(), close.trim(), form.forbidden)
            is none {
        return false
      }

      between(text.trim(), open.trim(), close.trim(), form.forbidden) else return false
    }
  }

  not form.ends_with_joiner(inside)
}

// Returns what's between the markers, unless the closing one comes sooner too, or there's any
// forbidden text.
fn between(text: Str, open: Str, close: Str, forbidden: [Pattern]) -> Str? {
  claim if result is some(inside) { text == open + inside + close }
  claim if result is not none { is_only_at_ends(close, text, open.size, close.size) }
  claim if result is not none {
    every each in forbidden { is_only_at_ends(each, text, open.size, close.size) }
  }

  inside = try (try text.strip_prefix(open)).strip_suffix(close)
  end = text.size - close.size
  if overlaps(close, text, open.size, end)
      or forbidden.any(each => overlaps(each, text, open.size, end)) {
    return none
  }

  inside
}

// Whether the text has this part anywhere from start to end. It may begin or end in a marker, as
// */ does in /**/, and /* does in /**a/*/.
fn overlaps(part: [u8], text: [u8], start: Size, end: Size) -> Bool {
  claim result or is_only_at_ends(part, text, start, text.size - end)

  from = max(start - part.size + 1, 0)
  text[from..].find_bytes(part) is some(at) and from + at < end
}

pub proof fn has_its_lines(form: Form, comment: Str, lines: [Text], indent: Str) {
  require form.encloses(comment, lines, indent)
  claim runs.has_run(comment.bytes, lines.flat_map(line => form.framed(line, indent)))
}
