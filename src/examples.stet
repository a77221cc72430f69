// Writes the code of an example or a code block, line for line.

import ../conventions { CodeBlock }
import ./characters
import ./declarations { Example }
import ./markup
import ./prose

pub data Written { lines: List<Text>, is_altered: Bool }

// A line of code as it's written in a block.
pub spec fn in_block(line: Str, block: CodeBlock) -> [u8] {
  moved_in(
    (markup.escape_content(line, block.escapes, starts_line: true) else line).bytes,
    block.indent,
  )
}

pub spec fn moved_in(line: [u8], indent: Str) -> [u8] {
  if line.size == 0 { [] } else { indent.bytes + line }
}

pub spec fn is_indented(lines: [Text], code: [Text], indent: Str) -> Bool {
  lines.size == code.size
    and every index, line in code { lines[index].bytes == moved_in(line, indent) }
}

// Between the block's own lines are the lines of the code, in order, and nothing else.
pub spec fn holds(lines: [Text], code: [Text], block: CodeBlock) -> Bool {
  lines.size == block.open.size + code.size + block.close.size and every index, line in code {
    lines[block.open.size + index].bytes == in_block(line, block)
  }
}

// Uses the first of the blocks that can hold the code, and returns none if none can.
pub fn write(example: Example, blocks: [CodeBlock]) -> Written? {
  claim if result is some(written) {
    if example.code.is_blank() {
      written.lines.is_empty() and not written.is_altered
    } else {
      any block in blocks {
        holds(written.lines, characters.split_lines(example.code), block)
      }
    }
  }

  if not is_language(example.language) { return none }
  if example.code.is_blank() { return Written { lines: [], is_altered: false } }
  code = characters.split_lines(example.code)
  has_controls = characters.controls_as_numbers(example.code) != example.code
  for block in blocks {
    escaped = escape_lines(code, block) else continue
    values: List<(Text, Text)> = [
      (
        "language",
        if example.language.is_empty() { block.default_language } else { example.language },
      ),
      ("fence", prose.fence_for(example.code)),
    ]

    return Written {
      lines: block.open.map(line => "{markup.fill(line, values).trim_end()}")
        + escaped.map(line => indented(line, block.indent))
        + block.close.map(line => markup.fill(line, values)),
      is_altered: has_controls or (block.is_lossy and escaped != code),
    }
  }

  none
}

// The language goes in the markup, where there's no escaping.
pub fn is_language(word: Str) -> Bool {
  word.bytes.all(byte => byte.is_letter() or byte.is_digit() or "+-#_.,".has(byte))
}

fn escape_lines(code: [Text], block: CodeBlock) -> List<Text>? {
  claim if result is some(lines) {
    lines.size == code.size and every index, line in code {
      markup.escape_content(line, block.escapes, starts_line: true) == lines[index]
    }
  }

  var escaped = List<Text>()
  for line in code {
    escaped.push(try markup.escape_content(line, block.escapes, starts_line: true))
  }

  escaped
}

pub fn indented(line: Str, indent: Str) -> Text {
  if line.is_empty() { "" } else { indent + line }
}
