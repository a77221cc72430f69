// Picks a comment form, and wraps the content to fit it.

import unicode
import ./escaping
import ./forms { Form }
import ./runs { has_run }
import ./wrapping { Paragraph }

part proofs/layouts

// Where the comment goes in its file.
pub data Layout {
  // The most columns in a line, counting the indent and the comment's markers.
  width: Size = 80,

  // Spaces and tabs to start each line with.
  indent: Text = "",
  tab_width: u8 = 4,
}

// A line is never wrapped or joined to another.
pub type Block = line(Text) | paragraph(Paragraph)

// Each block has its own group of lines. A line stays as it is, and a paragraph keeps its words.
pub spec fn is_wrapping(groups: [List<Text>], blocks: [Block]) -> Bool {
  groups.size == blocks.size and every index, block in blocks {
    match block {
      :line(line) => groups[index] == [line]
      :paragraph(paragraph) => paragraph.is_written_in(groups[index])
    }
  }
}

// The comment is made of these blocks, in order, and of nothing else.
pub spec fn is_made_of(comment: Str, blocks: [Block], form: Form, indent: Str) -> Bool {
  any groups: List<List<Text>> {
    is_wrapping(groups, blocks) and form.encloses(comment, groups.flat_map(group => group), indent)
  }
}

// The comment has these lines one after another, each with its form's markers and its line break.
pub spec fn shows_lines(comment: Str, lines: [Text], candidates: [Form], indent: Str) -> Bool {
  opaque

  lines.size == 0 or any form in candidates {
    has_run(comment.bytes, lines.flat_map(line => form.framed(line, indent)))
  }
}

// The comment has these blocks one after another, however they're wrapped.
pub spec fn shows(comment: Str, blocks: [Block], candidates: [Form], indent: Str) -> Bool {
  opaque

  any groups: List<List<Text>> {
    is_wrapping(groups, blocks)
      and shows_lines(comment, groups.flat_map(group => group), candidates, indent)
  }
}

// Returns the comment in the first of the forms that can hold it.
pub fn first_safe(blocks: [Block], candidates: [Form], layout: Layout) -> Text? {
  claim if result is some(comment) {
    any form in candidates {
      forms.is_sealed(comment, form) and is_made_of(comment, blocks, form, layout.indent)
    }
  }

  for form in candidates {
    width = layout.width - layout.columns(layout.indent + form.shape.margins())
    lines = layout.wrap(blocks, form, width)
    if form.shape is :one_line(_, _) and lines.any(line => layout.columns_in(form, line) > width) {
      continue
    }

    if form.enclose(lines, layout.indent) is some(comment) { return comment }
  }

  none
}

fn Layout.wrap(self, blocks: [Block], form: Form, width: Int) -> List<Text> {
  claim any groups: List<List<Text>> {
    is_wrapping(groups, blocks) and result == groups.flat_map(group => group)
  }

  var lines = List<Text>()
  spec var done = List<List<Text>>()
  for index, block in blocks {
    invariant is_wrapping(done, blocks[..index]) and lines == done.flat_map(group => group)

    spec start = lines.size
    match block {
      :line(line) => lines.push(line)
      :paragraph(paragraph) => lines.append(paragraph.wrap(width, text => @columns_in(form, text)))
    }

    spec done += [lines[start..]]
  }

  lines
}

// If the form refuses the text, then the form won't be used and the answer doesn't matter.
fn Layout.columns_in(self, form: Form, text: Str) -> Int {
  @columns(escaping.escape(text, form.escapes, starts_line: false) else text)
}

fn Layout.columns(self, text: Str) -> Int {
  unicode.display_width(text) + text.count("\t") * @tab_width
}
