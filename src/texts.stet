// Writes one text's paragraphs, lists and code blocks in the convention's markup.

import unicode
import ../conventions { Convention, ListStyle, Section }
import ./declarations { Example, Signature }
import ./examples
import ./layouts { Block }
import ./marks
import ./markup { Wrapper }
import ./prose { Syntax }
import ./runs { has_run }
import ./structure { Element, ListKind }
import ./terms { Vocabulary }
import ./wrapping { Paragraph, Word }

pub data Written { blocks: List<Block>, is_altered: Bool = false }

// Its methods return none for content that the convention has no way to write.
pub data TextWriter {
  convention: read Convention,
  section: read Section,
  signature: read Signature,
}

spec fn words_in(blocks: [Block]) -> [Word] { blocks.flat_map(block => words_of(block)) }

spec fn words_of(block: Block) -> List<Word> {
  if block is :paragraph(paragraph) { paragraph.words } else { [] }
}

// This only speaks of an opening that's within one line, as each preset's tags are.
spec fn opens_with(blocks: [Block], open: Str) -> Bool {
  blocks.size > 0
    and (open.bytes.has('\n') or (blocks[0] is :paragraph(first) and first.open == open))
}

// The blocks have all that's written for this code, whole and behind one margin.
pub spec fn has_code(blocks: [Block], example: Example, convention: Convention) -> Bool {
  examples.write(example, convention.blocks.code) is some(code)
    and any lines: List<Text>, margin: Text {
      examples.is_indented(lines, code.lines, margin)
        and has_run(blocks, lines.map(line => Block.line(line)))
    }
}

pub spec fn is_altered(element: Element, convention: Convention) -> Bool {
  element is :code(example)
    and examples.write(example, convention.blocks.code) is some(code)
    and code.is_altered
}

// Writes a text between the wrapper's ends, which share a line with a paragraph and nothing else.
pub fn TextWriter.write(self, wrapper: Wrapper, elements: [Element]) -> Written? {
  claim if result?.blocks is some(item) {
    (opens_with(item, wrapper.open) or (wrapper.open.is_blank() and starts_with_block(elements)))
      and words_in(item) == elements.flat_map(each => @words(each) else [])
  }

  claim if result is some(written) {
    written.is_altered == elements.any(each => is_altered(each, @convention))
  }

  claim if result?.blocks is some(item) {
    every each in elements {
      if each is :code(example) { has_code(item, example, @convention) }
    }
  }

  if elements.is_empty() {
    return Written { blocks: indented(surround([], wrapper), "", @section.indent) }
  }

  has_blocks = elements.any(element => element is not :paragraph(_, _))
  margin = if has_blocks { @section.block_indent else @section.indent } else { @section.indent }
  var blocks = List<Block>()
  if starts_with_block(elements) and not wrapper.open.is_blank() {
    blocks = indented(surround([], Wrapper { open: wrapper.open.trim_suffix("\n") }), "", margin)
  }

  // The indent of the text, and then that of each open item.
  var margins: List<Text> = [margin], is_any_altered = false
  for index, element in elements {
    invariant words_in(blocks) == elements[..index].flat_map(each => @words(each) else [])
    invariant is_any_altered == elements[..index].any(each => is_altered(each, @convention))
    invariant if starts_with_block(elements) {
      wrapper.open.is_blank() or opens_with(blocks, wrapper.open)
    } else if index == 0 {
      blocks.is_empty()
    } else {
      opens_with(blocks, wrapper.open)
    }

    // Each code block stays whole, since blocks are only ever added after it.
    invariant every each in elements[..index] {
      if each is :code(example) { has_code(blocks, example, @convention) }
    }

    spec before = blocks
    if @convention.blocks.is_spaced
        and element is :list_start(_) | :code(_)
        and not blocks.is_empty() {
      blocks.push(:line(""))
    }

    match element {
      :item_start(kind, number) => margins.push(margins[margins.size - 1] + @hanging(kind, number))
      :item_end(_) => _ = margins.pop()
      else => {}
    }

    written = try @element(elements, index, wrapper, margins)
    spec added = written.blocks
    proof runs.in_middle(blocks, added, [])
    blocks.append(written.blocks)
    is_any_altered = is_any_altered or written.is_altered
    proof code_remains(before, blocks, @convention)
  }

  spec unclosed = blocks
  if elements.last() is not some(:paragraph(_, _)) {
    blocks.append(own_lines(wrapper.close, margin))
  }

  proof runs.found_at(blocks, unclosed, 0)
  Written { blocks, is_altered: is_any_altered }
}

// The elements that are written for a text. Only claims call this, and they ask whether it returns,
// which they can't of a spec function.
pub fn elements_of(text: Str, syntax: Syntax, convention: Convention) -> List<Element> {
  supported(structure.read(text, syntax).elements, convention)
}

// Puts paragraphs in place of the elements that the convention lacks.
pub fn supported(take elements: List<Element>, convention: Convention) -> List<Element> {
  claim every element in old elements {
    if element is :code(_) and convention.blocks.code.size > 0 { result.has(element) }
  }

  if convention.blocks.lists is none { elements = structure.without_lists(elements) }
  if convention.blocks.code.is_empty() { elements = structure.without_code(elements) }
  elements
}

pub fn starts_with_block(elements: [Element]) -> Bool {
  elements.first() is some(first) and first is not :paragraph(_, _)
}

fn TextWriter.element(
  self,
  elements: [Element],
  index: Size,
  wrapper: Wrapper,
  margins: [Text],
) -> Written? {
  claim if result is some(written) {
    words_in(written.blocks) == (@words(elements[index]) else [])
      and written.is_altered == is_altered(elements[index], @convention)
  }

  claim if result is some(written) and index == 0 and elements[0] is :paragraph(_, _) {
    opens_with(written.blocks, wrapper.open)
  }

  claim if result is some(written) and elements[index] is :code(example) {
    has_code(written.blocks, example, @convention)
  }

  margin = margins[margins.size - 1]
  blocks = match elements[index] {
    :paragraph(_, _) => try @paragraph(elements, index, wrapper, margins)
    :code(example) => return @code(example, margin)
    :list_start(kind) => own_lines(@list(kind).around.open, margin)
    :list_end(kind) => own_lines(@list(kind).around.close, margin)
    :item_end(kind) if elements[index - 1] is not :paragraph(_, _) =>
      own_lines(@list(kind).item.close, margin)

    // A paragraph has the markup of an item that it starts or ends.
    :item_start(_, _) | :item_end(_) => List<Block>()
  }

  Written { blocks }
}

fn TextWriter.code(self, example: Example, margin: Str) -> Written? {
  claim if result is some(written) { has_code(written.blocks, example, @convention) }

  code = try examples.write(example, @convention.blocks.code)
  lines = code.lines.map(line => examples.indented(line, margin))
  prove examples.is_indented(lines, code.lines, margin)
  Written { blocks: lines.map(line => Block.line(line)), is_altered: code.is_altered }
}

fn TextWriter.paragraph(
  self,
  elements: [Element],
  index: Size,
  wrapper: Wrapper,
  margins: [Text],
) -> List<Block>? {
  claim if result is some(blocks) {
    words_in(blocks) == (@words(elements[index]) else [])
      and (index > 0 or opens_with(blocks, wrapper.open))
  }

  margin = margins[margins.size - 1]
  var (around, first_margin) = match elements.get(index - 1) {
    none => (Wrapper { open: wrapper.open }, "")
    some(:item_start(kind, number)) =>
      (Wrapper { open: @marker(kind, number) }, margins[margins.size - 2])
    else =>
      (if margins.size > 1 { copy @lists().paragraph } else { copy @section.paragraph }, margin)
  }

  match elements.get(index + 1) {
    none => around.close.add(wrapper.close)
    some(:item_end(kind)) => around.close.add(@list(kind).item.close)
    else => {}
  }

  indented(surround(try @words(elements[index]), around), first_margin, margin)
}

fn TextWriter.words(self, element: Element) -> List<Word>? {
  :paragraph(text, syntax) = element else return []
  @convention.prose.words(marks.unmarked_paragraph(text), @vocabulary(), syntax)
}

pub fn TextWriter.vocabulary(self) -> Vocabulary {
  Vocabulary { signature: @signature, spellings: @convention.spellings }
}

fn TextWriter.lists(self) -> read ListStyle {
  @convention.blocks.lists else panic("a text only has lists if the convention does")
}

fn TextWriter.list(self, kind: ListKind) -> read conventions.ListMarkup {
  if kind is :bullets { @lists().bullets } else { @lists().numbers }
}

fn TextWriter.marker(self, kind: ListKind, number: Int) -> Text {
  markup.fill(@list(kind).item.open, [("number", "{number}")])
}

// Returns what an item adds to the indent of its later lines.
fn TextWriter.hanging(self, kind: ListKind, number: Int) -> Text {
  if @lists().is_hanging { " ".repeat(unicode.display_width(@marker(kind, number))) } else { "" }
}

fn own_lines(text: Str, margin: Str) -> List<Block> {
  claim words_in(result) == []

  text.lines().map(line => Block.line(examples.indented(line, margin)))
}

// If the wrapper has line breaks, only its innermost lines share a line with the words.
pub fn surround(take words: List<Word>, wrapper: Wrapper) -> List<Block> {
  claim opens_with(result, wrapper.open) and words_in(result) == old words

  before = wrapper.open.split('\n').list()
  after = wrapper.close.split('\n').list()
  paragraph = Paragraph { open: before[before.size - 1], words, close: after[0] }
  before[..before.size - 1].map(line => Block.line(line))
    + [Block.paragraph(paragraph)]
    + after[1..].map(line => Block.line(line))
}

// Starts the first line with one margin, and the rest with another.
fn indented(take blocks: List<Block>, first_margin: Str, margin: Str) -> List<Block> {
  claim words_in(result) == words_in(old blocks)
  claim every open: Text {
    if first_margin == "" and opens_with(old blocks, open) { opens_with(result, open) }
  }

  for index, edit block in blocks {
    start = if index == 0 { first_margin } else { margin }
    match edit block {
      :line(line) => if not line.is_empty() { line.insert(0, start) }
      :paragraph(paragraph) => {
        paragraph.open.insert(0, start)
        paragraph.indent = margin
      }
    }
  }

  blocks
}

proof fn code_remains(some_blocks: [Block], all: [Block], convention: Convention) {
  require has_run(all, some_blocks)
  claim every example: Example {
    if has_code(some_blocks, example, convention) { has_code(all, example, convention) }
  }

  prove every run: List<Block> {
    if has_run(some_blocks, run) { has_run(all, run) }
  } by {
    runs.nested(all, some_blocks, run)
  }
}
