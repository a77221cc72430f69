// Writes each section in the convention's markup, ready to be wrapped.

import unicode
import ../conventions { Convention, Section }
import ./declarations { Docs, Signature, Target }
import ./escaping { Escape }
import ./examples
import ./layouts { Block }
import ./markup { Quoting, Wrapper }
import ./outline { Entry }
import ./prose
import ./reports { Problem, Warning }
import ./wrapping { Paragraph, Word }

pub data Body { blocks: List<Block> = [], warnings: List<Warning> = [] }

pub fn write(signature: Signature, docs: Docs, convention: Convention) -> Body {
  var body = Body {}, follows_compact = false
  for part, section in convention.sections {
    entries = outline.entries(part, signature, docs)
    if entries.is_empty() { continue }
    if not body.blocks.is_empty() and not (follows_compact and section.is_compact) {
      body.blocks.push(:line(""))
    }

    follows_compact = section.is_compact
    for line in section.heading { body.blocks.push(:line(line)) }

    writer = ItemWriter { convention, section, signature, docs }
    for index, entry in entries {
      if index > 0 and part is :examples and not section.is_compact { body.blocks.push(:line("")) }
      item = writer.item(entry, edit body.warnings) else fail Problem.unwritable(entry.topic)
      body.blocks.append(item)
    }
  }

  body
}

// Its methods return none for content that the convention has no way to write.
type ItemWriter {
  convention: read Convention,
  section: read Section,
  signature: read Signature,
  docs: read Docs,
}

fn ItemWriter.item(self, entry: Entry, edit warnings: List<Warning>) -> List<Block>? {
  wrapper = try @wrapper(entry)
  text = @docs.prose(entry.topic)
  match entry.topic {
    :example(index) => {
      code = try examples.write(@docs.examples[index], @convention.examples.blocks)
      if code.is_altered { warnings.push(:altered(entry.topic)) }
      @example(wrapper, text, code.lines)
    }
    :reference(index) => @prose_in(wrapper.around(try @link(@docs.references[index].target)), text)
    else => @prose_in(wrapper, text)
  }
}

fn ItemWriter.example(self, wrapper: Wrapper, caption: Str, code: [Text]) -> List<Block>? {
  opening = Wrapper { open: wrapper.open }
  var blocks = if not caption.is_blank() {
    try @prose_in(opening.around(@convention.examples.caption), caption)
  } else if not opening.open.is_blank() {
    surround([], opening)
  } else {
    List<Block>()
  }

  for line in code { blocks.push(:line(examples.indented(line, @section.indent))) }
  for line in wrapper.close.lines() { blocks.push(:line(line)) }
  blocks
}

fn ItemWriter.wrapper(self, entry: Entry) -> Wrapper? {
  name = try escape_name(entry.name, @convention.name_escapes)
  if @section.typed_item is some(typed) and not entry.type_name.is_blank() {
    typed.fill([
      ("name", name),
      ("type", try escape_name(entry.type_name, @convention.name_escapes)),
    ])
  } else {
    @section.item.fill([("name", name)])
  }
}

fn ItemWriter.link(self, target: Target) -> Wrapper? {
  match target {
    :symbol(name) => if name.is_blank() { none } else { fill_link(@convention.symbol_link, name) }
    :url(url) => fill_link(@convention.url_link, try encode_url(url.trim()))
  }
}

fn fill_link(link: Quoting, target: Str) -> Wrapper? {
  Wrapper { open: link.open, close: link.close }.fill([
    ("target", try escape_name(target, link.escapes)),
  ])
}

const scheme_characters =
  ascii_set_where(c => c is 'a'..='z' | 'A'..='Z' | '0'..='9' | '+' | '-' | '.')

const url_characters = ascii_set_where(c => '!' <= c <= '~' and not "\"*<>\\^`\{|}".has(c))

// Without a scheme, a URL in Markdown's angle brackets would be an HTML tag.
fn encode_url(url: Str) -> Text? {
  (scheme, some(_)) = url.cut(':') else return none
  if scheme.size < 2 or not scheme[0].is_letter() { return none }
  if scheme.skip(0, scheme_characters) < scheme.size { return none }
  url.percent_encode(url_characters)
}

// A type or a symbol may have been written over several lines.
fn escape_name(name: Str, escapes: [Escape]) -> Text? {
  markup.escape_content(unicode.words(name).join(" "), escapes, starts_line: true)
}

// Writes prose with the wrapper's opening on its first line, and the closing on its last.
fn ItemWriter.prose_in(self, wrapper: Wrapper, text: Str) -> List<Block>? {
  paragraphs = prose.paragraphs(text)
  var blocks = if paragraphs.is_empty() { surround([], wrapper) } else { List<Block>() }
  for index, paragraph in paragraphs {
    var around = if index == 0 { Wrapper { open: wrapper.open } } else { copy @section.paragraph }
    if index == paragraphs.size - 1 { around.close.add(wrapper.close) }
    blocks.append(surround(try @convention.prose.words(paragraph, @signature), around))
  }

  hang(edit blocks, @section.indent)
  blocks
}

// If the wrapper has line breaks, only its innermost lines share a line with the words.
fn surround(take words: List<Word>, wrapper: Wrapper) -> List<Block> {
  before = wrapper.open.split('\n').list()
  after = wrapper.close.split('\n').list()
  paragraph = Paragraph { open: before[before.size - 1], words, close: after[0] }
  before[..before.size - 1].map(line => Block.line(line))
    + [Block.paragraph(paragraph)]
    + after[1..].map(line => Block.line(line))
}

// Indents every line but the first.
fn hang(edit blocks: List<Block>, indent: Str) {
  for index, edit block in blocks {
    match edit block {
      :line(line) => if index > 0 and not line.is_empty() { line.insert(0, indent) }
      :paragraph(paragraph) => {
        if index > 0 { paragraph.open.insert(0, indent) }
        paragraph.indent = indent
      }
    }
  }
}
