// Writes each section in the convention's markup, ready to be wrapped.

import unicode
import ../conventions { CodeBlock, Convention, Section }
import ./brackets
import ./characters
import ./declarations { Docs, Example, Signature, Target, Topic }
import ./escaping { Escape }
import ./examples
import ./inheritance
import ./layouts { Block }
import ./markup { Quoting, Wrapper }
import ./outline { Entry }
import ./reports { Problem, Warning }
import ./runs { has_run }
import ./structure { Element, ListKind, Passage }
import ./texts { TextWriter }
import ./urls

part proofs/sections

pub data Body { blocks: List<Block> = [], warnings: List<Warning> = [] }

// The item that documents a topic. It's none if that has no place in the comment, or is unwritable.
spec fn item_about(
  topic: Topic,
  signature: Signature,
  docs: Docs,
  convention: Convention,
) -> List<Block>? {
  (part, entry) = try outline.place_of(topic, signature)
  section = try convention.sections.get(part)
  ItemWriter { convention, section, signature }.blocks_for(entry, docs)
}

spec fn has_section(topic: Topic, signature: Signature, convention: Convention) -> Bool {
  outline.place_of(topic, signature) is some((part, _)) and convention.sections.has(part)
}

// The items of the signature's named parameters that have text, in its order and under its names.
pub spec fn parameter_items(signature: Signature, docs: Docs, convention: Convention) -> [Block] {
  section = convention.sections.get(:parameters) else return []
  entries = outline.documented_parameters(signature.parameters, docs)
  ItemWriter { convention, section, signature }.blocks_for_all(entries, docs)
}

// The comment has an item for everything that's written and has a place in it.
pub spec fn shows_all(
  comment: Str,
  signature: Signature,
  docs: Docs,
  convention: Convention,
  indent: Str,
) -> Bool {
  opaque

  every topic: Topic {
    if outline.is_written(topic, docs) and has_section(topic, signature, convention) {
      shows_item(comment, topic, signature, docs, convention, indent)
    }
  }
}

// The comment has the item about a topic, whole.
spec fn shows_item(
  comment: Str,
  topic: Topic,
  signature: Signature,
  docs: Docs,
  convention: Convention,
  indent: Str,
) -> Bool {
  opaque

  item_about(topic, signature, docs, convention) is some(item)
    and layouts.shows(comment, item, convention.forms, indent)
}

pub spec fn shows_examples(
  comment: Str,
  all: [Example],
  convention: Convention,
  indent: Str,
) -> Bool {
  opaque

  every example in all {
    if not example.code.is_blank() and characters.split_lines(example.code) returns code {
      shows_code(comment, code, convention, indent)
    }
  }
}

// Each line of the code, escaped and indented, is a line of the comment, with none between them.
spec fn shows_code(comment: Str, code: [Text], convention: Convention, indent: Str) -> Bool {
  opaque

  section = convention.sections.get(:examples) else return false
  any block in convention.examples.blocks {
    any lines: List<Text> {
      is_code(lines, code, block, section.indent)
        and layouts.shows_lines(comment, lines, convention.forms, indent)
    }
  }
}

spec fn is_code(lines: [Text], code: [Text], block: CodeBlock, margin: Str) -> Bool {
  lines.size == code.size and every index, line in code {
    lines[index].bytes == examples.moved_in(examples.in_block(line, block), margin)
  }
}

// The same goes for each code block that's found in a text that has a place in the comment.
pub spec fn shows_code_blocks(
  comment: Str,
  signature: Signature,
  docs: Docs,
  convention: Convention,
  indent: Str,
) -> Bool {
  opaque

  every topic: Topic {
    if outline.is_written(topic, docs)
        and has_section(topic, signature, convention)
        and topic is not :example(_) | :reference(_) {
      shows_code_in(comment, docs.prose(topic), convention, indent)
    }
  }
}

spec fn shows_code_in(comment: Str, text: Str, convention: Convention, indent: Str) -> Bool {
  opaque

  if not (texts.elements_of(text, :full, convention) returns _) { return true }
  every element in texts.elements_of(text, :full, convention) {
    if element is :code(example) and not example.code.is_blank() {
      shows_code_block(comment, characters.split_lines(example.code), convention, indent)
    }
  }
}

spec fn shows_code_block(comment: Str, code: [Text], convention: Convention, indent: Str) -> Bool {
  opaque

  any block in convention.blocks.code {
    any lines: List<Text>, margin: Text {
      is_code(lines, code, block, margin)
        and layouts.shows_lines(comment, lines, convention.forms, indent)
    }
  }
}

spec fn has_item(blocks: [Block], item: List<Block>?) -> Bool {
  item is some(run) and has_run(blocks, run)
}

spec fn has_every_item(
  blocks: [Block],
  signature: Signature,
  docs: Docs,
  convention: Convention,
) -> Bool {
  opaque

  every topic: Topic {
    if outline.is_written(topic, docs) and has_section(topic, signature, convention) {
      has_item(blocks, item_about(topic, signature, docs, convention))
    }
  }
}

pub spec fn warns_of_altered(
  warnings: [Warning],
  signature: Signature,
  docs: Docs,
  convention: Convention,
) -> Bool {
  every topic: Topic {
    if outline.is_written(topic, docs)
        and has_section(topic, signature, convention)
        and is_altered(topic, docs, convention) {
      warnings.has(:altered(topic))
    }
  }
}

spec fn is_altered(topic: Topic, docs: Docs, convention: Convention) -> Bool {
  opaque

  match topic {
    :example(index) => docs.examples.get(index) is some(example)
      and examples.write(example, convention.examples.blocks) is some(code)
      and code.is_altered
    :reference(_) => false
    else => texts.elements_of(docs.prose(topic), :full, convention)
      .any(each => texts.is_altered(each, convention))
  }
}

pub fn write(signature: Signature, docs: Docs, convention: Convention) -> Body {
  claim if succeeds {
    has_run(result.blocks, parameter_items(signature, docs, convention))
  }

  claim if succeeds { has_every_item(result.blocks, signature, docs, convention) }
  claim if succeeds {
    warns_of_altered(result.warnings, signature, docs, convention)
  }

  var body = Body {}, follows_compact = false, last_list: ListKind? = none
  for part, section in convention.sections {
    invariant _rest.has(:parameters)
      or has_run(body.blocks, parameter_items(signature, docs, convention))
    invariant every topic: Topic {
      if outline.is_written(topic, docs)
          and outline.place_of(topic, signature) is some((home, _))
          and convention.sections.has(home)
          and not _rest.has(home) {
        has_item(body.blocks, item_about(topic, signature, docs, convention))
          and (not is_altered(topic, docs, convention) or body.warnings.has(:altered(topic)))
      }
    }

    entries = outline.entries(part, signature, docs)
    if entries.is_empty() { continue }
    writer = ItemWriter { convention, section, signature }
    items = writer.items(entries, docs, is_spaced: part is :examples and not section.is_compact)

    spec before = body.blocks
    if not body.blocks.is_empty() and not (follows_compact and section.is_compact) {
      body.blocks.push(:line(""))
    }

    follows_compact = section.is_compact
    body.blocks.append(section.heading.map(line => Block.line(line)))
    if last_list is not none and items.first_list == last_list {
      body.blocks.append(list_separator(section, convention))
    }

    last_list = items.last_list
    spec added = items.blocks
    proof runs.in_middle(body.blocks, added, [])
    body.blocks.append(take items.blocks)
    body.warnings.append(take items.warnings)
    proof runs_inside(added, body.blocks)
    proof runs_remain(before, body.blocks)
  }

  body
}

// Keeps a list that starts this section from being drawn into one that ends the last. A heading or
// a tag would part them anyway.
fn list_separator(section: Section, convention: Convention) -> List<Block> {
  lists = convention.blocks.lists else return []
  is_bare = section.heading.is_empty() and (section.block_item else section.item).open.is_blank()
  if is_bare { lists.separator.map(line => Block.line(line)) } else { [] }
}

// Its methods return none for content that the convention has no way to write.
type ItemWriter { convention: read Convention, section: read Section, signature: read Signature }

// An item's text once it's been read, and the markup that goes around it.
type Draft { wrapper: Wrapper, elements: List<Element> }

// All of a section's items, and the kinds of list that their texts start and end with.
type Items {
  blocks: List<Block> = [],
  warnings: List<Warning> = [],
  first_list: ListKind? = none,
  last_list: ListKind? = none,
}

spec fn ItemWriter.blocks_for(self, entry: Entry, docs: Docs) -> List<Block>? {
  opaque

  draft = try @draft(entry, docs.prose(entry.topic))
  match entry.topic {
    :example(index) => {
      example = try docs.examples.get(index)
      @example(draft, (try examples.write(example, @convention.examples.blocks)).lines)
    }
    :reference(index) => @reference(draft, (try docs.references.get(index)).target)
    else => @text_writer().write(draft.wrapper, draft.elements)?.blocks
  }
}

spec fn ItemWriter.blocks_for_all(self, entries: [Entry], docs: Docs) -> [Block] {
  entries.flat_map(entry => @blocks_for(entry, docs) else [])
}

spec fn ItemWriter.warns_of(self, entries: [Entry], docs: Docs, warnings: [Warning]) -> Bool {
  every entry in entries {
    if is_altered(entry.topic, docs, @convention) { warnings.has(:altered(entry.topic)) }
  }
}

fn ItemWriter.items(self, entries: [Entry], docs: Docs, is_spaced: Bool) -> Items {
  claim if succeeds { @warns_of(entries, docs, result.warnings) }
  claim if succeeds and not is_spaced { identical(result.blocks, @blocks_for_all(entries, docs)) }
  claim if succeeds {
    every entry in entries { has_item(result.blocks, @blocks_for(entry, docs)) }
  }

  var items = Items {}
  for index, entry in entries {
    // Each item stays whole, since blocks are only ever added after it.
    invariant every done in entries[..index] { has_item(items.blocks, @blocks_for(done, docs)) }

    draft = @draft(entry, docs.prose(entry.topic)) else fail Problem.unwritable(entry.topic)
    if index == 0 { items.first_list = structure.first_list(draft.elements) }
    items.last_list = structure.last_list(draft.elements)

    spec before = items.blocks
    if index > 0 and is_spaced { items.blocks.push(:line("")) }
    item = @item(entry, draft, docs, edit items.warnings) else fail Problem.unwritable(entry.topic)
    proof runs.in_middle(items.blocks, item, [])
    items.blocks.append(item)
    proof runs_remain(before, items.blocks)
  }

  items
}

// This is the only place where a text is read.
fn ItemWriter.draft(self, entry: Entry, text: Str) -> Draft? {
  claim if result is some(draft) {
    draft.elements == texts.elements_of(text, entry.topic.syntax(), @convention)
  }

  passage = structure.read(text, entry.topic.syntax())
  type_name = @type_to_write(entry, passage)
  elements = texts.supported(take passage.elements, @convention)
  Draft { wrapper: try @wrapper(entry, type_name, elements), elements }
}

fn ItemWriter.item(
  self,
  entry: Entry,
  draft: Draft,
  docs: Docs,
  edit warnings: List<Warning>,
) -> List<Block>? {
  proved require identical(@draft(entry, docs.prose(entry.topic)), draft)
  claim if result is not none { identical(result, @blocks_for(entry, docs)) }
  claim (old warnings).is_prefix_of(warnings)
  claim if result is not none and is_altered(entry.topic, docs, @convention) {
    warnings.has(:altered(entry.topic))
  }

  match entry.topic {
    :example(index) => {
      code = try examples.write(docs.examples[index], @convention.examples.blocks)
      if code.is_altered { warnings.push(:altered(entry.topic)) }
      @example(draft, code.lines)
    }
    :reference(index) => @reference(draft, docs.references[index].target)
    else => {
      written = try @text_writer().write(draft.wrapper, draft.elements)
      if written.is_altered { warnings.push(:altered(entry.topic)) }
      written.blocks
    }
  }
}

fn ItemWriter.reference(self, note: Draft, target: Target) -> List<Block>? {
  @text_writer().write(note.wrapper.around(try @link(target)), note.elements)?.blocks
}

fn ItemWriter.example(self, caption: Draft, code: [Text]) -> List<Block>? {
  claim if result is some(item) {
    any lines: List<Text> {
      examples.is_indented(lines, code, @section.indent)
        and has_run(item, lines.map(line => Block.line(line)))
    }
  }

  opening = Wrapper { open: caption.wrapper.open }
  heading = if not caption.elements.is_empty() {
    (try @text_writer()
      .write(opening.around(@convention.examples.caption), caption.elements)).blocks
  } else if not opening.open.is_blank() {
    texts.surround([], opening)
  } else {
    List<Block>()
  }

  indented = code.map(line => examples.indented(line, @section.indent))
  closing = caption.wrapper.close.lines().map(line => Block.line(line))
  proof runs.in_middle(heading, indented.map(line => Block.line(line)), closing)
  heading + indented.map(line => Block.line(line)) + closing
}

fn ItemWriter.wrapper(self, entry: Entry, type_name: Text?, elements: [Element]) -> Wrapper? {
  name = if entry.topic is :error(_) {
    try @escape_type(entry.name)
  } else {
    try escape_name(entry.name, @convention.name_escapes)
  }

  if @section.typed_item is some(typed) and type_name is some(known) {
    typed.fill([("name", name), ("type", try @escape_type(known))])
  } else if @section.block_item is some(item) and texts.starts_with_block(elements) {
    item.fill([("name", name)])
  } else {
    @section.item.fill([("name", name)])
  }
}

fn ItemWriter.type_to_write(self, entry: Entry, passage: Passage) -> Text? {
  if @section.typed_item is none { return none }
  if not entry.type_name.is_blank() { return entry.type_name }
  pair = try @convention.type_brackets
  if entry.topic is not :parameter(_) | :returns { return none }
  if @text_writer().vocabulary().has_once_spelled(passage, pair.open) {
    pair.any_type
  } else {
    none
  }
}

fn ItemWriter.escape_type(self, type_name: Str) -> Text? {
  claim if result is some(written) and @convention.type_brackets is some(pair) {
    brackets.are_paired(written.bytes, pair) and brackets.hides_no_bracket(written.bytes, pair)
  }

  escaped = try escape_name(type_name, @convention.name_escapes)
  if @convention.type_brackets is some(pair) and not pair.can_hold(escaped) { return none }
  escaped
}

fn ItemWriter.link(self, target: Target) -> Wrapper? {
  match target {
    :symbol(name) => if name.is_blank() { none } else { fill_link(@convention.symbol_link, name) }
    :url(url) => @url_link(try urls.encode(url.trim()))
  }
}

fn ItemWriter.url_link(self, url: Str) -> Wrapper? {
  if fill_link(@convention.url_link, url) is some(link) { return link }
  label = try markup.escape_content(url, @convention.prose.escapes)
  fill_link(try @convention.labeled_url_link, url, [("label", label)])
}

fn fill_link(link: Quoting, target: Str, others: [(Text, Text)] = []) -> Wrapper? {
  escaped = try escape_name(target, link.escapes)
  Wrapper { open: link.open, close: link.close }.fill([("target", escaped)] + others)
}

// A type or a symbol may have been written over several lines.
fn escape_name(name: Str, escapes: [Escape]) -> Text? {
  markup.escape_content(unicode.words(name).join(" "), escapes, starts_line: true)
}

fn ItemWriter.text_writer(self) -> TextWriter {
  TextWriter { convention: @convention, section: @section, signature: @signature }
}
