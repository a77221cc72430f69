// Reads how a text is built from paragraphs, lists and code blocks.

import ./characters
import ./declarations { Example }
import ./examples
import ./prose { Syntax }

pub table ListKind | first_marker: Str {
  bullets          | "- "
  numbers          | "1. "
}

// Lists nest to any depth, so a text is a flat run of these and not a tree. Each start has its end,
// and each item begins with a paragraph.
pub type Element =
  | paragraph(text: Text, syntax: Syntax)  // The text is one line.
  | code(Example)                          // It isn't blank, and has no caption.
  | list_start(ListKind)
  | item_start(kind: ListKind, number: Int)
  | item_end(ListKind)
  | list_end(ListKind)

// A text that's been read. Apart from whitespace, all of it is in its elements or its markers.
pub data Passage {
  source: Str,
  elements: List<Element>,

  // The markers of its items and the fences of its code blocks, as they were written.
  markers: Text = "",
}

pub fn read(text: Str, syntax: Syntax = :full) -> Passage {
  if syntax is not :full {
    elements = prose.paragraphs(text).map(paragraph => Element.paragraph(paragraph, syntax))
    return Passage { source: text, elements }
  }

  lines = characters.split_lines(text)
  longest = longest_closing_fences(lines)
  var reader = Reader {}, at = 0
  while at < lines.size {
    if fence_in(lines[at]) is some(fence) and fence.size <= longest[at + 1] {
      inside = lines[at + 1..].find_where(line => closing_size(line) >= fence.size)
        else panic("a later fence is long enough")
      reader.add_fenced(lines[at..at + inside + 2], fence.language)
      at += inside + 2
    } else {
      reader.add_line(lines[at])
      at += 1
    }
  }

  reader.close_lists(0)
  Passage { source: text, elements: take reader.elements, markers: take reader.markers }
}

type Fence { size: Int, language: Str }

fn fence_in(line: Str) -> Fence? {
  text = line.trim()
  size = text.skip(0, "`")
  language = text[size..].trim()
  if size >= 3 and examples.is_language(language) { Fence { size, language } } else { none }
}

// Returns the size of the longest fence that this line can close, which is 0 for most lines.
fn closing_size(line: Str) -> Int {
  if fence_in(line) is some(fence) and fence.language.is_empty() { fence.size } else { 0 }
}

// Lists the longest closing fence from each line on, so that an unclosed one needs no search.
fn longest_closing_fences(lines: [Text]) -> List<Int> {
  var longest = List.filled(lines.size + 1, 0)
  for at, line in reverse lines { longest[at] = max(closing_size(line), longest[at + 1]) }
  longest
}

// An item that later lines may still belong to.
type OpenItem { indent: Int, kind: ListKind, number: Int }

// The open items are listed from the outermost, so their indents rise.
type Reader {
  elements: List<Element> = [],
  markers: Text = "",
  paragraph: Text = "",
  items: List<OpenItem> = [],
}

fn Reader.add_line(edit self, line: Str) {
  if line.is_blank() { return @end_paragraph() }

  indent = indent_of(line)
  depth = @depth_at(indent)
  text = line.trim()
  if item_in(text, is_numbering: @items.get(depth)?.kind == :numbers) is some((kind, rest)) {
    @start_item(depth, indent, kind)
    @markers.add(text[..text.size - rest.size])
    @paragraph.add(rest)
  } else {
    if @paragraph.is_empty() { @close_lists(depth) } else { @paragraph.push(' ') }
    @paragraph.add(text)
  }
}

// The first and last of these lines are fences.
fn Reader.add_fenced(edit self, lines: [Text], language: Str) {
  indent = indent_of(lines[0])
  code = lines[1..lines.size - 1].map(line => without_indent(line, indent) + "\n").join("")
  if code.is_blank() {
    for line in lines { @add_line(line) }
  } else {
    @close_lists(@depth_at(indent))
    @markers.add(lines[0])
    @elements.push(:code(Example { code, language }))
  }
}

// Returns how many of the open items a line with this indent belongs to.
fn Reader.depth_at(self, indent: Int) -> Int {
  @items.partition_point(item => item.indent < indent)
}

fn Reader.start_item(edit self, depth: Int, indent: Int, kind: ListKind) {
  var number = 1
  if @items.get(depth) is some(sibling) and sibling.kind == kind { number += sibling.number }
  if number == 1 {
    @close_lists(depth)
    @elements.push(:list_start(kind))
  } else {
    @close_lists(depth + 1)
    _ = @items.pop()
    @elements.push(:item_end(kind))
  }

  @items.push(OpenItem { indent, kind, number })
  @elements.push(:item_start(kind, number))
}

fn Reader.end_paragraph(edit self) {
  if not @paragraph.is_empty() {
    @elements.push(:paragraph(replace(edit @paragraph, ""), :full))
  }
}

// Ends the paragraph, and all but this many of the lists.
fn Reader.close_lists(edit self, depth: Int) {
  @end_paragraph()
  while @items.size > depth and @items.pop() is some(item) {
    @elements.push(:item_end(item.kind))
    @elements.push(:list_end(item.kind))
  }
}

const tab_size = 4
const indent_characters = ascii_set(" \t")
const digits = ascii_set("0123456789")

fn width_of(space: u8) -> Int {
  if space == '\t' { tab_size } else { 1 }
}

fn indent_of(line: Str) -> Int { line.bytes[..line.skip(0, indent_characters)].sum(width_of) }

// Takes off up to this much indent. What's left of a tab becomes spaces.
fn without_indent(line: Str, indent: Int) -> Text {
  var at = 0, removed = 0
  while removed < indent and line.get(at) is some(' ' | '\t') {
    removed += width_of(line[at])
    at += 1
  }

  " ".repeat(max(removed - indent, 0)) + line[at..]
}

// Returns the kind of item that a trimmed line is, and its text.
fn item_in(line: Str, is_numbering: Bool) -> (ListKind, Str)? {
  (marker, some(text)) = line.cut(' ') else return none
  if text.is_blank() { return none }
  if marker == "-" or marker == "*" { return (:bullets, text.trim()) }

  number = try marker.strip_suffix(".")
  is_number = not number.is_empty() and number.skip(0, digits) == number.size
  if number == "1" or (is_numbering and is_number) { (:numbers, text.trim()) } else { none }
}

// Returns the kind of list that a text starts with, if it does.
pub fn first_list(elements: [Element]) -> ListKind? {
  if elements.first() is some(:list_start(kind)) { kind } else { none }
}

// The same for its end.
pub fn last_list(elements: [Element]) -> ListKind? {
  if elements.last() is some(:list_end(kind)) { kind } else { none }
}

// Whether a trimmed line could be read as an item or a fence, in some text or other.
pub fn may_open_block(line: Str) -> Bool {
  item_in(line, is_numbering: true) is not none or fence_in(line) is not none
}

// Makes each item a paragraph that starts with its marker.
pub fn without_lists(elements: [Element]) -> List<Element> {
  claim every element in elements {
    if element is :code(_) { result.has(element) }
  }

  var flat = List<Element>(), marker = ""
  for element in elements {
    match element {
      :paragraph(text, syntax) => flat.push(:paragraph(replace(edit marker, "") + text, syntax))
      :code(_) => flat.push(element)
      :item_start(:bullets, _) => marker = "- "
      :item_start(:numbers, number) => marker = "{number}. "
      :list_start(_) | :item_end(_) | :list_end(_) => {}
    }
  }

  flat
}

// Makes paragraphs of each code block's words.
pub fn without_code(elements: [Element]) -> List<Element> {
  elements.flat_map(element => {
    if element is :code(example) { read(example.code, :literal).elements } else { [element] }
  })
}
