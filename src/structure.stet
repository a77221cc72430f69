// Reads how a text is built from paragraphs and lists.

import ./characters
import ./prose { Syntax }

pub table ListKind | first_marker: Str {
  bullets          | "- "
  numbers          | "1. "
}

// Lists nest to any depth, so a text is a flat run of these and not a tree. Each start has its end,
// and each item begins with a paragraph.
pub type Element =
  | paragraph(text: Text, syntax: Syntax)  // The text is one line.
  | list_start(ListKind)
  | item_start(kind: ListKind, number: Int)
  | item_end(ListKind)
  | list_end(ListKind)

pub fn read(text: Str, syntax: Syntax = :full) -> List<Element> {
  if syntax is not :full {
    return prose.paragraphs(text).map(paragraph => Element.paragraph(paragraph, syntax))
  }

  var reader = Reader {}
  for line in characters.split_lines(text) { reader.add_line(line) }
  reader.close_lists(0)
  reader.elements
}

// An item that later lines may still belong to.
type OpenItem { indent: Int, kind: ListKind, number: Int }

// The open items are listed from the outermost, so their indents rise.
type Reader { elements: List<Element> = [], paragraph: Text = "", items: List<OpenItem> = [] }

fn Reader.add_line(edit self, line: Str) {
  if line.is_blank() { return @end_paragraph() }

  indent = indent_of(line)
  depth = @depth_at(indent)
  text = line.trim()
  if item_in(text, is_numbering: @items.get(depth)?.kind == :numbers) is some((kind, rest)) {
    @start_item(depth, indent, kind)
    @paragraph.add(rest)
  } else {
    if @paragraph.is_empty() { @close_lists(depth) } else { @paragraph.push(' ') }
    @paragraph.add(text)
  }
}

// Returns how many of the open items a line with this indent belongs to.
fn Reader.depth_at(self, indent: Int) -> Int {
  @items.partition_point(item => item.indent < indent)
}

fn Reader.start_item(edit self, depth: Int, indent: Int, kind: ListKind) {
  var number = 1
  if @items.get(depth) is some(sibling) and sibling.kind == kind { number += sibling.number }
  if number == 1 {
    @close_lists(depth)
    @elements.push(:list_start(kind))
  } else {
    @close_lists(depth + 1)
    _ = @items.pop()
    @elements.push(:item_end(kind))
  }

  @items.push(OpenItem { indent, kind, number })
  @elements.push(:item_start(kind, number))
}

fn Reader.end_paragraph(edit self) {
  if not @paragraph.is_empty() {
    @elements.push(:paragraph(replace(edit @paragraph, ""), :full))
  }
}

// Ends the paragraph, and all but this many of the lists.
fn Reader.close_lists(edit self, depth: Int) {
  @end_paragraph()
  while @items.size > depth and @items.pop() is some(item) {
    @elements.push(:item_end(item.kind))
    @elements.push(:list_end(item.kind))
  }
}

const tab_size = 4
const indent_characters = ascii_set(" \t")
const digits = ascii_set("0123456789")

fn indent_of(line: Str) -> Int {
  line.bytes[..line.skip(0, indent_characters)].sum(byte => if byte == '\t' { tab_size } else { 1 })
}

// Returns the kind of item that a trimmed line is, and its text.
fn item_in(line: Str, is_numbering: Bool) -> (ListKind, Str)? {
  (marker, some(text)) = line.cut(' ') else return none
  if text.is_blank() { return none }
  if marker == "-" or marker == "*" { return (:bullets, text.trim()) }

  number = try marker.strip_suffix(".")
  is_number = not number.is_empty() and number.skip(0, digits) == number.size
  if number == "1" or (is_numbering and is_number) { (:numbers, text.trim()) } else { none }
}

// Makes each item a paragraph that starts with its marker.
pub fn without_lists(elements: [Element]) -> List<Element> {
  var flat = List<Element>(), marker = ""
  for element in elements {
    match element {
      :paragraph(text, syntax) => flat.push(:paragraph(replace(edit marker, "") + text, syntax))
      :item_start(:bullets, _) => marker = "- "
      :item_start(:numbers, number) => marker = "{number}. "
      :list_start(_) | :item_end(_) | :list_end(_) => {}
    }
  }

  flat
}

// Once its lines are joined, a paragraph may look like an item, as "-" and "a" do. This goes before
// it, so that it's read as a paragraph again. A word that's only a wide space is never written.
pub fn shield(paragraph: Str) -> Str {
  if item_in(paragraph, is_numbering: true) is none { "" } else { "\u{a0} " }
}
