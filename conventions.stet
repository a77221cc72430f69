// Describes how a language and its documentation tool write comments. presets.stet has several
// finished descriptions, which you can use, change or learn from.

pub module

import ./src/brackets
import ./src/declarations
import ./src/escaping
import ./src/forms
import ./src/markup

pub data Convention {
  // The first form that's safe for the content is used.
  forms: List<Form>,
  prose: ProseStyle = ProseStyle {},
  blocks: BlockStyle = BlockStyle {},
  examples: ExampleStyle = ExampleStyle {},

  // Inline code that's just one of these terms is written as its spelling, unless that's blank.
  spellings: Map<Text, Text> = Map(),

  // These go around a reference's note. The escapes apply to its $target.
  symbol_link: Quoting = Quoting { open: "$target " },
  url_link: Quoting = Quoting { open: "$target " },

  // This is used instead for a URL that url_link refuses. Its $label is the URL, escaped as prose.
  labeled_url_link: Quoting? = none,

  // These apply to each $name and $type in a section's markup.
  name_escapes: List<Escape> = [],

  // Set this if the tool reads a $type, and an error's $name, between brackets. One whose own
  // brackets don't pair up, or that would escape a bracket, is then refused.
  type_brackets: TypeBrackets? = none,

  // Sections are written in this order. A part that isn't here is left out, with a warning.
  sections: Map<Part, Section>,
}

// How one part of the documentation is written. Its wrappers may have line breaks.
pub data Section {
  // Lines that come before the first item.
  heading: List<Text> = [],

  // This goes around each item. $name is the parameter, type parameter or error that it's about.
  item: Wrapper = Wrapper {},

  // This is used instead for a parameter or a result whose $type is known, or is the any_type.
  typed_item: Wrapper? = none,

  // Otherwise this is used instead if the text starts with a list or a code block.
  block_item: Wrapper? = none,

  // This starts each of an item's lines after the first.
  indent: Text = "",

  // This is used instead if the text has a list or a code block.
  block_indent: Text? = none,

  // This goes around each of an item's paragraphs after the first. The default is a blank line.
  paragraph: Wrapper = Wrapper { open: "\n" },

  // There's a blank line between two sections, unless both are compact.
  is_compact: Bool = false,
}

// How the lists and code blocks in prose are written.
pub data BlockStyle {
  // Without this, each item is written as a paragraph of plain words.
  lists: ListStyle? = none,

  // Code is written in the first of these that can hold it, or as plain words if there are none.
  code: List<CodeBlock> = [],

  // Whether a blank line comes before each list and each code block.
  is_spaced: Bool = false,
}

pub data ListStyle {
  bullets: ListMarkup,
  numbers: ListMarkup,

  // Whether an item's later lines are indented to stand under its text.
  is_hanging: Bool = false,

  // This goes around each of an item's paragraphs after the first. The default is a blank line.
  paragraph: Wrapper = Wrapper { open: "\n" },

  // These lines part two lists of the same kind, where one ends a section and the other starts the
  // next, and there's no heading or tag between them.
  separator: List<Text> = [],
}

pub data ListMarkup {
  // The lines before and after the items.
  around: Wrapper = Wrapper {},

  // This goes around each item. In its opening, $number counts them from 1.
  item: Wrapper,
}

// An example is written as its section's item, which holds the caption and then the code.
pub data ExampleStyle {
  // This is only written if there's a caption.
  caption: Wrapper = Wrapper {},

  // The code is written in the first of these that can hold it, or in none if it's blank.
  blocks: List<CodeBlock> = [CodeBlock {}],
}

pub data CodeBlock {
  // The lines before and after the code. $language is the example's, and $fence is a run of at
  // least three backticks that's longer than any in the code.
  open: List<Text> = [],
  close: List<Text> = [],
  indent: Text = "",
  escapes: List<Escape> = [],

  // This is the $language of code that has none.
  default_language: Text = "",

  // Whether a reader sees the escapes, and not the text that they stand for.
  is_lossy: Bool = false,
}

pub type Part = declarations.Part

pub type Form = forms.Form
pub type Shape = forms.Shape
pub type Marker = forms.Marker

pub type ProseStyle = markup.ProseStyle
pub type LinkStyle = markup.LinkStyle
pub type Wrapper = markup.Wrapper
pub type Quoting = markup.Quoting
pub type TypeBrackets = brackets.TypeBrackets

pub type Escape = escaping.Escape
pub type Pattern = escaping.Pattern
pub type Position = escaping.Position

// Makes an escape from each pair of a text and its replacement.
pub fn replacing(pairs: [(Pattern, Text)], at: Position = :anywhere) -> List<Escape> {
  pairs.map(((text, replacement)) => Escape { text, replacement, at })
}

// Makes escapes for texts that there's no way to write.
pub fn refusing(texts: [Pattern], at: Position = :anywhere) -> List<Escape> {
  texts.map(text => Escape { text, at })
}
