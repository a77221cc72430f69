// Cuts an ancestor's prose into its mentions and the text between them, and so rebuilds its lines.

import unicode
import ./characters
import ./marks
import ./masking { MaskedCode }
import ./mentions
import ./prose { Syntax }
import ./renamings { Renaming }
import ./structure

pub type Piece =
  | mention(name: Text, is_ambiguous: Bool)
  | other(words: Text, old_names: List<Text>)  // It's never renamed, though it may have old names.
  | kept(Text)                                 // A URL or some markup, in which nothing is a name.

// Each paragraph is put on one line, and indented by a space for each item that it's in.
pub fn cut(text: Str, syntax: Syntax, renaming: Renaming) -> List<Piece> {
  var pieces = List<Piece>(), margin = "", marker = ""
  for element in structure.read(text, syntax).elements {
    match element {
      :paragraph(words, _) => {
        if not pieces.is_empty() { pieces.push(:kept("\n\n")) }
        if not marker.is_empty() {
          pieces.push(:kept(margin + replace(edit marker, "")))
          margin.push(' ')
        } else if syntax is :full {
          pieces.push(:kept(margin + marks.for_paragraph(words)))
        }

        add_spans(edit pieces, words, syntax, renaming)
      }
      :code(example) => {
        fence = margin + prose.fence_for(example.code)
        lines = characters.split_lines(example.code).map(line => "{margin}{line}\n")
        pieces.push(:kept("\n{fence}{example.language}\n"))
        pieces.push(:other(lines.join(""), renaming.old_names_in_code(example.code)))
        pieces.push(:kept(fence))
      }
      :item_start(kind, _) => marker = kind.first_marker
      :item_end(_) => _ = margin.pop()
      :list_start(_) | :list_end(_) => {}
    }
  }

  pieces
}

// allow(may-not-terminate): It only recurses for a label, which has no links.
fn add_spans(edit pieces: List<Piece>, text: Str, syntax: Syntax, renaming: Renaming) {
  for span in prose.spans(text, syntax) {
    match span {
      :plain(words) => pieces.push(:other(words, renaming.old_names_in(masking.mask_words(words))))
      :code(fence, source) => add_code(edit pieces, fence, source, renaming)
      :link(label, url) => {
        pieces.push(:kept("["))
        add_spans(edit pieces, label, :simple, renaming)
        pieces.push(:kept("]({url})"))
      }
      :address(url) => pieces.push(:kept(url))
    }
  }
}

fn add_code(edit pieces: List<Piece>, fence: Str, source: Str, renaming: Renaming) {
  // If it's the whole name of one of the heir's parameters, that needs its warning.
  was_one_name = mentions.is_one_name(source, word => renaming.is_ancestors(word))
  inside: List<Piece> = if was_one_name and not renaming.is_heirs(unicode.trim(source)) {
    [:other(source, renaming.old_names_in(source))]
  } else {
    cut_at_mentions(source, renaming)
  }

  pieces.push(:kept(fence))
  if source.has('-') {
    renamed = as_renamed(inside, renaming)
    pieces.push(:kept(marks.for_code(renamed, was_one_name, word => renaming.is_heirs(word))))
  }

  pieces.append(inside)
  pieces.push(:kept(fence))
}

fn cut_at_mentions(source: Str, renaming: Renaming) -> List<Piece> {
  code = MaskedCode(source)
  var pieces = List<Piece>(), done = 0
  for mention in renaming.mentions_in(code) {
    old_names = renaming.old_names_in(code.masked[done..mention.start])
    pieces.push(:other(source[done..mention.start], old_names))
    pieces.push(:mention(source[mention.start..mention.end], mention.is_ambiguous))
    done = mention.end
  }

  pieces.push(:other(source[done..], renaming.old_names_in(code.masked[done..])))
  pieces
}

fn as_renamed(pieces: [Piece], renaming: Renaming) -> Text {
  var text = ""
  for piece in pieces {
    match piece {
      :mention(name, _) if renaming.fate(name) is some(:matched(new_name)) => text.add(new_name)
      :mention(words, _) | :other(words, _) | :kept(words) => text.add(words)
    }
  }

  text
}
