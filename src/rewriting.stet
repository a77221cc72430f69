// Rewrites prose about one signature so that it speaks of another.

import unicode
import ./characters
import ./declarations { Signature }
import ./masking { MaskedCode, mask_lines }
import ./mentions { Names }
import ./prose { Syntax }
import ./structure
import ./word_edges

part proofs/rewriting

// What becomes of a name when the text that has it is inherited.
type Fate =
  | matched(Text)  // The heir has this name at that position. It may be the same name.
  | dropped        // The heir has no parameter at that position, or no name for it.
  | captured       // It wasn't a parameter, but it looks like one of the heir's.
  | stem           // It's an old name without its punctuation, as kwargs is of **kwargs.

// Any of the ancestor's names may also be one of the heir's, at the same position or another.
type Role { fate: Fate, is_heirs: Bool = false }

pub type Renaming { names: Names<Role> }

// What the heir calls the thing that has this name in the ancestor, or none if it has no such
// thing. A name that's both a parameter's and a type parameter's means the parameter.
spec fn current_name(name: Str, ancestor: Signature, heir: Signature) -> Text? {
  if ancestor.parameters.find_last_where(each => each.name == name) is some(position) {
    parameter = try heir.parameters.get(position)
    if parameter.name == "" { none } else { parameter.name }
  } else if ancestor.type_parameters.find_last_where(each => each == name) is some(position) {
    type_parameter = try heir.type_parameters.get(position)
    if type_parameter == "" { none } else { type_parameter }
  } else {
    name
  }
}

spec fn Renaming.new_name(self, name: Str) -> Text? {
  match @fate(name) {
    some(:matched(new_name)) => new_name
    some(:dropped) => none
    some(:captured | :stem) | none => name
  }
}

// Matches the parameters of two signatures by position, and likewise their type parameters.
pub fn Renaming.new(ancestor: Signature, heir: Signature) -> Renaming {
  claim every name: Text { result.new_name(name) == current_name(name, ancestor, heir) }

  var roles = Map<Text, Role>()
  for name in heir.type_parameters + heir.parameter_names() {
    invariant every other: Text { roles.get(other)?.fate is none | some(:captured) }

    roles[name] = Role { fate: :captured, is_heirs: true }
  }

  prove every name: Text {
    ancestor.parameter_names().find_last_where(each => each == name)
      == ancestor.parameters.find_last_where(each => each.name == name)
  }

  match_positions(edit roles, ancestor.type_parameters, heir.type_parameters)
  match_positions(edit roles, ancestor.parameter_names(), heir.parameter_names())
  add_stems(edit roles, ancestor.type_parameters + ancestor.parameter_names())
  Renaming { names: Names(roles) }
}

spec fn fate_by_position(name: Str, old_names: [Text], new_names: [Text]) -> Fate? {
  position = try old_names.find_last_where(each => each == name)
  if position < new_names.size and new_names[position] != "" {
    :matched(new_names[position])
  } else {
    :dropped
  }
}

fn match_positions(edit roles: Map<Text, Role>, old_names: [Text], new_names: [Text]) {
  claim every name: Text {
    roles.get(name)?.fate
      == (fate_by_position(name, old_names, new_names) else (old roles).get(name)?.fate)
  }

  for position, name in old_names {
    invariant every other: Text {
      roles.get(other)?.fate
        == (fate_by_position(other, old_names[..position], new_names)
          else (old roles).get(other)?.fate)
    }

    fate: Fate = if new_names.get(position) is some(new_name) and not new_name.is_empty() {
      :matched(new_name)
    } else {
      :dropped
    }

    roles.get_or_insert(name, Role { fate: :dropped }).fate = fate
  }
}

fn add_stems(edit roles: Map<Text, Role>, old_names: [Text]) {
  claim every name: Text {
    roles.get(name)?.fate == (old roles).get(name)?.fate
      or (not (old roles).has(name) and roles.get(name)?.fate == :stem)
  }

  for name in old_names {
    stem = unicode.trim_where(name, char => not word_edges.is_name_char(char))
    if is_outdated(roles, name) and not roles.has(stem) { roles[stem] = Role { fate: :stem } }
  }
}

fn is_outdated(roles: Map<Text, Role>, name: Str) -> Bool {
  match roles.get(name)?.fate {
    some(:matched(new_name)) => new_name != name
    some(:dropped | :stem) => true
    some(:captured) | none => false
  }
}

fn Renaming.fate(self, name: Str) -> read Fate? { @names.meanings.get(name)?.fate }

fn Renaming.is_ancestors(self, name: Str) -> Bool { @fate(name) is some(:matched(_) | :dropped) }

fn Renaming.is_heirs(self, name: Str) -> Bool { @names.meanings.get(name)?.is_heirs else false }

pub data Renamed {
  text: Text = "",

  // Parameters that the text mentions and the heir doesn't have.
  dropped: Set<Text> = Set(),

  // Names that were left alone and may now be misread, or were changed and may not be parameters.
  doubtful: Set<Text> = Set(),
}

spec fn Renaming.rewritten(self, piece: Piece) -> Text? {
  match piece {
    :mention(name, _) => @new_name(name)
    :other(words, _) | :kept(words) => words
  }
}

// Each mention in the original has its current name, and the text between them is kept.
pub spec fn is_renamed(
  renamed: Str,
  original: Str,
  syntax: Syntax,
  ancestor: Signature,
  heir: Signature,
) -> Bool {
  opaque

  if not (Renaming.new(ancestor, heir).pieces(original, syntax) returns _) { return false }
  pieces = Renaming.new(ancestor, heir).pieces(original, syntax)
  pieces.all(piece => current_text(piece, ancestor, heir) is not none)
    and renamed.bytes
      == pieces.flat_map(piece => (current_text(piece, ancestor, heir) else "").bytes)
}

spec fn current_text(piece: Piece, ancestor: Signature, heir: Signature) -> Text? {
  match piece {
    :mention(name, _) => current_name(name, ancestor, heir)
    :other(words, _) | :kept(words) => words
  }
}

// The same, by this renaming's own table of names.
pub spec fn Renaming.rewrites(self, original: Str, renamed: Str, syntax: Syntax) -> Bool {
  @pieces(original, syntax) returns _
    and @pieces(original, syntax).all(piece => @rewritten(piece) is not none)
    and renamed.bytes
      == @pieces(original, syntax).flat_map(piece => (@rewritten(piece) else "").bytes)
}

// Renames all the mentions at once, so two parameters can swap names.
pub fn Renaming.apply(self, text: Str, syntax: Syntax = :full) -> Renamed {
  claim result.dropped.is_empty()
    == @pieces(text, syntax).all(piece => @rewritten(piece) is not none)
  claim if result.dropped.is_empty() { @rewrites(text, result.text, syntax) }

  var renamed = Renamed {}
  pieces = @pieces(text, syntax)
  for index, piece in pieces {
    invariant renamed.dropped.is_empty()
      == pieces[..index].all(each => @rewritten(each) is not none)
    invariant if renamed.dropped.is_empty() {
      renamed.text.bytes == pieces[..index].flat_map(each => (@rewritten(each) else "").bytes)
    }

    @add_piece(edit renamed, piece)
  }

  renamed
}

fn Renaming.add_piece(self, edit renamed: Renamed, piece: Piece) {
  match piece {
    :mention(name, is_ambiguous) => @add_mention(edit renamed, name, is_ambiguous)
    :other(words, masked) => {
      renamed.text.add(words)
      renamed.doubtful.add_all(@old_names_in(masked))
    }
    :kept(words) => renamed.text.add(words)
  }
}

fn Renaming.add_mention(self, edit renamed: Renamed, name: Str, is_ambiguous: Bool) {
  match @fate(name) {
    some(:matched(new_name)) => {
      if is_ambiguous and new_name != name { renamed.doubtful.add(name) }
      return renamed.text.add(new_name)
    }
    some(:dropped) => renamed.dropped.add(name)
    some(:captured | :stem) => renamed.doubtful.add(name)
    none => {}
  }

  renamed.text.add(name)
}

// Returns the old names in an example's code, apart from those in its addresses.
pub fn Renaming.old_names_in_code(self, code: Str) -> Set<Text> { @old_names_in(mask_lines(code)) }

// Returns the names in the text that were those of parameters, and no longer are theirs.
fn Renaming.old_names_in(self, text: Str) -> Set<Text> {
  @names.appearing_in(text, name => is_outdated(@names.meanings, name))
}

type Piece =
  | mention(name: Text, is_ambiguous: Bool)
  | other(words: Text, masked: Text)  // Old names are looked for with its addresses masked.
  | kept(Text)                        // A URL or some markup, in which nothing is a name.

// Cuts prose into its mentions and the text between them. Each paragraph is put on one line, and
// indented by a space for each item that it's in.
fn Renaming.pieces(self, text: Str, syntax: Syntax) -> List<Piece> {
  var pieces = List<Piece>(), margin = "", marker = ""
  for element in structure.read(text, syntax) {
    match element {
      :paragraph(words, _) => {
        if not pieces.is_empty() { pieces.push(:kept("\n\n")) }
        if not marker.is_empty() {
          pieces.push(:kept(margin + replace(edit marker, "")))
          margin.push(' ')
        } else if syntax is :full {
          pieces.push(:kept(margin + structure.shield(words)))
        }

        @add_spans(edit pieces, words, syntax)
      }
      :code(example) => {
        fence = margin + prose.fence_for(example.code)
        lines = characters.split_lines(example.code).map(line => "{margin}{line}\n")
        pieces.push(:kept("\n{fence}{example.language}\n"))
        pieces.push(:other(lines.join(""), mask_lines(example.code)))
        pieces.push(:kept(fence))
      }
      :item_start(kind, _) => marker = kind.first_marker
      :item_end(_) => _ = margin.pop()
      :list_start(_) | :list_end(_) => {}
    }
  }

  pieces
}

// allow(may-not-terminate): It only recurses for a label, which has no links.
fn Renaming.add_spans(self, edit pieces: List<Piece>, text: Str, syntax: Syntax) {
  for span in prose.spans(text, syntax) {
    match span {
      :plain(words) => pieces.push(:other(words, masking.mask_words(words)))
      :code(fence, source) => @add_code(edit pieces, fence, source)
      :link(label, url) => {
        pieces.push(:kept("["))
        @add_spans(edit pieces, label, :simple)
        pieces.push(:kept("]({url})"))
      }
      :address(url) => pieces.push(:kept(url))
    }
  }
}

fn Renaming.add_code(self, edit pieces: List<Piece>, fence: Str, source: Str) {
  // If it's the whole name of one of the heir's parameters, that needs its warning.
  was_one_name = mentions.is_one_name(source, word => @is_ancestors(word))
  inside: List<Piece> = if was_one_name and not @is_heirs(unicode.trim(source)) {
    [:other(source, source)]
  } else {
    @code_pieces(source)
  }

  is_misread = source.has('-')
    and mentions.is_one_name(@as_renamed(inside), word => @is_heirs(word)) != was_one_name
  pieces.push(:kept(if is_misread { fence + mentions.shield } else { fence }))
  pieces.append(inside)
  pieces.push(:kept(fence))
}

fn Renaming.as_renamed(self, pieces: [Piece]) -> Text {
  var renamed = Renamed {}
  for piece in pieces { @add_piece(edit renamed, piece) }
  renamed.text
}

fn Renaming.code_pieces(self, source: Str) -> List<Piece> {
  code = MaskedCode(source)
  var pieces = List<Piece>(), done = 0
  for mention in @names.mentions_in(code) {
    pieces.push(:other(source[done..mention.start], code.masked[done..mention.start]))
    pieces.push(:mention(source[mention.start..mention.end], mention.is_ambiguous))
    done = mention.end
  }

  pieces.push(:other(source[done..], code.masked[done..]))
  pieces
}
