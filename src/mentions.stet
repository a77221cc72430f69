// Rewrites prose about one signature so that it speaks of another.

import unicode
import ./characters
import ./declarations { Signature }
import ./masking { mask_addresses, mask_lines }
import ./prose { Syntax }
import ./structure
import ./tokens { first_token, string_size }
import ./word_edges {
  Words, ends_in_word, first_word, is_apart, is_name_char, is_unspaced, starts_with_letter,
}

part proofs/mentions

// What becomes of a name when the text that has it is inherited.
type Fate =
  | matched(Text)  // The heir has this name at that position. It may be the same name.
  | dropped        // The heir has no parameter at that position, or no name for it.
  | captured       // It wasn't a parameter, but it looks like one of the heir's.
  | stem           // It's an old name without its punctuation, as kwargs is of **kwargs.

pub type Renaming {
  fates: Map<Text, Fate>,

  // The parameters and type parameters of the ancestor, and those of the heir.
  old_names: Set<Text>,
  new_names: Set<Text>,

  // The sizes of the names that aren't one word, such as max-size and *args, largest first.
  compound_sizes: List<Int>,

  // The sizes of those that have Han, kana or Hangul, and so may be several narrow words.
  unspaced_sizes: List<Int>,
}

// What the heir calls the thing that has this name in the ancestor, or none if it has no such
// thing. A name that's both a parameter's and a type parameter's means the parameter.
spec fn current_name(name: Str, ancestor: Signature, heir: Signature) -> Text? {
  if ancestor.parameters.find_last_where(each => each.name == name) is some(position) {
    parameter = try heir.parameters.get(position)
    if parameter.name == "" { none } else { parameter.name }
  } else if ancestor.type_parameters.find_last_where(each => each == name) is some(position) {
    type_parameter = try heir.type_parameters.get(position)
    if type_parameter == "" { none } else { type_parameter }
  } else {
    name
  }
}

spec fn Renaming.new_name(self, name: Str) -> Text? {
  match @fates.get(name) {
    some(:matched(new_name)) => new_name
    some(:dropped) => none
    some(:captured | :stem) | none => name
  }
}

// Matches the parameters of two signatures by position, and likewise their type parameters.
pub fn Renaming.new(ancestor: Signature, heir: Signature) -> Renaming {
  claim every name: Text { result.new_name(name) == current_name(name, ancestor, heir) }

  var fates = Map<Text, Fate>()
  for name in heir.type_parameters + heir.parameter_names() {
    invariant every other: Text { fates.get(other) is none | some(:captured) }

    fates[name] = :captured
  }

  prove every name: Text {
    ancestor.parameter_names().find_last_where(each => each == name)
      == ancestor.parameters.find_last_where(each => each.name == name)
  }

  match_positions(edit fates, ancestor.type_parameters, heir.type_parameters)
  match_positions(edit fates, ancestor.parameter_names(), heir.parameter_names())
  add_stems(edit fates, ancestor.type_parameters + ancestor.parameter_names())
  compound_sizes = sizes_of_names(fates, name => not name.chars.all(is_name_char))
  unspaced_sizes = sizes_of_names(fates, name => name.chars.any(is_unspaced))
  old_names = Set.of(ancestor.type_parameters + ancestor.parameter_names())
  new_names = Set.of(heir.type_parameters + heir.parameter_names())
  Renaming { fates, old_names, new_names, compound_sizes, unspaced_sizes }
}

spec fn fate_by_position(name: Str, old_names: [Text], new_names: [Text]) -> Fate? {
  position = try old_names.find_last_where(each => each == name)
  if position < new_names.size and new_names[position] != "" {
    :matched(new_names[position])
  } else {
    :dropped
  }
}

fn match_positions(edit fates: Map<Text, Fate>, old_names: [Text], new_names: [Text]) {
  claim every name: Text {
    fates.get(name) == (fate_by_position(name, old_names, new_names) else (old fates).get(name))
  }

  for position, name in old_names {
    invariant every other: Text {
      fates.get(other)
        == (fate_by_position(other, old_names[..position], new_names) else (old fates).get(other))
    }

    fates[name] = if new_names.get(position) is some(new_name) and not new_name.is_empty() {
      :matched(new_name)
    } else {
      :dropped
    }
  }
}

fn add_stems(edit fates: Map<Text, Fate>, old_names: [Text]) {
  claim every name: Text {
    fates.get(name) == (old fates).get(name)
      or (not (old fates).has(name) and fates.get(name) == :stem)
  }

  for name in old_names {
    stem = unicode.trim_where(name, char => not is_name_char(char))
    if is_outdated(fates, name) and not fates.has(stem) { fates[stem] = :stem }
  }
}

fn sizes_of_names(fates: Map<Text, Fate>, is_wanted: fn(Str) -> Bool) -> List<Int> {
  var sizes = Set<Int>()
  for name, _ in fates {
    if is_wanted(name) { sizes.add(name.size) }
  }

  sizes.keys().sorted().reversed()
}

fn is_outdated(fates: Map<Text, Fate>, name: Str) -> Bool {
  match fates.get(name) {
    some(:matched(new_name)) => new_name != name
    some(:dropped | :stem) => true
    some(:captured) | none => false
  }
}

pub data Renamed {
  text: Text = "",

  // Parameters that the text mentions and the heir doesn't have.
  dropped: Set<Text> = Set(),

  // Names that were left alone and may now be misread, or were changed and may not be parameters.
  doubtful: Set<Text> = Set(),
}

spec fn Renaming.rewritten(self, piece: Piece) -> Text? {
  match piece {
    :mention(name, _) => @new_name(name)
    :other(words, _) | :kept(words) => words
  }
}

// Each mention in the original has its current name, and the text between them is kept.
pub spec fn is_renamed(
  renamed: Str,
  original: Str,
  syntax: Syntax,
  ancestor: Signature,
  heir: Signature,
) -> Bool {
  opaque

  if not (Renaming.new(ancestor, heir).pieces(original, syntax) returns _) { return false }
  pieces = Renaming.new(ancestor, heir).pieces(original, syntax)
  pieces.all(piece => current_text(piece, ancestor, heir) is not none)
    and renamed.bytes
      == pieces.flat_map(piece => (current_text(piece, ancestor, heir) else "").bytes)
}

spec fn current_text(piece: Piece, ancestor: Signature, heir: Signature) -> Text? {
  match piece {
    :mention(name, _) => current_name(name, ancestor, heir)
    :other(words, _) | :kept(words) => words
  }
}

// The same, by this renaming's own table of names.
pub spec fn Renaming.rewrites(self, original: Str, renamed: Str, syntax: Syntax) -> Bool {
  @pieces(original, syntax) returns _
    and @pieces(original, syntax).all(piece => @rewritten(piece) is not none)
    and renamed.bytes
      == @pieces(original, syntax).flat_map(piece => (@rewritten(piece) else "").bytes)
}

// Renames all the mentions at once, so two parameters can swap names.
pub fn Renaming.apply(self, text: Str, syntax: Syntax = :full) -> Renamed {
  claim result.dropped.is_empty()
    == @pieces(text, syntax).all(piece => @rewritten(piece) is not none)
  claim if result.dropped.is_empty() { @rewrites(text, result.text, syntax) }

  var renamed = Renamed {}
  pieces = @pieces(text, syntax)
  for index, piece in pieces {
    invariant renamed.dropped.is_empty()
      == pieces[..index].all(each => @rewritten(each) is not none)
    invariant if renamed.dropped.is_empty() {
      renamed.text.bytes == pieces[..index].flat_map(each => (@rewritten(each) else "").bytes)
    }

    @add_piece(edit renamed, piece)
  }

  renamed
}

fn Renaming.add_piece(self, edit renamed: Renamed, piece: Piece) {
  match piece {
    :mention(name, is_ambiguous) => @add_mention(edit renamed, name, is_ambiguous)
    :other(words, masked) => {
      renamed.text.add(words)
      renamed.doubtful.add_all(@old_names_in(masked))
    }
    :kept(words) => renamed.text.add(words)
  }
}

fn Renaming.add_mention(self, edit renamed: Renamed, name: Str, is_ambiguous: Bool) {
  match @fates.get(name) {
    some(:matched(new_name)) => {
      if is_ambiguous and new_name != name { renamed.doubtful.add(name) }
      return renamed.text.add(new_name)
    }
    some(:dropped) => renamed.dropped.add(name)
    some(:captured | :stem) => renamed.doubtful.add(name)
    none => {}
  }

  renamed.text.add(name)
}

// Returns the old names in an example's code, apart from those in its addresses.
pub fn Renaming.old_names_in_code(self, code: Str) -> Set<Text> { @old_names_in(mask_lines(code)) }

// Returns the names in the text that were those of parameters, and no longer are theirs.
fn Renaming.old_names_in(self, text: Str) -> Set<Text> {
  // A name that's wholly inside a compound doesn't count.
  var names = Set<Text>(), rest = text, compound_end = 0
  while not rest.is_empty() {
    decreases rest.size  // A word is never empty.

    before = text[..text.size - rest.size]
    if before.size >= compound_end and @first_compound(before, rest, :narrow) is some(compound) {
      if is_outdated(@fates, compound) { names.add(compound) }
      compound_end = before.size + compound.size
    }

    word = first_word(rest, :narrow)
    if before.size + word.size > compound_end and is_outdated(@fates, word) { names.add(word) }
    for size in @unspaced_sizes {
      name = rest.slice(0, size) else continue
      if before.size + size > compound_end
          and is_outdated(@fates, name)
          and is_apart(before, name, rest[size..], :narrow) {
        names.add(name)
      }
    }

    rest = rest[word.size..]
  }

  names
}

type Piece =
  | mention(name: Text, is_ambiguous: Bool)
  | other(words: Text, masked: Text)  // Old names are looked for with its addresses masked.
  | kept(Text)                        // A URL or some markup, in which nothing is a name.

// Cuts prose into its mentions and the text between them. Each paragraph is put on one line, and
// indented by a space for each item that it's in.
fn Renaming.pieces(self, text: Str, syntax: Syntax) -> List<Piece> {
  var pieces = List<Piece>(), margin = "", marker = ""
  for element in structure.read(text, syntax) {
    match element {
      :paragraph(words, _) => {
        if not pieces.is_empty() { pieces.push(:kept("\n\n")) }
        if not marker.is_empty() {
          pieces.push(:kept(margin + replace(edit marker, "")))
          margin.push(' ')
        } else if syntax is :full {
          pieces.push(:kept(margin + structure.shield(words)))
        }

        @add_spans(edit pieces, words, syntax)
      }
      :code(example) => {
        fence = margin + prose.fence_for(example.code)
        lines = characters.split_lines(example.code).map(line => "{margin}{line}\n")
        pieces.push(:kept("\n{fence}{example.language}\n"))
        pieces.push(:other(lines.join(""), mask_lines(example.code)))
        pieces.push(:kept(fence))
      }
      :item_start(kind, _) => marker = kind.first_marker
      :item_end(_) => _ = margin.pop()
      :list_start(_) | :list_end(_) => {}
    }
  }

  pieces
}

// allow(may-not-terminate): It only recurses for a label, which has no links.
fn Renaming.add_spans(self, edit pieces: List<Piece>, text: Str, syntax: Syntax) {
  for span in prose.spans(text, syntax) {
    match span {
      :plain(words) => pieces.push(:other(words, mask_addresses(words, is_code: false)))
      :code(fence, source) => @add_code(edit pieces, fence, source)
      :link(label, url) => {
        pieces.push(:kept("["))
        @add_spans(edit pieces, label, :simple)
        pieces.push(:kept("]({url})"))
      }
      :address(url) => pieces.push(:kept(url))
    }
  }
}

fn Renaming.add_code(self, edit pieces: List<Piece>, fence: Str, source: Str) {
  // If it's the whole name of one of the heir's parameters, that needs its warning.
  was_one_name = is_one_name(source, @old_names)
  inside: List<Piece> = if was_one_name and not @new_names.has(unicode.trim(source)) {
    [:other(source, source)]
  } else {
    @code_pieces(source)
  }

  is_misread = source.has('-') and is_one_name(@as_renamed(inside), @new_names) != was_one_name
  pieces.push(:kept(if is_misread { fence + shield } else { fence }))
  pieces.append(inside)
  pieces.push(:kept(fence))
}

// Whether inline code is one name like content-type, and not parameters with a minus between them.
fn is_one_name(source: Str, parameters: Set<Text>) -> Bool {
  code = unicode.trim(source)
  code.has('-')
    and code.split('-').all(word => word.chars.all(is_name_char) and starts_with_letter(word))
    and not code.split('-').all(word => parameters.has(word))
    and not parameters.has(code)
}

// It's the ancestor's parameters that decide whether inherited code is one name. Where the heir's
// would decide otherwise, the code starts with these two rare spaces, which are never written.
const shield = "\u{1680}\u{205f}"

fn Renaming.as_renamed(self, pieces: [Piece]) -> Text {
  var renamed = Renamed {}
  for piece in pieces { @add_piece(edit renamed, piece) }
  renamed.text
}

// Returns those of the names that this inline code mentions.
pub fn in_code(source: Str, names: [Text]) -> Set<Text> {
  if is_one_name(source, Set.of(names)) != source.starts_with(shield) { return Set() }

  signature = Signature { type_parameters: names }
  pieces = Renaming(signature, signature).code_pieces(source)
  Set.of(pieces.filter_map(piece => if piece is :mention(name, _) { name } else { none }))
}

fn Renaming.code_pieces(self, source: Str) -> List<Piece> {
  masked = mask_addresses(source, is_code: true)
  first_parenthesis = masked.find_or_end('(')
  var pieces = List<Piece>(), done = 0, at = 0
  while at < source.size {
    decreases source.size - at  // A token is never empty.

    start = at
    at += (@first_compound(masked[..at], masked[at..]) else first_token(masked[at..])).size
    (before, token, after) = (source[..start], source[start..at], source[at..])
    if @fates.has(token) and stands_alone(before, after) {
      pieces.push(:other(source[done..start], masked[done..start]))
      pieces.push(:mention(token, may_be_another(before, after, first_parenthesis < start)))
      done = at
    }
  }

  pieces.push(:other(source[done..], masked[done..]))
  pieces
}

// Returns the longest name that isn't one word and that the text starts with. It can't touch
// another word, or be all of a quoted string, as the lifetime 'a would in 'a'.
fn Renaming.first_compound(self, before: Str, text: Str, words: Words = :wide) -> Str? {
  for size in @compound_sizes {
    name = text.slice(0, size) else continue
    if name.is_empty() or not @fates.has(name) { continue }

    after = text[size..]
    if name[0] is '"' | '\'' and after.get(0) == name[0] { continue }
    if is_apart(before, name, after, words) { return name }
  }

  none
}

// Whether a name between these two pieces of code is a variable. It isn't in list.n, \n, %n or n"".
fn stands_alone(before: Str, after: Str) -> Bool {
  not is_member(before)
    and not before.ends_with(`\`)
    and not is_format(before)
    and string_size(after) is none
}

// Whether a mention may name something else: a method in n(), a field in @n, an option in -n, or
// another function's keyword in f(n=1). It's renamed all the same, since callback() has to be.
fn may_be_another(before: Str, after: Str, follows_parenthesis: Bool) -> Bool {
  after.starts_with("(")
    or before.ends_with("@")
    or before.ends_with("-")
    or (follows_parenthesis and after.starts_with("=") and not after.starts_with("=="))
}

// In list.size and List#size, size isn't a parameter, but in 0..size, ...size and #size it is.
fn is_member(before: Str) -> Bool {
  if before.strip_suffix("#") is some(owner) { return owner.ends_with(".") or ends_in_word(owner) }
  (before.ends_with(".") and not before.ends_with(".."))
    or before.ends_with("::")
    or before.ends_with("->")
}

// The last % is a format's in %d and %m%d, but it follows an operand in i%d and f()%d.
fn is_format(before: Str) -> Bool {
  left = before.strip_suffix("%") else return false
  (rest, word) = unicode.split_suffix_where(left, is_name_char)
  if word.is_empty() {
    not rest.ends_with(")") and not rest.ends_with("]")
  } else {
    rest.ends_with("%")
  }
}
