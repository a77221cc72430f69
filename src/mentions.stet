// Rewrites prose about one signature so that it speaks of another.

import unicode
import ./declarations { Signature }
import ./prose

// What becomes of a name when the text that has it is inherited.
type Fate =
  | renamed(Text)
  | dropped   // The heir has no parameter at that position, or no name for it.
  | captured  // It wasn't a parameter, but it looks like one of the heir's.

// A name that keeps its meaning has no entry.
pub type Renaming { fates: Map<Text, Fate> }

// Matches the parameters of two signatures by position, and likewise their type parameters.
pub fn Renaming.new(ancestor: Signature, heir: Signature) -> Renaming {
  var fates = Map<Text, Fate>()
  for name in heir.type_parameters + heir.parameter_names() { fates[name] = :captured }
  match_positions(edit fates, ancestor.type_parameters, heir.type_parameters)
  match_positions(edit fates, ancestor.parameter_names(), heir.parameter_names())
  fates.retain((name, fate) => not name.is_empty() and fate != :renamed(name))
  Renaming { fates }
}

fn match_positions(edit fates: Map<Text, Fate>, old_names: [Text], new_names: [Text]) {
  for position, name in old_names {
    fates[name] = if new_names.get(position) is some(new_name) and not new_name.is_empty() {
      :renamed(new_name)
    } else {
      :dropped
    }
  }
}

pub data Renamed {
  text: Text = "",

  // Parameters that the text mentions and the heir doesn't have.
  dropped: Set<Text> = Set(),

  // Names that were left alone, and that a reader may now take the wrong way.
  doubtful: Set<Text> = Set(),
}

// Renames all the mentions at once, so two parameters can swap names.
pub fn Renaming.apply(self, text: Str) -> Renamed {
  var renamed = Renamed {}
  for index, paragraph in prose.paragraphs(text) {
    if index > 0 { renamed.text.add("\n\n") }
    for span in prose.spans(paragraph) {
      match span {
        :plain(words) => @add_unchanged(edit renamed, words)
        :code(fence, source) => {
          renamed.text.add(fence)
          @add_code(edit renamed, source)
          renamed.text.add(fence)
        }
      }
    }
  }

  renamed
}

// Returns the words in the text that were the names of parameters, and no longer are theirs.
pub fn Renaming.old_names_in(self, text: Str) -> Set<Text> {
  var names = Set<Text>()
  for word in unicode.split_where(text, char => not is_name_char(char)) {
    if @fates.get(word) is some(:renamed(_) | :dropped) { names.add(word) }
  }

  names
}

fn Renaming.add_unchanged(self, edit renamed: Renamed, text: Str) {
  renamed.text.add(text)
  renamed.doubtful.add_all(@old_names_in(text))
}

fn Renaming.add_code(self, edit renamed: Renamed, source: Str) {
  // This covers names that aren't one word, such as max-size and *args.
  if @fates.has(source.trim()) { return @add_mention(edit renamed, source.trim()) }

  var rest = source
  while not rest.is_empty() {
    decreases rest.size  // A token is never empty.

    token = first_token(rest)
    if is_member(before: source[..source.size - rest.size]) or not @fates.has(token) {
      @add_unchanged(edit renamed, token)
    } else {
      @add_mention(edit renamed, token)
    }

    rest = rest[token.size..]
  }
}

fn Renaming.add_mention(self, edit renamed: Renamed, name: Str) {
  match @fates.get(name) {
    some(:renamed(new_name)) => return renamed.text.add(new_name)
    some(:dropped) => renamed.dropped.add(name)
    some(:captured) => renamed.doubtful.add(name)
    none => {}
  }

  renamed.text.add(name)
}

// Returns the name, the quoted string or else the one character that the code starts with.
fn first_token(code: Str) -> Str {
  (name, _) = unicode.split_prefix_where(code, is_name_char)
  if not name.is_empty() { return name }

  if code[0] is '"' | '\'' and string_size(code) is some(size) {
    code[..size]
  } else {
    code.first_chars(1)
  }
}

// Returns the size of the string that the code starts with, or none if it's never closed.
fn string_size(code: Str) -> Int? {
  var is_escaped = false
  for at in 1..code.size {
    if code[at] == code[0] and not is_escaped { return at + 1 }
    is_escaped = code[at] == '\\' and not is_escaped
  }

  none
}

fn is_name_char(char: Char) -> Bool {
  char is '_' | '$' or unicode.is_letter(char) or unicode.is_digit(char)
}

// In list.size, size isn't a parameter, but in 0..size and ...size it is.
fn is_member(before: Str) -> Bool {
  (before.ends_with(".") and not before.ends_with(".."))
    or before.ends_with("::")
    or before.ends_with("->")
}
