// Finds names: those that inline code mentions, and those that merely appear in a text.

import unicode
import ./masking { MaskedCode }
import ./tokens
import ./word_edges { Words, ends_in_word, is_apart, is_name_char, starts_with_letter }

// The names to look for, each with whatever its owner knows about it.
pub type Names<Meaning: Owned> {
  pub readonly meanings: Map<Text, Meaning>,

  // The sizes of the names that aren't one word, such as max-size and *args, largest first.
  compound_sizes: List<Int>,

  // The sizes of those that have Han, kana or Hangul, and so may be several narrow words.
  unspaced_sizes: List<Int>,
}

pub fn Names.new(take meanings: Map<Text, Meaning>) -> Names<Meaning> {
  var compound = Set<Int>(), unspaced = Set<Int>()
  for name, _ in meanings {
    if not name.chars.all(is_name_char) { compound.add(name.size) }
    if name.chars.any(word_edges.is_unspaced) { unspaced.add(name.size) }
  }

  Names {
    meanings,
    compound_sizes: compound.keys().sorted().reversed(),
    unspaced_sizes: unspaced.keys().sorted().reversed(),
  }
}

// Where a name stands in inline code. It's ambiguous if it may name something else there.
pub data Mention { start: Int, end: Int, is_ambiguous: Bool }

pub fn Names.mentions_in(self, code: MaskedCode) -> List<Mention> {
  (source, masked) = (code.source, code.masked[..])
  first_parenthesis = masked.find_or_end('(')
  var found = List<Mention>(), end = 0
  while end < source.size {
    decreases source.size - end  // A token is never empty.

    start = end
    rest = masked[start..]
    end += (@first_compound(masked[..start], rest, :wide) else tokens.first_token(rest)).size
    (before, after) = (source[..start], source[end..])
    if @meanings.has(source[start..end]) and stands_alone(before, after) {
      is_ambiguous = may_be_another(before, after, first_parenthesis < start)
      found.push(Mention { start, end, is_ambiguous })
    }
  }

  found
}

// Returns the wanted names that appear in the text as words, whether they're mentions or not.
pub fn Names.appearing_in(self, text: Str, is_wanted: fn(Str) -> Bool) -> Set<Text> {
  // A name that's wholly inside a compound doesn't count.
  var names = Set<Text>(), rest = text, compound_end = 0
  while not rest.is_empty() {
    decreases rest.size  // A word is never empty.

    before = text[..text.size - rest.size]
    if before.size >= compound_end and @first_compound(before, rest, :narrow) is some(compound) {
      if is_wanted(compound) { names.add(compound) }
      compound_end = before.size + compound.size
    }

    word = word_edges.first_word(rest, :narrow)
    if before.size + word.size > compound_end and is_wanted(word) { names.add(word) }
    for size in @unspaced_sizes {
      name = rest.slice(0, size) else continue
      if before.size + size > compound_end
          and is_wanted(name)
          and is_apart(before, name, rest[size..], :narrow) {
        names.add(name)
      }
    }

    rest = rest[word.size..]
  }

  names
}

// Returns the longest name that isn't one word and that the text starts with. It can't touch
// another word, or be all of a quoted string, as the lifetime 'a would in 'a'.
fn Names.first_compound(self, before: Str, text: Str, words: Words) -> Str? {
  for size in @compound_sizes {
    name = text.slice(0, size) else continue
    if name.is_empty() or not @meanings.has(name) { continue }

    after = text[size..]
    if name[0] is '"' | '\'' and after.get(0) == name[0] { continue }
    if is_apart(before, name, after, words) { return name }
  }

  none
}

// Whether inline code is one name like content-type, and not parameters with a minus between them.
pub fn is_one_name(source: Str, is_parameter: fn(Str) -> Bool) -> Bool {
  code = unicode.trim(source)
  code.has('-')
    and code.split('-').all(word => word.chars.all(is_name_char) and starts_with_letter(word))
    and not code.split('-').all(word => is_parameter(word))
    and not is_parameter(code)
}

// Whether a name between these two pieces of code is a variable. It isn't in list.n, \n, %n or n"".
fn stands_alone(before: Str, after: Str) -> Bool {
  not is_member(before)
    and not before.ends_with(`\`)
    and not is_format(before)
    and tokens.string_size(after) is none
}

// Whether a mention may name something else: a method in n(), a field in @n, an option in -n, or
// another function's keyword in f(n=1). It's renamed all the same, since callback() has to be.
fn may_be_another(before: Str, after: Str, follows_parenthesis: Bool) -> Bool {
  after.starts_with("(")
    or before.ends_with("@")
    or before.ends_with("-")
    or (follows_parenthesis and after.starts_with("=") and not after.starts_with("=="))
}

// In list.size and List#size, size isn't a parameter, but in 0..size, ...size and #size it is.
fn is_member(before: Str) -> Bool {
  if before.strip_suffix("#") is some(owner) { return owner.ends_with(".") or ends_in_word(owner) }
  (before.ends_with(".") and not before.ends_with(".."))
    or before.ends_with("::")
    or before.ends_with("->")
}

// The last % is a format's in %d and %m%d, but it follows an operand in i%d and f()%d.
fn is_format(before: Str) -> Bool {
  left = before.strip_suffix("%") else return false
  (rest, word) = unicode.split_suffix_where(left, is_name_char)
  if word.is_empty() {
    not rest.ends_with(")") and not rest.ends_with("]")
  } else {
    rest.ends_with("%")
  }
}
