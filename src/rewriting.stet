// Rewrites prose about one signature so that it speaks of another.

import ./declarations { Signature }
import ./pieces { Piece }
import ./prose { Syntax }
import ./renamings { Renaming }

part proofs/rewriting

pub data Renamed {
  text: Text = "",

  // Parameters that the text mentions and the heir doesn't have.
  dropped: Set<Text> = Set(),

  // Names that were left alone and may now be misread, or were changed and may not be parameters.
  doubtful: Set<Text> = Set(),
}

spec fn rewritten(piece: Piece, renaming: Renaming) -> Text? {
  match piece {
    :mention(name, _) => renaming.new_name(name)
    :other(words, _) | :kept(words) => words
  }
}

// Each mention in the original has its current name, and the text between them is kept.
pub spec fn is_renamed(
  renamed: Str,
  original: Str,
  syntax: Syntax,
  ancestor: Signature,
  heir: Signature,
) -> Bool {
  opaque

  if not (pieces.cut(original, syntax, Renaming.new(ancestor, heir)) returns _) { return false }
  cut = pieces.cut(original, syntax, Renaming.new(ancestor, heir))
  cut.all(piece => current_text(piece, ancestor, heir) is not none)
    and renamed.bytes == cut.flat_map(piece => (current_text(piece, ancestor, heir) else "").bytes)
}

spec fn current_text(piece: Piece, ancestor: Signature, heir: Signature) -> Text? {
  match piece {
    :mention(name, _) => renamings.current_name(name, ancestor, heir)
    :other(words, _) | :kept(words) => words
  }
}

// The same, by a renaming's own table of names.
pub spec fn rewrites(renaming: Renaming, original: Str, renamed: Str, syntax: Syntax) -> Bool {
  pieces.cut(original, syntax, renaming) returns _
    and pieces.cut(original, syntax, renaming).all(piece => rewritten(piece, renaming) is not none)
    and renamed.bytes == pieces.cut(original, syntax, renaming)
      .flat_map(piece => (rewritten(piece, renaming) else "").bytes)
}

// Renames all the mentions at once, so two parameters can swap names.
pub fn apply(renaming: Renaming, text: Str, syntax: Syntax = :full) -> Renamed {
  claim result.dropped.is_empty()
    == pieces.cut(text, syntax, renaming).all(piece => rewritten(piece, renaming) is not none)
  claim if result.dropped.is_empty() { rewrites(renaming, text, result.text, syntax) }

  var renamed = Renamed {}
  cut = pieces.cut(text, syntax, renaming)
  for index, piece in cut {
    invariant renamed.dropped.is_empty()
      == cut[..index].all(each => rewritten(each, renaming) is not none)
    invariant if renamed.dropped.is_empty() {
      renamed.text.bytes == cut[..index].flat_map(each => (rewritten(each, renaming) else "").bytes)
    }

    renamed.add(piece, renaming)
  }

  renamed
}

fn Renamed.add(edit self, piece: Piece, renaming: Renaming) {
  match piece {
    :mention(name, is_ambiguous) => @add_mention(name, is_ambiguous, renaming)
    :other(words, old_names) => {
      @text.add(words)
      @doubtful.extend(old_names)
    }
    :kept(words) => @text.add(words)
  }
}

fn Renamed.add_mention(edit self, name: Str, is_ambiguous: Bool, renaming: Renaming) {
  match renaming.fate(name) {
    some(:matched(new_name)) => {
      if is_ambiguous and new_name != name { @doubtful.add(name) }
      return @text.add(new_name)
    }
    some(:dropped) => @dropped.add(name)
    some(:captured | :stem) => @doubtful.add(name)
    none => {}
  }

  @text.add(name)
}
