part of mentions

pub proof fn renames_by_position(
  renaming: Renaming,
  renamed: Str,
  original: Str,
  ancestor: Signature,
  heir: Signature,
) {
  require Renaming.new(ancestor, heir) returns _, identical(renaming, Renaming.new(ancestor, heir))
  claim if renaming.rewrites(original, renamed) { is_renamed(renamed, original, ancestor, heir) }

  if renaming.rewrites(original, renamed) {
    pieces = renaming.pieces(original)
    prove every piece in pieces {
      renaming.rewritten(piece) == current_text(piece, ancestor, heir)
    }

    flat_map_same(
      pieces,
      piece => (renaming.rewritten(piece) else "").bytes,
      pieces,
      piece => (current_text(piece, ancestor, heir) else "").bytes,
    )
  }
}
