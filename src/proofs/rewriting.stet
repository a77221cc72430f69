part of rewriting

pub proof fn renames_by_position(
  renaming: Renaming,
  renamed: Str,
  original: Str,
  syntax: Syntax,
  ancestor: Signature,
  heir: Signature,
) {
  require Renaming.new(ancestor, heir) returns _, identical(renaming, Renaming.new(ancestor, heir))
  claim if rewrites(renaming, original, renamed, syntax) {
    is_renamed(renamed, original, syntax, ancestor, heir)
  }
}
