import doccomment { Declaration, Docs }
import ./helpers { content, each_preset, inheriting, lua, summarized }

test "a convention that has no code blocks writes one as escaped words" {
  expect content(summarized("So:\n```c\n@a\n  `b`\n\n- c\n```\nDone."), lua())
    == ["So:", "", "&#64;a `b`", "", "- c", "", "Done."]
}

test "inherited code isn't renamed and doesn't stop inheritance, but an old name is reported" {
  var heir = inheriting(Docs { summary: "```\n`n`\n```" })
  if each(false, true) { heir.signature.parameters.clear() }
  expect content(heir, lua())[0] == "`n`"
  expect doccomment.render(heir, lua()).warnings == [:doubtful_name(:summary, "n")]
}

test "an inherited fence's language isn't taken for a name" {
  expect doccomment.render(inheriting(Docs { summary: "```n\na\n```" }), lua()).warnings.is_empty()
}

test "inherited lines don't become a fence by being joined" {
  summary = "```\n\n```\nc\n\nb\n\n```"
  convention = each_preset()
  expect content(inheriting(Docs { summary }), convention)
    .starts_with(content(summarized(summary), convention))
}
