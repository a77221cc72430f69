// Tries addresses in inherited text, wherever they aren't links.
import doccomment { Declaration, Docs, Example, Reference, Warning }
import doccomment/presets { rustdoc }
import ./helpers { content, each_preset, implementing }

test "an address in inline code isn't renamed, and ends with its string" {
  summary = "Calls `https://x.org/users?id=7` by `get('https://x.org/users',id)`."
  heir = implementing(["people", "key"], ["users", "id"], Docs { summary })
  comment = doccomment.render(heir, rustdoc())
  expect comment.warnings.is_empty()
  expect comment.text.lines()[0]
    == "/// Calls `https://x.org/users?id=7` by `get('https://x.org/users',key)`."
}

test "an address neither stops a text from being inherited nor causes a warning" {
  docs = Docs {
    summary: "See `https://x.org/path` and [https://x.org/path](https://x.org/a).",
    examples: [Example { caption: "As at https://x.org/path:", code: `get("https://x.org/path")` }],
    references: [Reference { target: :url("https://x.org/b"), note: "like https://x.org/path" }],
  }

  convention = each_preset()
  comment = doccomment.render(implementing([], ["path"], docs), convention)
  expect comment == doccomment.render(Declaration { docs }, convention)
  expect comment.warnings.is_empty()
}

test "what only resembles an address is renamed, and so is what follows one" {
  (given, wanted) = each(
    ("/id/7", "/key/7"),
    ("ftp://x.org/id", "ftp://x.org/key"),
    ("https://x.org/id/<id>", "https://x.org/id/<key>"),
    ("https://x.org/o'id id 'a'", "https://x.org/o'id key 'a'"),
    ("don't get('https://x.org/id',id)", "don't get('https://x.org/id',key)"),
    (`\"http://a/id\" id \"http://b/id\"`, `\"http://a/id\" key \"http://b/id\"`),
  )

  heir = implementing(["key"], ["id"], Docs { summary: "`{given}`" })
  expect content(heir, rustdoc())[0] == "`{wanted}`"
}

test "a quote on an earlier line of code doesn't change where an address ends" {
  (code, is_doubtful) = each(
    ("// don't\nget(' https://x.org/a',id)", true),
    ("// don't\nhttps://x.org/o'neil/id", false),
  )

  docs =
    each(Docs { summary: "```\n{code}\n```" }, Docs { summary: "S.", examples: [Example { code }] })

  comment = doccomment.render(implementing(["key"], ["id"], docs), rustdoc())
  expect comment.warnings.size == if is_doubtful { 1 } else { 0 }
}

test "a parameter whose name is an address is still mentioned by it" {
  heir = implementing(["role"], ["http://x.org/role"], Docs { summary: "`http://x.org/role`" })
  expect content(heir, rustdoc())[0] == "`role`"
}
