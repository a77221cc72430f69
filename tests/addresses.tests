// Tries addresses in inherited text, wherever they aren't links.
import doccomment { Declaration, Docs, Example, Reference }
import doccomment/presets { rustdoc }
import ./helpers { content, each_preset, implementing }

test "an address in inline code isn't renamed, and ends with its string" {
  summary = "Calls `https://x.org/users?id=7` by `get('https://x.org/users',id)`."
  heir = implementing(["people", "key"], ["users", "id"], Docs { summary })
  comment = doccomment.render(heir, rustdoc())
  expect comment.warnings.is_empty()
  expect comment.text.lines()[0]
    == "/// Calls `https://x.org/users?id=7` by `get('https://x.org/users',key)`."
}

test "an address neither stops a text from being inherited nor causes a warning" {
  docs = Docs {
    summary: "See `https://x.org/path` and [https://x.org/path](https://x.org/a).",
    examples: [Example { caption: "As at https://x.org/path:", code: `get("https://x.org/path")` }],
    references: [Reference { target: :url("https://x.org/b"), note: "like https://x.org/path" }],
  }

  convention = each_preset()
  comment = doccomment.render(implementing([], ["path"], docs), convention)
  expect comment == doccomment.render(Declaration { docs }, convention)
  expect comment.warnings.is_empty()
}

test "what only resembles an address is renamed, and so is what follows one" {
  (given, wanted) = each(
    ("/id/7", "/key/7"),
    ("ftp://x.org/id", "ftp://x.org/key"),
    ("https://x.org/id/<id>", "https://x.org/id/<key>"),
    ("https://x.org/o'id id 'a'", "https://x.org/o'id key 'a'"),
    ("don't get('https://x.org/id',id)", "don't get('https://x.org/id',key)"),
    (`\"http://a/id\" id \"http://b/id\"`, `\"http://a/id\" key \"http://b/id\"`),
  )

  heir = implementing(["key"], ["id"], Docs { summary: "`{given}`" })
  expect content(heir, rustdoc())[0] == "`{wanted}`"
}

test "a quote on an earlier line of code doesn't change where an address ends" {
  (code, is_doubtful) = each(
    ("// don't\nget(' https://x.org/a',id)", true),
    ("// don't\nhttps://x.org/o'neil/id", false),
  )

  docs =
    each(Docs { summary: "```\n{code}\n```" }, Docs { summary: "S.", examples: [Example { code }] })

  comment = doccomment.render(implementing(["key"], ["id"], docs), rustdoc())
  expect comment.warnings.size == if is_doubtful { 1 } else { 0 }
}

test "a parameter whose name is an address is still mentioned by it" {
  heir = implementing(["role"], ["http://x.org/role"], Docs { summary: "`http://x.org/role`" })
  expect content(heir, rustdoc())[0] == "`role`"
}

// The heir renames `id` and `max-size`, drops `gone`, and has `key` as a new name.
table Segment | written: Str {
  renamed     | "/id"
  dropped     | "/gone"
  captured    | "/key"
  compound    | "/max-size"
  query       | "?id=7"
  template    | `/{id}`
  call        | "/id(id=1)"
  option      | "--id"
  field       | "@id"
  wide        | "/é/id"
}

// What's on each side of an address. An `id` there is a mention in inline code, and is otherwise
// left with a warning.
table Frame     | before: Str | after: Str | is_code: Bool {
  alone         | ""          | ""         | false
  sentence      | "at ("      | ")."       | false
  touching      | "id"        | ""         | false
  spaced        | "id "       | " id"      | false
  double_quoted | `get("`     | `",id)`    | true
  single_quoted | "get('"     | "',id)"    | true
  in_a_string   | "'see "     | "'+id"     | true
  quoted_alone  | "'"         | "'"        | true
}

type Home = inline_code | label_code | caption_code | label | caption | note | code_block | example

fn Home.holding(self, text: Str) -> Docs {
  summary = "S."
  match self {
    :inline_code => Docs { summary: "- `{text}`" }
    :label_code => Docs { summary: "[`{text}`](ab:c)" }
    :caption_code => Docs { summary, examples: [Example { caption: "`{text}`", code: "f()" }] }
    :label => Docs { summary: "[{text}](ab:c)" }
    :caption => Docs { summary, examples: [Example { caption: text, code: "f()" }] }
    :note => Docs { summary, references: [Reference { target: :symbol("F"), note: text }] }
    :code_block => Docs { summary: "```\nf()\n{text}\n```" }
    :example => Docs { summary, examples: [Example { code: "f()\n{text}" }] }
  }
}

test "an address is inherited as it was written, and the names around it are treated as ever" (
  segments: List<Segment>,
  frame: Frame,
  home: Home,
  is_secure: Bool,
) {
  if frame.is_code and home is :label | :caption | :note { return }
  path = segments.map(segment => segment.written).join("")
  address = "{if is_secure { "https" } else { "http" }}://id.org{path}"
  is_renamed = home is :inline_code | :label_code | :caption_code
  new_name = if is_renamed and frame is not :touching { "key" } else { "id" }
  wanted = frame.before.replace("id", new_name) + address + frame.after.replace("id", new_name)

  names: List<Text> = ["key", "cap", "url"]
  given = home.holding(frame.before + address + frame.after)
  heir = implementing(names, ["id", "max-size", "https", "gone"], given)
  docs = Docs { ..home.holding(wanted), parameters: heir.docs.parameters }
  comment = doccomment.render(heir, rustdoc())
  expect comment.text
    == doccomment.render(Declaration { signature: heir.signature, docs }, rustdoc()).text

  doubtful =
    comment.warnings.map(warning => if warning is :doubtful_name(_, name) { name } else { "" })
  expect doubtful.join(" ") == if frame.after.contains("id") and not is_renamed { "id" } else { "" }
}
