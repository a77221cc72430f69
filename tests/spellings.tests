import doccomment { Comment, Declaration, Docs, Example, Layout, Parameter, Reference, Signature }
import doccomment/conventions { Convention }
import doccomment/presets { csharp, javadoc, jsdoc, rustdoc, sphinx }
import ./helpers {
  content, each_preset, implementing, lua, summarized, with_parameters, with_spellings,
}

fn pythonic(convention: Convention) -> Convention {
  with_spellings(convention, [("null", "None"), ("true", "True")])
}

test "a term is spelled, whatever spaces are just inside its backticks" {
  expect doccomment.render(
    summarized("Returns `true`, or ` null ` if it's unknown."),
    pythonic(sphinx()),
  )
    == Comment {
      text: "\"\"\"Returns ``True``, or ``None`` if it's unknown.\"\"\"\n",
      warnings: [],
    }
}

test "plain words, other capitals and longer code aren't terms" {
  declaration = summarized("Not null, `NULL`, `nullable` or `x == null`.")
  convention = each_preset()
  expect doccomment.render(declaration, pythonic(convention))
    == doccomment.render(declaration, convention)
}

test "items, labels and captions are spelled, and URLs, code blocks and examples aren't" {
  details = "- `null` clears it\n- see [the `null` rule](https://x.org/null)\n\n```\nf(`null`)\n```"
  heir = Declaration {
    docs: Docs {
      summary: "Does it.",
      examples: [Example { caption: "With `null`:", code: "f(null)" }],
    },
    implements: [Declaration { docs: Docs { details } }],
  }

  comment = doccomment.render(heir, pythonic(rustdoc()))
  expect comment.warnings.is_empty()
  expect comment.text == """
    /// Does it.
    ///
    /// - `None` clears it
    /// - see [the `None` rule](https://x.org/null)
    /// ```text
    /// f(`null`)
    /// ```
    ///
    /// # Examples
    ///
    /// With `None`:
    /// ```
    /// f(null)
    /// ```

    """
}

test "a spelling isn't looked up again" {
  convention = with_spellings(javadoc(), [("integer", "long"), ("long", "BigInteger")])
  expect doccomment.render(summarized("Takes `integer` or `long`."), convention).text
    == `/** Takes {@code long} or {@code BigInteger}. */` + "\n"
}

test "a spelling is escaped" {
  convention = with_spellings(csharp(), [("array", "List<T>")])
  expect doccomment.render(summarized("Takes one `array`."), convention).text
    == "/// <summary>Takes one <c>List&lt;T&gt;</c>.</summary>\n"
}

test "lines are wrapped to fit the spelling" {
  declaration = summarized("Takes one `object` or none.")
  layout = Layout { width: 32 }
  convention = with_spellings(rustdoc(), [("object", "serde_json::Value")])
  expect doccomment.render(declaration, rustdoc(), layout).text
    == "/// Takes one `object` or none.\n"
  expect doccomment.render(declaration, convention, layout).text
    == "/// Takes one\n/// `serde_json::Value` or none.\n"
}

test "a tag's type is left alone, and so is a term whose spelling is blank" {
  declaration = Declaration {
    signature: Signature { parameters: [Parameter { name: "flag", type_name: "boolean" }] },
    docs: Docs {
      summary: "Does it.",
      parameters: Map.of_pairs([("flag", "A `boolean`, never `null`.")]),
    },
  }

  convention = with_spellings(jsdoc(), [("boolean", "bool"), ("null", each(" ", "", "\n\u{200b}"))])
  expect content(declaration, convention).last()
    == "@param \{boolean} flag - A `bool`, never `null`."
}

test "a note is spelled, and a reference's target and an error's name aren't" {
  docs = Docs {
    errors: Map.of_pairs([("null", "If `null`.")]),
    references: [Reference { target: :symbol("null"), note: "For `null`." }],
  }

  expect content(Declaration { docs }, pythonic(rustdoc())).filter(line => line.starts_with("*"))
    == ["* `null` - If `None`.", "* [`null`] For `None`."]
}

test "a spelling is trimmed, and its lines are joined" {
  convention = with_spellings(rustdoc(), [("null", "\u{a0} a\r\n  b\u{2028}\nc\n")])
  expect content(summarized("Is `null`."), convention) == ["Is `a b c`."]
}

test "a convention with no markup has its terms spelled, but not in a code block or a URL" {
  details = "- [`null`](ab:`null`) null\n```\n`null`\n```"
  expect content(summarized(details), pythonic(lua())) == ["- [None](ab:`null`) null", "", "`null`"]
}

test "an inherited mention names my parameter, even if that's also a term" {
  old_name = each("value", "object")
  summary = each("Copies `{old_name}`.", "[` {old_name} `](ab:c)", "Copies `{old_name}[]`.")
  generic = Declaration {
    signature: Signature { type_parameters: [old_name] },
    docs: Docs { summary },
  }

  heir = each(
    implementing(["object"], [old_name], Docs { summary }, is_described: false),
    Declaration { signature: Signature { type_parameters: ["object"] }, implements: [generic] },
  )

  convention = each_preset()
  pairs: List<(Text, Text)> = [("object", each("dict", "object?")), ("object[]", "list[dict]")]
  expect doccomment.render(heir, with_spellings(convention, pairs))
    == doccomment.render(heir, convention)
}

test "an ancestor's parameter that's called by a term is renamed, and not spelled" {
  heir = implementing(
    ["value"],
    ["null"],
    Docs { summary: "Copies `null`, if `true`." },
    is_described: false,
  )
  expect content(heir, pythonic(rustdoc())) == ["Copies `value`, if `True`."]
}

test "a spelling is never taken for an ancestor's parameter" {
  heir = implementing(["value"], ["None"], Docs { summary: "Is `null`." }, is_described: false)
  expect doccomment.render(heir, pythonic(rustdoc()))
    == Comment { text: "/// Is `None`.\n", warnings: [:undocumented(:parameter("value"))] }
}

test "a term that's my parameter's name is taken for the parameter, whoever wrote it" {
  mine = with_parameters([("null", "Sets `null` to `true`.")])
  expect content(mine, pythonic(csharp())).last()
    == `<param name="null">Sets <paramref name="null"/> to <c>True</c>.</param>`

  heir = implementing(["null"], ["value"], Docs { summary: "Is `null`." }, is_described: false)
  comment = doccomment.render(heir, pythonic(rustdoc()))
  expect comment.text == "/// Is `null`.\n"
  expect comment.warnings.has(:doubtful_name(:summary, "null"))
}

test "a term is spelled if it loses no mention by that" {
  convention = with_spellings(rustdoc(), [("array<T>", "Vec<T>"), ("null", "None")])
  name = each("T", "n", "")
  heir = implementing([name], [name], Docs { summary: "`array<T>` or `null`" }, is_described: false)
  expect content(heir, convention) == ["`Vec<T>` or `None`"]
}

test "a spelling that's my parameter's name is marked as that name always is" {
  declaration = with_parameters([("None", "Not `null`.")])
  expect content(declaration, pythonic(csharp())).last()
    == `<param name="None">Not <paramref name="None"/>.</param>`
}

table Piece   | written: Str {
  word        | "a"
  other_term  | "true"
  mention     | "n"
  space       | " "
  wide_space  | "\u{a0}"
  line_break  | "a\n a"
  control     | "\u{1b}"
  backtick    | "`"
  comment_end | "*/"
  quotes      | `"""`
  tag         | "@param"
  inline_tag  | `{@link`
  brace       | "}"
  element     | "</caption>&"
  backslash   | `\u`
  link        | "[a](ab:c)"
  definition  | "]:"
  parenthesis | ")"
}

// What's on each side of inline code, and whether a term there is spelled.
table Place   | before: Str | after: Str | is_spelled: Bool {
  alone       | " "         | " "        | true
  touching    | " a"        | "s "       | true
  bracketed   | " ("        | ") "       | true
  paragraph   | "\n\n"      | " a "      | true
  item        | "\n- "      | " "        | true
  nested_item | "\n  1. "   | " "        | true
  label       | " ["        | "](ab:c) " | true
  url         | " [a](ab:"  | ") "       | false
  code_block  | "\n```\n"   | "\n```\n"  | false
  longer_code | " `` x "    | " `` "     | false
}

// Each text is this prose, apart from a caption and a note, which can't have all of its places.
fn saying(prose: Str, note: Str) -> Declaration {
  Declaration {
    signature: Signature {
      type_parameters: ["T"],
      parameters: [Parameter { name: "n" }],
      returns: "",
      errors: ["null"],
    },
    docs: Docs {
      summary: prose,
      details: prose,
      type_parameters: Map.of_pairs([("T", prose)]),
      parameters: Map.of_pairs([("n", prose)]),
      returns: prose,
      errors: Map.of_pairs([("null", prose)]),
      deprecation: prose,
      examples: [Example { code: "`null`", caption: note }],
      references: [
        Reference { target: :symbol("null"), note },
        Reference { target: :url("ab:`null`"), note },
      ],
    },
  }
}

test "the table gives the comment and the warnings that editing each text by hand would" (
  pieces: List<Piece>,
  places: List<Place>,
  is_inherited: Bool,
  width: u8,
) {
  set_time_limit(120s)
  written = pieces.map(piece => piece.written).join("")
  fence = "`".repeat(written.count("`") + 1)
  code = if written.is_blank() { "`null`" } else { "{fence} {written} {fence}" }
  var given = "null", edited = "null"
  for place in places {
    given.add("{place.before}`null`{place.after}")
    edited.add("{place.before}{if place.is_spelled { code[..] } else { "`null`" }}{place.after}")
  }

  var declarations = [saying(given, "null `null`"), saying(edited, "null {code}")]
  if is_inherited {
    for edit each in declarations {
      each = Declaration { signature: each.signature, implements: [each] }
    }
  }

  convention = if each(false, true) { each_preset() } else { lua() }
  table_of_terms = with_spellings(convention, [("null", written), ("true", "True")])
  expect doccomment.render(declarations[0], table_of_terms, Layout { width })
    == doccomment.render(declarations[1], convention, Layout { width })
}

test "a preset never refuses a spelling, or warns of one" (written: Text) {
  declaration = saying("`null` [`null`](ab:c)\n- `null`", "`null`")
  expect doccomment.render(declaration, with_spellings(each_preset(), [("null", written)])).warnings
    .is_empty()
}
