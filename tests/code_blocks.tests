import doccomment { Declaration, Docs, Example, Warning }
import doccomment/conventions { BlockStyle, CodeBlock }
import doccomment/presets { csharp, doxygen, javadoc, jsdoc, rustdoc, sphinx }
import ./helpers { content, each_preset, implementing, lua, summarized, with_parameters }

test "Sphinx keeps lists and code blocks inside their fields" {
  var declaration = with_parameters([("mode", "- read\n- write")])
  declaration.signature.returns = ""
  declaration.docs.returns = """
    One of:
    1. Two maps:
       ```json
       \{"a": 1}

       \{}
       ```
    2. Nothing.

    Never a list.
    """

  expect content(declaration, sphinx())[2..].join("\n") == """
    :param mode:

      - read
      - write
    :returns: One of:

      1. Two maps:

         .. code-block:: json

             \{"a": 1}

             \{}
      2. Nothing.

      Never a list.
    """
}

test "an inherited code block has an example's escapes, and its text is named in the warnings" {
  docs = Docs { summary: "Does it.", details: "```\na */ b\n\n  @c `n`\n```" }
  heir = implementing(["size"], ["n"], docs)
  doubt = Warning.doubtful_name(:details, "n")
  expect content(heir, rustdoc())[2..7] == ["```text", "a */ b", "", "  @c `n`", "```"]
  expect doccomment.render(heir, rustdoc()).warnings == [doubt]
  expect content(heir, jsdoc())[2..7] == ["```", `a *\/ b`, "", "  \\@c `n`", "```"]
  expect doccomment.render(heir, jsdoc()).warnings == [doubt, :altered(:details)]
  expect content(Declaration { implements: heir.implements }, rustdoc()).has("  @c `n`")
}

test "each preset can start a tag's text with a code block, and go on after it" {
  (convention, wanted) = each(
    (javadoc(), "@param p|<pre>||&#64;a|```||</pre>|<p>b"),
    (doxygen(), "@param p|@code||@a|```||@endcode|<br>b"),
    (jsdoc(), "@param p -|````c||\\@a|```||````||b"),
    (rustdoc(), "* `p` -|  ````c||  @a|  ```||  ````||  b"),
    (sphinx(), ":param p:||  .. code-block:: c|||      @a|      ```|||  b"),
    (csharp(), "<param name=\"p\">|<code>||@a|```||</code>|<para>b</para></param>"),
  )

  lines = content(with_parameters([("p", "````c\n\n@a\n```\n\n````\nb")]), convention, 30)
  expect lines.join("|").ends_with("|{wanted}")
}

test "a text gets one warning, however many of its code blocks are altered" {
  declaration = with_parameters([("p", "```\n\u{7}\n```\n".repeat(2) + "```\na\n```")])
  expect doccomment.render(declaration, each_preset()).warnings == [:altered(:parameter("p"))]
}

test "a caption has no code blocks" {
  docs = Docs { examples: [Example { code: "", caption: "```\na\nb\n```" }] }
  expect content(Declaration { docs }, rustdoc())[2..] == ["`a b`"]
}

test "a convention of my own can describe code blocks, and refuse what they can't hold" {
  var convention = lua()
  block = CodeBlock { open: ["code:"], indent: "  ", escapes: conventions.refusing(["@"]) }
  convention.blocks = BlockStyle { code: [block] }
  expect content(summarized("- a\n  ```\n  b\n  ```"), convention) == ["- a", "code:", "  b"]
  expect doccomment.render(summarized("```\n@\n```"), convention) fails :unwritable(:summary)
}

test "a convention that has no code blocks writes one as escaped words" {
  expect content(summarized("So:\n```c\n@a\n  `b`\n\n- c\n```\nDone."), lua())
    == ["So:", "", "&#64;a `b`", "", "- c", "", "Done."]
}

test "inherited code isn't renamed and doesn't stop inheritance, but an old name is reported" {
  names = each<List<Text>>(["size"], [])
  heir = implementing(names, ["n"], Docs { summary: "```\n`n`\n```" })
  expect content(heir, lua())[0] == "`n`"
  expect doccomment.render(heir, lua()).warnings == [:doubtful_name(:summary, "n")]
}

test "an inherited fence's language isn't taken for a name" {
  heir = implementing(["size"], ["n"], Docs { summary: "```n\na\n```" })
  expect doccomment.render(heir, lua()).warnings.is_empty()
}

test "inherited lines don't become a fence by being joined" {
  summary = "```\n\n```\nc\n\nb\n\n```"
  convention = each_preset()
  expect content(implementing(["size"], ["n"], Docs { summary }), convention)
    .starts_with(content(summarized(summary), convention))
}
