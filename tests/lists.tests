import doccomment { Declaration, Docs, Example, Layout, Reference }
import doccomment/conventions { BlockStyle, ListMarkup, ListStyle, Wrapper }
import doccomment/presets { csharp, doxygen, javadoc, jsdoc, rustdoc, sphinx }
import ./helpers { content, detailed, each_preset, implementing, lua, summarized, with_parameters }

test "Javadoc has a list under its tag, and then what follows" {
  declaration = with_parameters([
    ("mode", "How:\n- `r`: reads\n* `w`: writes @once\n\nThe default is `r`."),
    ("n", "How many."),
  ])

  expect content(declaration, javadoc())[2..] == [
    "@param mode How:",
    "<ul>",
    `<li>{@code r}: reads</li>`,
    `<li>{@code w}: writes &#64;once</li>`,
    "</ul>",
    `<p>The default is {@code r}.`,
    "@param n How many.",
  ]
}

test "Javadoc has no empty paragraph before a list" {
  expect content(detailed("- a\n- b"), javadoc())
    == ["Does it.", "", "<ul>", "<li>a</li>", "<li>b</li>", "</ul>"]
}

test "items are numbered from 1, and wrap under their text" {
  declaration = detailed("1. Check that the file is there.\n   - twice\n7. Open it.")
  expect doccomment.render(declaration, rustdoc(), Layout { width: 30 }).text == """
    /// Does it.
    ///
    /// 1. Check that the file is
    ///    there.
    ///    - twice
    /// 2. Open it.

    """

  expect content(summarized("1. a - b\n".repeat(10)), rustdoc(), 5)[27..]
    == ["10. a", `    \-`, "    b"]
}

test "each preset can start a tag's text with a list, and nest another in it" {
  (convention, wanted) = each(
    (javadoc(), "@param p|<ol>|<li>a|<p>b|<ul>|<li>c</li>|</ul>|</li>|</ol>"),
    (doxygen(), "@param p|<ol>|<li>a|<br>b|<ul>|<li>c</li>|</ul>|</li>|</ol>"),
    (jsdoc(), "@param p -|1. a||   b|   - c"),
    (rustdoc(), "* `p` -|  1. a||     b|     - c"),
    (sphinx(), ":param p:||  1. a||     b||     - c"),
    (
      csharp(),
      `<param name="p">|<list type="number">|<item><description>a|<para>b</para>|`
        + `<list type="bullet">|<item><description>c</description></item>|</list>|`
        + "</description></item>|</list>|</param>",
    ),
  )

  lines = content(with_parameters([("p", "1. a\n\n b\n - c")]), convention)
  expect lines.join("|").ends_with("|{wanted}")
}

test "a list in the summary doesn't draw in one that starts the details" {
  (convention, comment) = each((rustdoc(), "<!-- -->"), (jsdoc(), "<!-- -->"), (sphinx(), ".."))
  summary = each("- a", "1. a")
  expect content(Declaration { docs: Docs { summary, details: summary } }, convention)
    == [summary, "", comment, "", summary]

  other = if summary == "- a" { "1. b" } else { "- b" }
  expect content(Declaration { docs: Docs { summary, details: other } }, convention)
    == [summary, "", other]
  expect not content(Declaration { docs: Docs { summary, deprecation: summary } }, convention)
    .has(comment)
}

test "a convention of my own can describe lists" {
  var convention = lua()
  convention.blocks = BlockStyle {
    lists: ListStyle {
      bullets: ListMarkup { item: Wrapper { open: "• " } },
      numbers: ListMarkup { item: Wrapper { open: "($number) ", close: ";" } },
      is_hanging: true,
    },
  }

  expect content(with_parameters([("p", "1. @a\n  - b c\n1. d")]), convention, 9)[2..]
    == ["@param p", "  (1) &#64;a", "      • b", "        c", "  ;", "  (2) d;"]
}

test "a convention that has no lists writes each item as a paragraph of escaped words" {
  expect doccomment.render(summarized("- a @b\n- c"), lua()).text
    == "--[[--\n- a &#64;b\n\n- c\n]]\n"
  expect content(summarized("1. a\n   * b\n7. c"), lua()) == ["1. a", "", "- b", "", "2. c"]
}

test "a caption and a note have no lists" {
  docs = Docs {
    examples: [Example { code: "f()", caption: "- a\n- b" }],
    references: [Reference { target: :symbol("F"), note: "- a\n- b" }],
  }

  expect content(Declaration { docs }, each_preset()).join("\n").count("- a - b") == 2
}

test "an inherited list keeps its items, and their mentions are renamed" {
  heir = implementing(["size"], ["n"], Docs { summary: "- `n`\n  1. a\n  5. `n\n+ 1`" })
  expect content(heir, lua())[..5] == ["- size", "", "1. a", "", "2. size + 1"]
}

test "inherited lines don't become an item by being joined" {
  summary = each("-\na", "1.\na", "1. a\n\n2.\nb")
  convention = each_preset()
  expect content(implementing(["size"], ["n"], Docs { summary }), convention)
    .starts_with(content(summarized(summary), convention))
}
