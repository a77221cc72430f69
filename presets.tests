import ./doccomment { Declaration, Docs, Example, Layout, Parameter, Reference, Signature }
import /tests/helpers { summarized }

fn every_part() -> Declaration {
  Declaration {
    signature: Signature {
      type_parameters: ["T"],
      parameters: [Parameter { name: "item", type_name: "T" }],
      returns: "T",
      errors: ["Full"],
    },
    docs: Docs {
      summary: "Adds `item`.",
      details: "More.",
      type_parameters: Map.of_pairs([("T", "Kind.")]),
      parameters: Map.of_pairs([("item", "One.\n\nTwo.")]),
      returns: "A `T`.",
      errors: Map.of_pairs([("Full", "No room.")]),
      deprecation: "Old.",
      examples: [Example { caption: "So:", code: "add(\n  1)", language: "text" }],
      references: [
        Reference { target: :symbol("Bag") },
        Reference { target: :url("http://a.test"), note: "Site." },
      ],
    },
  }
}

fn summary_in(convention: Convention, summary: Str) -> Text {
  doccomment.render(summarized(summary), convention, Layout { width: 24 }).text
}

test "Javadoc has every part" {
  expect doccomment.render(every_part(), javadoc()).text == """
    /**
     * Adds \{@code item}.
     *
     * <p>More.
     *
     * <p>So:
     * <pre>
     * add(
     *   1)
     * </pre>
     *
     * @param <T> Kind.
     * @param item One.
     *   <p>Two.
     * @return A \{@code T}.
     * @throws Full No room.
     * @see Bag
     * @see <a href="http://a.test">http://a.test</a> Site.
     * @deprecated Old.
     */

    """
}

test "JSDoc has every part" {
  expect doccomment.render(every_part(), jsdoc()).text == """
    /**
     * Adds `item`.
     *
     * More.
     *
     * @template T - Kind.
     * @param \{T} item - One.
     *
     *   Two.
     * @returns \{T} A `T`.
     * @throws \{Full} No room.
     * @deprecated Old.
     * @see \{@link Bag}
     * @see \{@link http://a.test} Site.
     * @example <caption>So:</caption>
     * add(
     *   1)
     */

    """
}

test "Doxygen has every part" {
  expect doccomment.render(every_part(), doxygen()).text == """
    /**
     * @brief Adds `item`.
     *
     * More.
     *
     * So:
     * @code
     * add(
     *   1)
     * @endcode
     *
     * @tparam T Kind.
     * @param item One.
     *   <br>Two.
     * @return A `T`.
     * @throws Full No room.
     * @deprecated Old.
     * @see Bag
     * @see http://a.test Site.
     */

    """
}

test "rustdoc has every part" {
  expect doccomment.render(every_part(), rustdoc()).text.split_text("///\n") == [
    "/// Adds `item`.\n",
    "/// More.\n",
    "/// # Deprecated\n",
    "/// Old.\n",
    "/// # Type parameters\n",
    "/// * `T` - Kind.\n",
    "/// # Arguments\n",
    "/// * `item` - One.\n",
    "///   Two.\n",
    "/// # Returns\n",
    "/// A `T`.\n",
    "/// # Errors\n",
    "/// * `Full` - No room.\n",
    "/// # Examples\n",
    "/// So:\n/// ```text\n/// add(\n///   1)\n/// ```\n",
    "/// # See also\n",
    "/// * [`Bag`]\n/// * <http://a.test> Site.\n",
  ]
}

test "C# has every part" {
  expect doccomment.render(every_part(), csharp()).text == """
    /// <summary>Adds <paramref name="item"/>.</summary>
    /// <remarks>More.</remarks>
    /// <remarks>Deprecated: Old.</remarks>
    /// <typeparam name="T">Kind.</typeparam>
    /// <param name="item">One.
    /// <para>Two.</para></param>
    /// <returns>A <typeparamref name="T"/>.</returns>
    /// <exception cref="Full">No room.</exception>
    /// <example>So:
    /// <code>
    /// add(
    ///   1)
    /// </code>
    /// </example>
    /// <seealso cref="Bag"></seealso>
    /// <seealso href="http://a.test">Site.</seealso>

    """
}

test "Sphinx has every part" {
  expect doccomment.render(every_part(), sphinx()).text == """
    \"\"\"
    Adds ``item``.

    More.

    .. warning:: Deprecated: Old.

    :Type parameter T: Kind.
    :param item: One.

      Two.
    :returns: A ``T``.
    :raises Full: No room.

    So:

    .. code-block:: text

        add(
          1)

    .. seealso:: :py:obj:`Bag`
    .. seealso:: `<http://a.test>`__ Site.
    \"\"\"

    """
}

test "Java's Unicode escapes can't end a comment" {
  expect summary_in(javadoc(), `\u002a/`) == "/** &#92;u002a/ */\n"
}

test "C gets line comments when a block comment isn't safe" {
  expect summary_in(doxygen(), "`*/` C:\\") == "/// @brief `*/` C:\\\\\n///\n"
}

test "quotes are escaped for Doxygen, which reads no escapes between them" {
  expect summary_in(doxygen(), `"@a"`).lines()[1] == ` * @brief \"\@a\"`
}

test "a docstring is plain, raw or escaped, as its content needs" {
  expect summary_in(sphinx(), "Plain.").lines() == [`"""Plain."""`]
  expect summary_in(sphinx(), `Say "a"`).lines() == [`"""`, `Say "a"`, `"""`]
  expect summary_in(sphinx(), "`\\d`").lines() == [`r"""`, "``\\d``", `"""`]
  expect summary_in(sphinx(), "`\\d\"\"\"`").lines() == [`"""`, "``" + `\\d\"\""` + "``", `"""`]
}

test "wrapping doesn't turn a word into a heading or a list" {
  expect summary_in(rustdoc(), "a # b ccccccccccccccc # d eeeeeeeeeeeeeee 12. f").lines()
    == ["/// a # b", "/// ccccccccccccccc # d", "/// eeeeeeeeeeeeeee 12.", "/// f"]
  expect summary_in(rustdoc(), "aaaaaaaaaaaaaaaaaaaa # bbbbbbbbbbbbbbbbb 1. c").lines()
    == ["/// aaaaaaaaaaaaaaaaaaaa", `/// \# bbbbbbbbbbbbbbbbb`, `/// 1\. c`]
}

test "JSDoc alters an example only where it has to, and says so" {
  examples = [Example { code: `import "@scope/a"` }, Example { code: "@sealed /* a */" }]
  comment = doccomment.render(Declaration { docs: Docs { summary: "A.", examples } }, jsdoc())
  expect comment.text.lines()[3..7]
    == [" * @example", ` * import "@scope/a"`, " * @example", ` * \@sealed /* a *\/`]
  expect comment.warnings == [:altered(:example(1))]
}

test "Sphinx's prose doesn't become a list or a heading" {
  (summary, written) = each(
    ("(1) Reads the file.", `\(1) Reads the file.`),
    ("J. Smith's method.", `J\. Smith's method.`),
    ("iv) Reads.", `iv\) Reads.`),
    ("• Reads the file.", `\• Reads the file.`),
    ("]]]]", `\]]]]`),
    (`\\`, `\ \\\\`),
  )

  expect summary_in(sphinx(), summary).lines()[1] == written
}

test "inline code can't end JSDoc's caption" {
  tag = each("caption", "CAPTION")
  docs = Docs { examples: [Example { caption: "`</{tag}>`", code: "f()" }] }
  expect doccomment.render(Declaration { docs }, jsdoc()).text.lines()[1]
    == " * @example <caption>&lt;/{tag}></caption>"
}

test "Sphinx's inline code can start with the bracket that would close the one before it" {
  (summary, written) = each(("(`)`)", "(\\ ``)``)"), ("[`] *a*`]", "[\\ ``] *a*``]"))
  expect summary_in(sphinx(), summary).contains(written)
}

test "an example's code can't start JSDoc's caption" {
  tag = each("caption", "Caption", "captioN")
  docs = Docs { summary: "A.", examples: [Example { code: "<{tag}>a</{tag}>\n<Captions/>" }] }
  comment = doccomment.render(Declaration { docs }, jsdoc())
  expect comment.text.lines()[4..6] == [" * \\<{tag}>a</{tag}>", " * <Captions/>"]
  expect comment.warnings == [:altered(:example(0))]
}

test "a caption's paragraphs stay apart in Javadoc" {
  docs = Docs { examples: [Example { caption: "One.\n\nTwo.", code: "f()" }] }
  expect doccomment.render(Declaration { docs }, javadoc()).text.lines()[1..4]
    == [" * <p>One.", " *", " * <p>Two."]
}
