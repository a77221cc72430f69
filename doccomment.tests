import ./conventions { Form, ProseStyle, Section, Wrapper, refusing }
import ./presets
import /tests/helpers { describing, summarized, taking }

// A convention in the manner of NumPy's, in Lua's comments.
fn numpy() -> Convention {
  Convention {
    forms: [Form { shape: :block("--[[", "", "]]") }, Form { shape: :lines("-- ") }],
    sections: Map.of_pairs([
      (Part.summary, Section {}),
      (
        :parameters,
        Section {
          heading: ["Parameters"],
          item: Wrapper { open: "$name\n" },
          typed_item: Wrapper { open: "$name : $type\n" },
          indent: "    ",
        },
      ),
    ]),
  }
}

test "an override gets a wrapped comment under its own names" {
  parent = Declaration {
    signature: taking(["src", "n"]),
    docs: Docs {
      ..describing([
        ("n", "How many bytes of `src` to copy, at the very most."),
        ("src", "Theirs."),
      ]),
      summary: "Copies from `src`.",
      details: "One.\n\nTwo.",
    },
  }

  child = Declaration {
    signature: taking(["input", "limit", "mode"]),
    docs: describing([("source", "Stale."), ("input", "Any */* @type.")]),
    implements: [parent],
  }

  comment = render(child, presets.javadoc(), Layout { width: 50, indent: "  " })
  expect comment.text == """
      /**
       * Copies from \{@code input}.
       *
       * <p>One.
       *
       * <p>Two.
       *
       * @param input Any *&#47;* &#64;type.
       * @param limit How many bytes of \{@code input}
       *   to copy, at the very most.
       */

    """

  expect comment.warnings.map(warning => "{warning}") == [
    "parameter mode is undocumented",
    "parameter source is left out, since it isn't in the signature",
  ]
}

test "warnings come in order: what's missing, left out, inherited, and then altered" {
  ancestor = Declaration {
    signature: taking(["n", "flags"]),
    docs: Docs { summary: "Reads n bytes.", details: "Uses `flags`." },
  }

  heir = Declaration {
    signature: Signature { ..taking(["k"]), returns: "" },
    docs: Docs {
      ..describing([("k", "K."), ("old", "Old.")]),
      examples: [Example { code: "a */ b" }],
    },
    implements: [ancestor],
  }

  expect render(heir, presets.jsdoc()).warnings.map(warning => "{warning}") == [
    "the result is undocumented",
    "parameter old is left out, since it isn't in the signature",
    `the inherited text of the summary has "n", which may now be the wrong name`,
    "the detailed description isn't inherited, since it mentions flags, which is gone",
    "example 1 had to be altered to be safe in the comment",
  ]
}

test "the first safe form is picked" {
  expect render(summarized("a[b]"), numpy()).text == "--[[\na[b]\n]]\n"
  expect render(summarized("a[b[c]]"), numpy()).text == "-- a[b[c]]\n"
  expect render(summarized("]]"), Convention {
    ..numpy(),
    forms: numpy().forms[..1],
  }) fails :no_safe_form
}

test "one line is used only if it fits" {
  expect render(summarized("Hello."), presets.javadoc(), Layout { width: 13 }).text
    == "/** Hello. */\n"
  expect render(summarized("Hello."), presets.javadoc(), Layout { width: 12 }).text
    == "/**\n * Hello.\n */\n"
}

test "width is measured in columns" {
  expect render(summarized("日本 語 é ]]"), numpy(), Layout { width: 14, indent: "\t" }).text
    == "\t-- 日本 語\n\t-- é ]]\n"
}

test "a tab in the indent counts as tab_width columns" {
  declaration = summarized("One two three four.")
  layout = Layout { width: 24, indent: "\t" }
  expect render(declaration, presets.rustdoc(), layout).text == "\t/// One two three\n\t/// four.\n"
  expect render(declaration, presets.rustdoc(), Layout { ..layout, tab_width: 8 }).text
    == "\t/// One two\n\t/// three four.\n"
}

test "a section can have a heading, types, and line breaks in its markup" {
  signature = Signature {
    parameters: [Parameter { name: "a", type_name: "int |\n nil" }, Parameter { name: "b" }],
  }

  docs = describing([("a", "One.\n\nTwo."), ("b", "B.")])
  expect render(Declaration { signature, docs }, numpy()).text
    == "--[[\nParameters\na : int | nil\n    One.\n\n    Two.\nb\n    B.\n]]\n"
}

test "with nothing to say there's no comment, and text with no section gets a warning" {
  expect render(Declaration { docs: Docs { deprecation: "Old." } }, numpy())
    == Comment { text: "", warnings: [:undocumented(:summary), :no_section(:deprecation)] }
}

test "names that would be misread are refused" {
  name = each("a b", "a\n@return", "`a`")
  expect render(Declaration { signature: taking([name]) }, numpy()) fails :bad_name(_)
  expect render(Declaration { signature: Signature { errors: [""] } }, numpy()) fails :bad_name("")

  repeated = Declaration { signature: taking(["", "", "a", "a"]) }
  expect render(repeated, numpy()) fails :duplicate_name("a")
}

test "an ancestor's duplicate name is refused, since a mention of it has no one position" {
  parent = Declaration { signature: taking(["a", "a"]), docs: Docs { summary: "`a`" } }
  heir = Declaration { signature: taking(["x", "y"]), implements: [parent] }
  expect render(heir, numpy()) fails :duplicate_name("a")
}

test "text that can't be escaped is refused" {
  strict = Convention { ..numpy(), prose: ProseStyle { escapes: refusing(["@"]) } }
  expect render(summarized("a@b"), strict) fails :unwritable(:summary)

  odd = Declaration { signature: taking(["a*/"]), docs: describing([("a*/", "A.")]) }
  expect render(odd, presets.javadoc()) fails :unwritable(:parameter("a*/"))
}

expect render(summarized("A."), numpy(), Layout { indent: "x" }) fails :bad_indent

test "examples are escaped, and never wrapped" {
  examples = [
    Example { code: "@Test /* a long line */\r\n\r\n  f(a < b);\r\n", caption: "A test of `f`:" },
    Example { code: "g();" },
  ]

  expect render(Declaration { docs: Docs { examples } }, presets.javadoc(), Layout {
    width: 20,
  }).text == """
    /**
     * <p>A test of
     * \{@code f}:
     * <pre>
     * &#64;Test /* a long line *&#47;
     *
     *   f(a &lt; b);
     * </pre>
     *
     * <pre>
     * g();
     * </pre>
     */

    """
}

test "a section's indent moves all of an example's lines alike" {
  var convention = numpy()
  convention.sections[:examples] = Section { heading: ["Usage:"], indent: "  " }
  comment =
    render(Declaration { docs: Docs { examples: [Example { code: "a\n b\u{7}" }] } }, convention)
  expect comment.text == "--[[\nUsage:\n  a\n   bU+0007\n]]\n"
  expect comment.warnings == [:undocumented(:summary), :altered(:example(0))]
}

test "blank text about an error that isn't declared counts as missing" {
  docs = Docs { summary: "A.", errors: Map.of_pairs([(each("Full", ""), " ")]) }
  expect render(Declaration { docs }, presets.javadoc())
    == Comment { text: "/** A. */\n", warnings: [] }
}
