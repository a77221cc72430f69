// The conventions of some common documentation tools. Each is plain data, so you can change it.

pub module

import ./conventions {
  CodeBlock, Convention, ExampleStyle, Form, Part, ProseStyle, Quoting, Section, Wrapper, refusing,
  replacing,
}

// A section whose items each start with a tag.
fn tagged(open: Str, paragraph: Str = "\n") -> Section {
  Section {
    item: Wrapper { open },
    indent: "  ",
    paragraph: Wrapper { open: paragraph },
    is_compact: true,
  }
}

// Java, for Javadoc.
pub fn javadoc() -> Convention {
  // The compiler reads \u002a as * even in a comment, and rejects a \u that's malformed.
  html = replacing([
    ("&", "&amp;"),
    ("<", "&lt;"),
    (">", "&gt;"),
    ("@", "&#64;"),
    ("*/", "*&#47;"),
    (`\u`, "&#92;u"),
  ])

  names = refusing(["<", `"`, "@", "*/", `\u`])
  Convention {
    forms: [
      Form {
        shape: :one_line("/** ", " */"),
        forbidden: [`\u`],
        escapes: refusing(["*"], at: :line_start),
      },
      Form { shape: :block("/**", " * ", " */"), forbidden: [`\u`] },
    ],
    prose: ProseStyle {
      escapes: html,
      code: [
        Quoting { open: `{@code `, close: "}", escapes: refusing([`{`, "}", "@", "*/", `\u`]) },
        Quoting { open: "<code>", close: "</code>", escapes: html },
      ],
    },
    examples: ExampleStyle {
      caption: Wrapper { open: "<p>" },
      blocks: [CodeBlock { open: ["<pre>"], close: ["</pre>"], escapes: html }],
    },
    symbol_link: Quoting { open: "$target ", escapes: names },
    url_link: Quoting { open: `<a href="$target">$target</a> `, escapes: html },
    name_escapes: names,
    sections: Map.of_pairs([
      (Part.summary, Section { paragraph: Wrapper { open: "\n<p>" } }),
      (:details, Section { item: Wrapper { open: "<p>" }, paragraph: Wrapper { open: "\n<p>" } }),
      (:examples, Section {}),
      (:type_parameters, tagged("@param <$name> ", "<p>")),
      (:parameters, tagged("@param $name ", "<p>")),
      (:returns, tagged("@return ", "<p>")),
      (:errors, tagged("@throws $name ", "<p>")),
      (:references, tagged("@see ", "<br>")),
      (:deprecation, tagged("@deprecated ", "<p>")),
    ]),
  }
}
