// Tries to make content start a tag that nobody asked for.
import doccomment { Declaration, Docs, Example, Layout, Parameter, Reference, Signature }
import doccomment/conventions {
  CodeBlock, Convention, ExampleStyle, Form, Part, ProseStyle, Quoting, Section, Wrapper,
}
import unicode
import doccomment/presets { javadoc, jsdoc }
import ./helpers { Fragment }

test "no name, type or symbol starts a tag in Javadoc or JSDoc" {
  name = each("@x", `{@x}`, "a @x", "a\n@x", "*/@x")
  declaration = each(
    Declaration { signature: Signature { returns: name }, docs: Docs { returns: "R" } },
    Declaration { docs: Docs { errors: Map.of_pairs([(name, "E")]) } },
    Declaration { docs: Docs { references: [Reference { target: :symbol(name) }] } },
  )

  comment = doccomment.render(declaration, each(javadoc(), jsdoc())) catch :unwritable(_) { return }

  expect not comment.text.contains(" @x") and not comment.text.contains(`{@x`)
}

test "a tag that a convention lists never starts a line, though there's no markup before it" (
  fragments: List<Fragment>,
  width: u8,
) {
  escapes = conventions.replacing([("@", `\@`)], at: :line_start)
  bare = Quoting { open: each("", " "), escapes }
  convention = Convention {
    forms: [Form { shape: :lines("// ") }],
    prose: ProseStyle { escapes, code: [bare], parameter: bare },
    examples: ExampleStyle { blocks: [CodeBlock { escapes }] },
    symbol_link: Quoting { open: "$target ", escapes },
    name_escapes: escapes,
    sections: Map.of(Part.all, part => (part, Section { item: Wrapper { open: "$name" } })),
  }

  text = fragments.map(fragment => fragment.written).join("")
  declaration = Declaration {
    signature: Signature { parameters: [Parameter { name: "@tag" }] },
    docs: Docs {
      summary: text,
      parameters: Map.of_pairs([("@tag", text)]),
      examples: [Example { code: text, caption: text }],
      references: [Reference { target: :symbol("@tag"), note: text }],
    },
  }

  comment = doccomment.render(declaration, convention, Layout { width: width % 20 })
  for line in comment.text.lines() {
    expect not unicode.trim(line.trim_prefix("//")).starts_with("@")
  }
}
