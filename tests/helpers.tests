// The helpers of every test in the package.
import doccomment { Declaration, Docs, Layout, Parameter, Signature }
import doccomment/conventions { Convention, Form, Part, ProseStyle, Section, Wrapper }
import doccomment/presets

pub fn each_preset() -> Convention {
  each(
    presets.javadoc(),
    presets.jsdoc(),
    presets.doxygen(),
    presets.rustdoc(),
    presets.csharp(),
    presets.sphinx(),
  )
}

// The convention that README.md builds by hand, which describes no lists, code blocks or links.
pub fn lua() -> Convention {
  Convention {
    forms: [Form { shape: :block("--[[--", "", "]]") }, Form { shape: :lines("--- ") }],
    prose: ProseStyle { escapes: conventions.replacing([("@", "&#64;")]) },
    name_escapes: conventions.refusing(["@"]),
    sections: Map.of_pairs([
      (Part.summary, Section {}),
      (:parameters, Section { item: Wrapper { open: "@param $name " }, indent: "  " }),
    ]),
  }
}

pub const unwrapped = Layout { width: 1 << 40 }

// Returns the lines that are inside the comment's markers.
pub fn content(declaration: Declaration, convention: Convention, width: Size = 80) -> List<Text> {
  bare = Convention { ..convention, forms: [Form { shape: :lines("|") }] }
  comment = doccomment.render(declaration, bare, Layout { width: width + 1 })
  comment.text.lines().map(line => "{line[1..]}")
}

pub fn with_spellings(convention: Convention, pairs: [(Text, Text)]) -> Convention {
  Convention { ..convention, spellings: Map.of_pairs(pairs) }
}

pub fn taking(names: [Text]) -> Signature {
  Signature { parameters: names.map(name => Parameter { name }) }
}

// Each pair is a parameter's name and its text.
pub fn describing(texts: [(Text, Text)]) -> Docs { Docs { parameters: Map.of_pairs(texts) } }

pub fn summarized(summary: Str) -> Declaration { Declaration { docs: Docs { summary } } }

pub fn detailed(details: Str) -> Declaration {
  Declaration { docs: Docs { summary: "Does it.", details } }
}

pub fn with_parameters(texts: [(Text, Text)]) -> Declaration {
  Declaration {
    signature: taking(texts.map(((name, _)) => "{name}")),
    docs: Docs { ..describing(texts), summary: "Does it." },
  }
}

// Returns an heir with these parameters, whose ancestor has the old ones and the docs. If it's
// described, then each of its parameters has a text of its own, and so no warning.
pub fn implementing(
  names: [Text],
  old_names: [Text],
  docs: Docs,
  is_described: Bool = true,
) -> Declaration {
  Declaration {
    signature: taking(names),
    docs: if is_described { describing(names.map(name => (name, "Text."))) } else { Docs {} },
    implements: [Declaration { signature: taking(old_names), docs }],
  }
}

// Generated texts are made of these, to put a tag after each thing that could hide a line's start.
pub table Fragment | written: Str {
  tag              | "@tag"
  word             | "word"
  space            | " "
  wide_space       | "\u{a0}"
  invisible        | "\u{200b}"
  backtick         | "`"
  tag_as_code      | "`@tag`"
  paragraph        | "\n\n"
}
