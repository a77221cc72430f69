import doccomment { Comment, Declaration, Docs, Layout, Parameter, Signature }
import doccomment/conventions { Convention, Form, Part, ProseStyle, Section, Wrapper }
import doccomment/presets

pub fn each_preset() -> Convention {
  each(
    presets.javadoc(),
    presets.jsdoc(),
    presets.doxygen(),
    presets.rustdoc(),
    presets.csharp(),
    presets.sphinx(),
  )
}

// The convention that README.md builds by hand, which describes no lists, code blocks or links.
pub fn lua() -> Convention {
  Convention {
    forms: [Form { shape: :block("--[[--", "", "]]") }, Form { shape: :lines("--- ") }],
    prose: ProseStyle { escapes: conventions.replacing([("@", "&#64;")]) },
    name_escapes: conventions.refusing(["@"]),
    sections: Map.of_pairs([
      (Part.summary, Section {}),
      (:parameters, Section { item: Wrapper { open: "@param $name " }, indent: "  " }),
    ]),
  }
}

// Returns the lines that are inside the comment's markers.
pub fn content(declaration: Declaration, convention: Convention, width: Size = 80) -> List<Text> {
  bare = Convention { ..convention, forms: [Form { shape: :lines("|") }] }
  comment = doccomment.render(declaration, bare, Layout { width: width + 1 })
  comment.text.lines().map(line => "{line[1..]}")
}

pub fn summarized(summary: Str) -> Declaration { Declaration { docs: Docs { summary } } }

pub fn detailed(details: Str) -> Declaration {
  Declaration { docs: Docs { summary: "Does it.", details } }
}

// The ancestor has these docs and the parameter n, which this declaration calls size.
pub fn inheriting(docs: Docs) -> Declaration {
  ancestor = Declaration {
    signature: Signature { parameters: [Parameter { name: "n" }] },
    docs: Docs { ..docs, parameters: Map.of_pairs([("n", "N.")]) },
  }

  Declaration {
    signature: Signature { parameters: [Parameter { name: "size" }] },
    implements: [ancestor],
  }
}

// Each pair is a parameter's name and its text.
pub fn with_parameters(texts: [(Text, Text)]) -> Declaration {
  Declaration {
    signature: Signature { parameters: texts.map(((name, _)) => Parameter { name }) },
    docs: Docs { summary: "Does it.", parameters: Map.of_pairs(texts) },
  }
}

pub fn taking(names: [Text]) -> Signature {
  Signature { parameters: names.map(name => Parameter { name }) }
}

// The ancestor has these docs, and each of the heir's parameters has a text of its own.
pub fn implementing(names: [Text], old_names: [Text], docs: Docs) -> Declaration {
  Declaration {
    signature: taking(names),
    docs: Docs { parameters: Map.of(names, name => (name, "Text.")) },
    implements: [Declaration { signature: taking(old_names), docs }],
  }
}
