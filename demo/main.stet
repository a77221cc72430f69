// Documents a method that implements an interface's, and prints its comment in each convention.
import doccomment { Declaration, Docs, Example, Layout, Parameter, Reference, Signature }
import doccomment/presets

fn interface_method() -> Declaration {
  Declaration {
    signature: Signature {
      parameters: [Parameter { name: "glob" }, Parameter { name: "n" }],
      returns: "",
    },
    docs: Docs {
      summary: "Finds at most `n` files that match `glob`.",
      parameters: Map.of_pairs([("n", "The most to return."), ("glob", "A pattern.")]),
      returns: "The paths, which are empty if `n < 1`.",
      examples: [Example { caption: "Two of each:", code: "find(\"a\", 2)\nfind(\"b\", 2)" }],
      references: [Reference { target: :symbol("Finder") }],
    },
  }
}

fn main() {
  method = Declaration {
    signature: Signature {
      parameters: [
        Parameter { name: "pattern", type_name: "string" },
        Parameter { name: "limit", type_name: "number" },
        Parameter { name: "depth", type_name: "number" },
      ],
      returns: "string[]",
    },
    docs: Docs {
      parameters: Map.of_pairs([
        ("pattern", "A pattern such as `src/**/*.c`, in which @home is the user's folder."),
      ]),
    },
    implements: [interface_method()],
  }

  layout = Layout { width: 64 }
  for warning in doccomment.render(method, presets.javadoc(), layout).warnings {
    Console.print("warning: {warning}\n")
  }

  for convention in [
    presets.javadoc(),
    presets.jsdoc(),
    presets.doxygen(),
    presets.rustdoc(),
    presets.csharp(),
    presets.sphinx(),
  ] {
    Console.print(doccomment.render(method, convention, layout).text)
  }
}
