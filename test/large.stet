// Renders inputs far larger than real ones, checks that nothing is lost, and prints the times.
import doccomment { Declaration, Docs, Example, Parameter, Signature }
import doccomment/conventions { Convention }
import doccomment/presets

const count = 20_000

fn numbered(prefix: Str) -> Signature {
  parameters = List.filled_by(count, index => Parameter { name: "{prefix}{index}" })
  Signature { parameters, returns: "" }
}

const depth = 1_000

fn nested_lists() -> Text {
  List.filled_by(depth, at => " ".repeat(at) + "- deep\n").join("")
}

fn main() {
  docs = Docs {
    summary: "Some `old7` words. ".repeat(count),
    details: "x".repeat(10 * count) + "a`b`".repeat(count) + " `term7`".repeat(count),
    returns: nested_lists() + "1. [a `old7`](ab:c)\n   ```\n   line();\n   ```\n".repeat(count),
    parameters: Map.of(numbered("old").parameters, each => (each.name, "Is `{each.name}`.")),
    examples: [Example { code: "line(); /* a */\n".repeat(count) }],
  }

  var ancestor = Declaration { signature: numbered("old"), docs }
  for _ in 0..20 { ancestor = Declaration { implements: [ancestor] } }

  heir = Declaration { signature: numbered("new"), implements: [ancestor] }
  spellings = Map.of(numbered("term").parameters, each => (each.name, "spelled_{each.name}"))
  for convention in [
    presets.javadoc(),
    presets.jsdoc(),
    presets.doxygen(),
    presets.rustdoc(),
    presets.csharp(),
    presets.sphinx(),
  ] {
    start = Clock.monotonic()
    comment = doccomment.render(heir, Convention { ..convention, spellings: copy spellings })
    if comment.text.count("new") != 4 * count
        or comment.text.count("line()") != 2 * count
        or comment.text.count("ab:c") != count
        or comment.text.count("spelled") != count
        or comment.text.count("deep") != depth {
      panic("a parameter, a mention, a line, a link, a spelling or an item was lost")
    }

    Console.print("{comment.text.size} bytes in {Clock.monotonic() - start}")
  }
}
