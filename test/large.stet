// Renders inputs far larger than real ones, checks that nothing is lost, and prints the times.
import doccomment { Declaration, Docs, Example, Parameter, Signature }
import doccomment/presets

const count = 20_000

fn numbered(prefix: Str) -> Signature {
  Signature { parameters: List.filled_by(count, index => Parameter { name: "{prefix}{index}" }) }
}

fn main() {
  docs = Docs {
    summary: "Some `old7` words. ".repeat(count),
    details: "x".repeat(10 * count) + "a`b`".repeat(count),
    parameters: Map.of(numbered("old").parameters, each => (each.name, "Is `{each.name}`.")),
    examples: [Example { code: "line(); /* a */\n".repeat(count) }],
  }

  var ancestor = Declaration { signature: numbered("old"), docs }
  for _ in 0..20 { ancestor = Declaration { implements: [ancestor] } }

  heir = Declaration { signature: numbered("new"), implements: [ancestor] }
  for convention in [
    presets.javadoc(),
    presets.jsdoc(),
    presets.doxygen(),
    presets.rustdoc(),
    presets.csharp(),
    presets.sphinx(),
  ] {
    start = Clock.monotonic()
    comment = doccomment.render(heir, convention)
    if comment.text.count("new") != 3 * count or comment.text.count("line()") != count {
      panic("a parameter, a mention or a line was lost")
    }

    Console.print("{comment.text.size} bytes in {Clock.monotonic() - start}")
  }
}
