// Renders hostile text in each preset, and has other people's compilers and parsers read it back.
import doccomment { Declaration, Docs, Example, Layout, Parameter, Signature }
import exec
import json { Json }
import random
import doccomment/presets

const fragments: List<Text> = [
  " ",
  " ",
  " ",
  " ",
  "\n",
  "\n\n",
  "\r",
  "\t",
  "\u{2028}",
  "\u{85}",
  "\u{a0}",
  "\u{0}",
  "\u{202e}",
  "word",
  "é",
  "*",
  "/",
  "*/",
  "/*",
  `\`,
  `\u002a`,
  `\user`,
  "??/",
  `"`,
  `"""`,
  "`",
  "`",
  "```",
  "@",
  "@param x",
  `{@link y}`,
  `{`,
  "}",
  "@endcode",
  "</pre>",
  "</summary>",
  "<b>",
  "&amp;",
  "]]>",
  ":param x:",
  ".. note::",
  "#",
  "-",
  "12.",
  "~~~",
  "===",
  "_",
  "[a](b)",
  "|",
  ">",
  "(1)",
  "J.",
  "iv)",
  "•",
  "‣",
  "⁃",
  "(",
  ")",
  "[",
  "]",
  "'",
  "::",
]

data Case is Json { preset: Text, prose: Text, code: Text, comment: Text }

fn hostile_text(edit rng: random.Rng) -> Text {
  var pieces: List<Text> = ["word"]
  for _ in 0..rng.below(24) { pieces.push(fragments[rng.below(fragments.size)]) }
  rng.shuffle(edit pieces)
  pieces.join("")
}

// With no code it has only a summary, which can take a one-line form.
fn declaration(prose: Str, code: Str) -> Declaration {
  if code.is_empty() { return Declaration { docs: Docs { summary: prose } } }
  Declaration {
    signature: Signature { parameters: [Parameter { name: "b" }, Parameter { name: "a" }] },
    docs: Docs {
      summary: prose,
      parameters: Map.of_pairs([("a", prose), ("b", prose)]),
      examples: [Example { code, language: "text" }],
    },
  }
}

fn main() {
  conventions = [
    ("javadoc", presets.javadoc()),
    ("jsdoc", presets.jsdoc()),
    ("doxygen", presets.doxygen()),
    ("rustdoc", presets.rustdoc()),
    ("csharp", presets.csharp()),
    ("sphinx", presets.sphinx()),
  ]

  var rng = random.new(1), cases = List<Case>()
  for round in 0..1500 {
    prose = hostile_text(edit rng)
    code = if round % 3 == 0 { "" } else { hostile_text(edit rng) }
    layout = Layout { width: rng.below(100) }
    for (preset, convention) in conventions {
      comment = doccomment.render(declaration(prose, code), convention, layout).text
      cases.push(Case { preset, prose, code, comment })
    }
  }

  options = exec.Start { input_permit: exec.any_input() }
  input = json.encode(cases)
  Console.print(exec.output("python3 test/readers/read_back.py", options, input: input.bytes))
}
