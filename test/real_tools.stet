// Renders hostile text in each preset, and has other people's compilers and parsers read it back.
// readers/samples.stet says what is rendered, and readers/read_back.py how it's read.
import doccomment { Layout }
import exec
import json { Json }
import doccomment/presets
import ./readers/samples { Item }

// If the preset refused to write it, then `refused` is the topic that it blamed.
data Case is Json {
  preset: Text,
  indent: Text,
  is_structured: Bool,
  items: List<Item>,
  comment: Text = "",
  refused: Text = "",
}

const indents: List<Text> = ["", "  ", "    ", "\t", " \t "]

fn main() {
  conventions = [
    ("javadoc", presets.javadoc()),
    ("jsdoc", presets.jsdoc()),
    ("doxygen", presets.doxygen()),
    ("rustdoc", presets.rustdoc()),
    ("csharp", presets.csharp()),
    ("sphinx", presets.sphinx()),
  ]

  var all = samples.all(), cases = List<Case>()
  for index, edit sample in all {
    layout = Layout { width: sample.rng.below(100), indent: indents[index % indents.size] }
    for (preset, convention) in conventions {
      var case = Case {
        preset,
        indent: layout.indent,
        is_structured: sample.is_structured,
        items: sample.items,
      }

      case.comment = doccomment.render(
        sample.heir, convention, layout,
      ).text catch :unwritable(topic) {
        case.refused = "{topic}"
        ""
      }

      cases.push(case)
    }
  }

  options = exec.Start { input_permit: exec.any_input() }
  input = json.encode(cases)
  Console.print(exec.output("python3 test/readers/read_back.py", options, input: input.bytes))
}
