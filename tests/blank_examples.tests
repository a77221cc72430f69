// Tries examples whose code is blank, and those that are missing since their caption is too.
import doccomment { Comment, Declaration, Docs, Example, Warning }
import doccomment/conventions { CodeBlock, Convention, ExampleStyle, Form, Part, Section }
import doccomment/presets { csharp, doxygen, javadoc, jsdoc, rustdoc, sphinx }
import ./helpers { each_preset }

fn with_examples(examples: [Example], implements: [Declaration] = []) -> Declaration {
  Declaration { docs: Docs { summary: "Does it.", examples }, implements }
}

test "an example with no code keeps its caption, but has no block and no lines" {
  code = each("", "\n\n")
  declaration = Declaration { docs: Docs { examples: [Example { code, caption: "So." }] } }
  expect doccomment.render(declaration, sphinx()).text == "\"\"\"\nSo.\n\n\"\"\"\n"
  expect doccomment.render(declaration, rustdoc()).text == "/// # Examples\n///\n/// So.\n"
}

test "an example with no code and no caption is missing, and doesn't stop inheritance" {
  blank = Example { code: " \n\n" }
  parent = with_examples([Example { code: "f()" }])
  convention = each_preset()
  comment = doccomment.render(with_examples([blank], [parent]), convention)
  expect comment == doccomment.render(with_examples([], [parent]), convention)
  expect comment.text.contains("f()")
  expect doccomment.render(with_examples([blank]), rustdoc()).text == "/// Does it.\n"
}

test "an example with only a caption has no block, and is still my own" {
  parent = with_examples([Example { code: "f()" }])
  declaration = with_examples([Example { code: "", caption: "See the guide." }], [parent])
  (convention, wanted) = each(
    (javadoc(), "/**\n * Does it.\n *\n * <p>See the guide.\n */\n"),
    (doxygen(), "/**\n * @brief Does it.\n *\n * See the guide.\n */\n"),
    (csharp(), "/// <summary>Does it.</summary>\n/// <example>See the guide.\n/// </example>\n"),
  )

  expect doccomment.render(declaration, convention).text == wanted
}

test "a blank example has no tag, but counts in the number of the next" {
  declaration = with_examples([Example { code: "" }, Example { code: "a */ b" }])
  comment = doccomment.render(declaration, jsdoc())
  expect comment.text.count("@example") == 1
  expect comment.warnings.map(warning => "{warning}")
    == ["example 2 had to be altered to be safe in the comment"]
}

table Filling | written: Str                     | is_blank: Bool {
  nothing     | ""                               | true
  whitespace  | " \t\n\r\n"                      | true
  invisible   | "\u{a0}\u{200b}\u{feff}\u{2028}" | true
  word        | "f()"                            | false
  padded      | "\n \na */ b\n\n"                | false
}

data Draft { code: Filling, caption: Filling }

fn Draft.is_missing(self) -> Bool { @code.is_blank and @caption.is_blank }

// Each level implements the next.
fn drafted(levels: [List<Draft>]) -> Declaration {
  var implements = List<Declaration>()
  for drafts in reverse levels {
    examples =
      drafts.map(draft => Example { code: draft.code.written, caption: draft.caption.written })

    implements = [with_examples(examples, implements)]
  }

  implements[0]
}

test "blank examples change nothing but the numbers of mine in the warnings" (
  own: List<Draft>,
  above: List<List<Draft>>,
) {
  convention = if each(false, true) {
    each_preset()
  } else {
    Convention { ..rustdoc(), sections: Map() }
  }

  levels = ([own] + above).map(drafts => drafts.filter(draft => not draft.is_missing()))
  nearest = levels.first_where(drafts => not drafts.is_empty()) else []
  wanted = doccomment.render(drafted([nearest]), convention)

  listed = if levels[0].is_empty() { nearest } else { own }
  numbers = List.filled_by(listed.size, at => at).filter(at => not listed[at].is_missing())
  warnings = wanted.warnings.map(warning => match warning {
    :altered(:example(index)) => Warning.altered(:example(numbers[index]))
    :no_section(:example(index)) => :no_section(:example(numbers[index]))
    else => warning
  })

  expect doccomment.render(drafted([own] + above), convention)
    == Comment { text: wanted.text, warnings }
}

test "blank code has no block and no lines, and any other code has all of its lines" (
  code: Filling,
) {
  convention = Convention {
    forms: [Form { shape: :lines("|") }],
    examples: ExampleStyle { blocks: [CodeBlock { open: ["<"], close: [">"] }] },
    sections: Map.of_pairs([(Part.examples, Section {})]),
  }

  lines = code.written.lines().map(line => "|{line}\n").join("")
  comment = doccomment.render(drafted([[Draft { code, caption: :word }]]), convention)
  expect comment.text == if code.is_blank { "|f()\n" } else { "|f()\n|<\n{lines}|>\n" }
  expect not comment.warnings.has(:altered(:example(0)))
}
