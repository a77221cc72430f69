// Tries the renaming of inherited mentions, and the warnings about it.
import doccomment { Comment, Declaration, Docs, Example, Reference, Signature, Warning }
import doccomment/conventions { Convention, ProseStyle, Quoting }
import doccomment/presets { javadoc, rustdoc }
import ./helpers { Fragment, implementing, taking, unwrapped }

test "a name that's both a parameter's and a type parameter's means the parameter" {
  ancestor = Declaration {
    signature: Signature { ..taking(["T"]), type_parameters: ["T"] },
    docs: Docs {
      summary: "Uses `T`.",
      type_parameters: Map.of_pairs([("T", "Its type.")]),
      parameters: Map.of_pairs([("T", "The value.")]),
    },
  }

  signature = Signature { ..taking(["item"]), type_parameters: ["U"] }
  text = """
    /**
     * Uses \{@code item}.
     *
     * @param <U> Its type.
     * @param item The value.
     */

    """

  expect doccomment.render(Declaration { signature, implements: [ancestor] }, javadoc())
    == Comment { text, warnings: [] }
}

test "a name that may be a method's gets a warning if it's changed" {
  summary = "Pads if `length` is more than `length()`."
  comment = doccomment.render(implementing(["size"], ["length"], Docs { summary }), javadoc())
  expect comment.text.lines()[1] == ` * Pads if {@code size} is more than {@code size()}.`
  expect comment.warnings == [:doubtful_name(:summary, "length")]

  unchanged = implementing(["length"], ["length"], Docs { summary })
  expect doccomment.render(unchanged, javadoc()).warnings.is_empty()
}

test "a name that may be a keyword, an option or a field is renamed, with one warning" {
  (code, written) = each(
    ("open(mode=mode)", `{@code open(flags=flags)}`),
    ("--mode", `{@code --flags}`),
    ("@mode", "<code>&#64;flags</code>"),
    ("1+x-mode", `{@code 1+x-flags}`),
  )

  heir = implementing(["flags"], ["mode"], Docs { summary: "`{code}`" })
  comment = doccomment.render(heir, javadoc())
  expect comment.text.lines()[1] == " * {written}"
  expect comment.warnings == [:doubtful_name(:summary, "mode")]
}

test "any other name is taken for the parameter, with no warning" {
  code = each(`mode="r"`, "f(mode==1)", "f(mode)", "a - mode", "mode.lower()")
  heir = implementing(["flags"], ["mode"], Docs { summary: "`{code}`" })
  comment = doccomment.render(heir, javadoc())
  expect comment.text.lines()[1] == " * \{@code {code.replace("mode", "flags")}}"
  expect comment.warnings.is_empty()
}

// Some of these are parts of others, and most aren't one word.
table OddName    | written: Str {
  short          | "n"
  word           | "size"
  hyphenated     | "max-size"
  starred        | "*args"
  double_starred | "**kwargs"
  spread         | "...rest"
  predicate      | "empty?"
  primed         | "n'"
  accented       | "größe"
}

// The text on each side of a name, and whether that makes it a mention.
table Setting   | before: Str | after: Str | is_mention: Bool {
  alone         | "`"         | "`"        | true
  argument      | "`f(0, "    | ")`"       | true
  first_operand | "`"         | " + 1`"    | true
  last_operand  | "`1+"       | "`"        | true
  remainder     | "`i%"       | "`"        | true
  after_call    | "`f()%"     | "`"        | true
  length        | "`1+#"      | "`"        | true
  bare          | "the "      | ","        | false
  member        | "`self::"   | "`"        | false
  quoted        | "`f(\""     | "\")`"     | false
  method        | "`List#"    | "`"        | false
  private_field | "`this.#"   | "`"        | false
  escape        | "`\\"       | "`"        | false
  format        | "`%"        | "`"        | false
  next_format   | "`%Y%"      | "`"        | false
  string_prefix | "`"         | "\"x\"`"   | false
}

data Use { position: u8, setting: Setting }

fn written(names: [OddName]) -> List<Text> { Set.of(names).map(name => "{name.written}") }

// This escapes and wraps nothing, so the comment shows the summary just as it was inherited.
fn render_verbatim(heir: Declaration) -> Comment {
  convention = Convention {
    ..rustdoc(),
    prose: ProseStyle { code: [Quoting { open: "`", close: "`" }] },
  }

  doccomment.render(heir, convention, unwrapped)
}

test "an inherited name is renamed by position, or else there's a warning" (
  first: OddName,
  others: List<OddName>,
  ours: List<OddName>,
  uses: List<Use>,
) {
  old_names = written([first] + others)
  names = written(ours)
  var given = "S", wanted = "S", gone = Set<Warning>(), doubtful = Set<Warning>()
  for Use { position, setting } in uses {
    at = Int(position) % old_names.size
    old_name = old_names[at]
    new_name = names.get(at) else ""
    given.add(" {setting.before}{old_name}{setting.after}")
    wanted.add(
      " {setting.before}{if setting.is_mention { new_name } else { old_name }}{setting.after}"
    )
    if setting.is_mention and new_name == "" { gone.add(:not_inherited(:summary, old_name)) }
    if not setting.is_mention and new_name != old_name {
      doubtful.add(:doubtful_name(:summary, old_name))
    }
  }

  heir = implementing(names, old_names, Docs { summary: given }, is_described: false)
  comment = render_verbatim(heir)
  warnings = Set.of(comment.warnings.filter(warning => warning is not :undocumented(_)))
  expect comment.text == if gone.is_empty() { "/// {wanted}\n" } else { "" }
  expect warnings == if gone.is_empty() { doubtful } else { gone }
}

// The heir has x for a and V for T, and keeps the name b.
table Token | written: Str {
  changed   | "a"
  assigned  | "a="
  compared  | "a=="
  kept      | "b"
  generic   | "T"
  open      | "("
  close     | ")"
  equals    | "="
  at        | "@"
  hyphen    | "-"
  dot       | "."
  quote     | "'"
  space     | " "
}

// Whether the one-letter name here could be a method, a field, an option or a keyword.
fn could_be_another(code: Str, at: Int) -> Bool {
  code[at + 1] == '('
    or code[at - 1] is '@' | '-'
    or (code[at + 1] == '=' and code[at + 2] != '=' and code[..at].has('('))
}

test "a changed name gets one warning if it could be another's, and otherwise none" (
  spans: List<List<Token>>,
) {
  codes = spans.map(tokens => "`[{tokens.map(token => token.written).join("")}]`")
  ancestor = Declaration {
    signature: Signature { ..taking(["a", "b"]), type_parameters: ["T"] },
    docs: Docs { summary: "S({codes.join(",")})" },
  }

  signature = Signature { ..taking(["x", "b"]), type_parameters: ["V"] }
  comment = render_verbatim(Declaration { signature, implements: [ancestor] })

  var wanted = Set<Warning>()
  shown = comment.text.trim_prefix("/// S(").trim_suffix(")\n").split(',').list()
  for index, code in codes {
    for at, byte in code.bytes {
      if byte is not 'a' | 'T' or code[at - 1].is_letter() or code[at + 1].is_letter() { continue }
      is_left_alone = shown[index][at] == byte
      if is_left_alone or could_be_another(code, at) {
        wanted.add(:doubtful_name(:summary, code[at..at + 1]))
      }
    }
  }

  warnings = comment.warnings.filter(warning => warning is not :undocumented(_))
  expect warnings.size == wanted.size and Set.of(warnings) == wanted
}

// The claims trust the step that cuts inherited text into pieces, so this checks that it loses
// none.
test "under the same names, inherited text gives the comment that it would if it were written" (
  pieces: List<(Text, Fragment, OddName, Setting)>,
) {
  text = "S"
    + pieces
      .map(
        ((
          words,
          fragment,
          name,
          setting,
        )) => "{words}{fragment.written}{setting.before}{name.written}{setting.after}"
      )
      .join("")
  signature = Signature { ..taking(written(OddName.all)), returns: "", errors: ["E"] }
  docs = Docs {
    summary: text,
    details: text,
    parameters: Map.of_pairs([("size", text)]),
    returns: text,
    errors: Map.of_pairs([("E", text)]),
    examples: [Example { code: text, caption: text, language: "c" }],
    references: [Reference { target: :symbol("F"), note: text }],
  }

  parent = Declaration { signature, docs }
  expect doccomment.render(Declaration { signature, implements: [parent] }, rustdoc())
    == doccomment.render(parent, rustdoc())
}
