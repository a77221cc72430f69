// Tries the rules on the finished comment, through the public interface.
import doccomment { Declaration, Docs, Layout, Parameter, Signature, Warning }
import unicode
import doccomment/conventions {
  CodeBlock, Convention, ExampleStyle, Form, Part, ProseStyle, Quoting, Section, Wrapper,
}
import doccomment/presets
import ./helpers { each_preset, implementing, taking, unwrapped }

// With few names, ancestors often reuse each other's in another position.
type Name = a | b | c | d
data Slot { name: Name, is_documented: Bool, mentioned: u8 }

fn without_duplicates(slots: [Slot]) -> List<Slot> {
  var kept = List<Slot>()
  for slot in slots {
    if not kept.any(other => other.name == slot.name) { kept.push(slot) }
  }

  kept
}

// Each level implements the next. Its texts say where they're from, and mention one parameter.
fn lineage(levels: [List<Slot>]) -> Declaration {
  var implements = List<Declaration>()
  for level, slots in reverse levels {
    var docs = Docs { summary: "S" }
    for slot in reverse slots {
      mentioned = slots[Int(slot.mentioned) % slots.size].name
      if slot.is_documented {
        docs.parameters[slot.name.name] = "{level} `{mentioned.name}`"
      }
    }

    signature = taking(slots.map(slot => "{slot.name.name}"))
    implements = [Declaration { signature, docs, implements }]
  }

  implements[0]
}

fn expected_text(levels: [List<Slot>], position: Int) -> Text? {
  for level, slots in levels {
    slot = slots.get(position) else continue
    mentioned = levels[0].get(Int(slot.mentioned) % slots.size) else continue
    if slot.is_documented { return "{level} \{@code {mentioned.name.name}}" }
  }

  none
}

test "parameters match a plain model of inheritance" (own: List<Slot>, above: List<List<Slot>>) {
  levels = ([own] + above).map(slots => without_duplicates(slots))
  var lines = List<Text>(), warnings = List<Warning>()
  for position, slot in levels[0] {
    if expected_text(levels, position) is some(text) {
      lines.push(" * @param {slot.name.name} {text}")
    } else {
      warnings.push(:undocumented(:parameter(slot.name.name)))
    }
  }

  comment = doccomment.render(lineage(levels), presets.javadoc())
  expect comment.text.lines().filter(line => line.contains("@param")).join("\n") == lines.join("\n")
  expect comment.warnings.filter(warning => warning is not :not_inherited(_, _)) == warnings
}

// Some of these are parts of others, and most aren't one word.
table OddName    | written: Str {
  short          | "n"
  word           | "size"
  hyphenated     | "max-size"
  starred        | "*args"
  double_starred | "**kwargs"
  spread         | "...rest"
  predicate      | "empty?"
  primed         | "n'"
  accented       | "größe"
}

// The text on each side of a name, and whether that makes it a mention.
table Setting   | before: Str | after: Str | is_mention: Bool {
  alone         | "`"         | "`"        | true
  argument      | "`f(0, "    | ")`"       | true
  first_operand | "`"         | " + 1`"    | true
  last_operand  | "`1+"       | "`"        | true
  remainder     | "`i%"       | "`"        | true
  after_call    | "`f()%"     | "`"        | true
  length        | "`1+#"      | "`"        | true
  bare          | "the "      | ","        | false
  member        | "`self::"   | "`"        | false
  quoted        | "`f(\""     | "\")`"     | false
  method        | "`List#"    | "`"        | false
  private_field | "`this.#"   | "`"        | false
  escape        | "`\\"       | "`"        | false
  format        | "`%"        | "`"        | false
  next_format   | "`%Y%"      | "`"        | false
  string_prefix | "`"         | "\"x\"`"   | false
}

data Use { position: u8, setting: Setting }

fn written(names: [OddName]) -> List<Text> { Set.of(names).map(name => "{name.written}") }

// This escapes and wraps nothing, so the comment shows the summary just as it was inherited.
fn render_verbatim(heir: Declaration) -> doccomment.Comment {
  convention = Convention {
    ..presets.rustdoc(),
    prose: ProseStyle { code: [Quoting { open: "`", close: "`" }] },
  }

  doccomment.render(heir, convention, unwrapped)
}

test "an inherited name is renamed by position, or else there's a warning" (
  first: OddName,
  others: List<OddName>,
  ours: List<OddName>,
  uses: List<Use>,
) {
  old_names = written([first] + others)
  names = written(ours)
  var given = "S", wanted = "S", gone = Set<Warning>(), doubtful = Set<Warning>()
  for Use { position, setting } in uses {
    at = Int(position) % old_names.size
    old_name = old_names[at]
    new_name = names.get(at) else ""
    given.add(" {setting.before}{old_name}{setting.after}")
    wanted.add(
      " {setting.before}{if setting.is_mention { new_name } else { old_name }}{setting.after}"
    )
    if setting.is_mention and new_name == "" { gone.add(:not_inherited(:summary, old_name)) }
    if not setting.is_mention and new_name != old_name {
      doubtful.add(:doubtful_name(:summary, old_name))
    }
  }

  heir = implementing(names, old_names, Docs { summary: given }, is_described: false)
  comment = render_verbatim(heir)
  warnings = Set.of(comment.warnings.filter(warning => warning is not :undocumented(_)))
  expect comment.text == if gone.is_empty() { "/// {wanted}\n" } else { "" }
  expect warnings == if gone.is_empty() { doubtful } else { gone }
}

// The heir has x for a and V for T, and keeps the name b.
table Token | written: Str {
  changed   | "a"
  assigned  | "a="
  compared  | "a=="
  kept      | "b"
  generic   | "T"
  open      | "("
  close     | ")"
  equals    | "="
  at        | "@"
  hyphen    | "-"
  dot       | "."
  quote     | "'"
  space     | " "
}

// Whether the one-letter name here could be a method, a field, an option or a keyword.
fn could_be_another(code: Str, at: Int) -> Bool {
  code[at + 1] == '('
    or code[at - 1] is '@' | '-'
    or (code[at + 1] == '=' and code[at + 2] != '=' and code[..at].has('('))
}

test "a changed name gets one warning if it could be another's, and otherwise none" (
  spans: List<List<Token>>,
) {
  codes = spans.map(tokens => "`[{tokens.map(token => token.written).join("")}]`")
  ancestor = Declaration {
    signature: Signature { ..taking(["a", "b"]), type_parameters: ["T"] },
    docs: Docs { summary: "S({codes.join(",")})" },
  }

  signature = Signature { ..taking(["x", "b"]), type_parameters: ["V"] }
  comment = render_verbatim(Declaration { signature, implements: [ancestor] })

  var wanted = Set<Warning>()
  shown = comment.text.trim_prefix("/// S(").trim_suffix(")\n").split(',').list()
  for index, code in codes {
    for at, byte in code.bytes {
      if byte is not 'a' | 'T' or code[at - 1].is_letter() or code[at + 1].is_letter() { continue }
      is_left_alone = shown[index][at] == byte
      if is_left_alone or could_be_another(code, at) {
        wanted.add(:doubtful_name(:summary, code[at..at + 1]))
      }
    }
  }

  warnings = comment.warnings.filter(warning => warning is not :undocumented(_))
  expect warnings.size == wanted.size and Set.of(warnings) == wanted
}

test "a preset never refuses prose or code" (prose: Text, code: Text, width: u8) {
  docs = Docs {
    summary: prose,
    details: prose,
    deprecation: prose,
    examples: [doccomment.Example { code, caption: prose }],
    references: [doccomment.Reference { target: :url("http:{code}"), note: prose }],
  }

  expect not doccomment.render(Declaration { docs }, each_preset(), Layout { width }).text
    .is_empty()
}

test "no input and no convention causes a panic" (
  signature: Signature,
  docs: Docs,
  parent: Docs,
  convention: Convention,
  width: Size,
) {
  declaration = Declaration { signature, docs, implements: [Declaration { docs: parent }] }
  _ = doccomment.render(declaration, convention, Layout { width }) catch _ { return }
}

test "no name, type or symbol starts a tag in Javadoc or JSDoc" {
  name = each("@x", `{@x}`, "a @x", "a\n@x", "*/@x")
  declaration = each(
    Declaration { signature: Signature { returns: name }, docs: Docs { returns: "R" } },
    Declaration { docs: Docs { errors: Map.of_pairs([(name, "E")]) } },
    Declaration { docs: Docs { references: [doccomment.Reference { target: :symbol(name) }] } },
  )

  comment = doccomment.render(
    declaration,
    each(presets.javadoc(), presets.jsdoc()),
  ) catch :unwritable(_) {
    return
  }

  expect not comment.text.contains(" @x") and not comment.text.contains(`{@x`)
}

table Fragment | written: Str {
  tag          | "@tag"
  word         | "word"
  space        | " "
  wide_space   | "\u{a0}"
  invisible    | "\u{200b}"
  backtick     | "`"
  tag_as_code  | "`@tag`"
  paragraph    | "\n\n"
}

test "a tag that a convention lists never starts a line, though there's no markup before it" (
  fragments: List<Fragment>,
  width: u8,
) {
  escapes = conventions.replacing([("@", `\@`)], at: :line_start)
  bare = Quoting { open: each("", " "), escapes }
  convention = Convention {
    forms: [Form { shape: :lines("// ") }],
    prose: ProseStyle { escapes, code: [bare], parameter: bare },
    examples: ExampleStyle { blocks: [CodeBlock { escapes }] },
    symbol_link: Quoting { open: "$target ", escapes },
    name_escapes: escapes,
    sections: Map.of(Part.all, part => (part, Section { item: Wrapper { open: "$name" } })),
  }

  text = fragments.map(fragment => fragment.written).join("")
  declaration = Declaration {
    signature: Signature { parameters: [Parameter { name: "@tag" }] },
    docs: Docs {
      summary: text,
      parameters: Map.of_pairs([("@tag", text)]),
      examples: [doccomment.Example { code: text, caption: text }],
      references: [doccomment.Reference { target: :symbol("@tag"), note: text }],
    },
  }

  comment = doccomment.render(declaration, convention, Layout { width: width % 20 })
  for line in comment.text.lines() {
    expect not unicode.trim(line.trim_prefix("//")).starts_with("@")
  }
}

table Note | written: Str {
  fine     | "Uses `a`."
  doubtful | "Uses b."
  lost     | "Uses `b`."
}

test "a warning numbers what's lost as the ancestor does, and what's kept as the comment does" (
  notes: List<Note>,
) {
  docs = Docs {
    summary: "S",
    examples: notes.map(note => doccomment.Example { code: "f()", caption: note.written }),
    references: notes.map(note => doccomment.Reference {
      target: :symbol("F"),
      note: note.written,
    }),
  }

  heir = implementing(["a"], ["a", "b"], docs, is_described: false)
  var wanted: List<Warning> = [:undocumented(:parameter("a"))]
  for index, note in notes {
    if note is :lost {
      wanted += [:not_inherited(:example(index), "b"), :not_inherited(:reference(index), "b")]
    }
  }

  for index, note in notes.filter(each => each is not :lost) {
    if note is :doubtful {
      wanted += [:doubtful_name(:example(index), "b"), :doubtful_name(:reference(index), "b")]
    }
  }

  warnings = doccomment.render(heir, presets.javadoc()).warnings
  expect warnings.size == wanted.size and Set.of(warnings) == Set.of(wanted)
}

// The claims trust the step that cuts inherited text into pieces, so this checks that it loses
// none.
test "under the same names, inherited text gives the comment that it would if it were written" (
  pieces: List<(Text, Fragment, OddName, Setting)>,
) {
  text = "S"
    + pieces
      .map(
        ((
          words,
          fragment,
          name,
          setting,
        )) => "{words}{fragment.written}{setting.before}{name.written}{setting.after}"
      )
      .join("")
  signature = Signature { ..taking(written(OddName.all)), returns: "", errors: ["E"] }
  docs = Docs {
    summary: text,
    details: text,
    parameters: Map.of_pairs([("size", text)]),
    returns: text,
    errors: Map.of_pairs([("E", text)]),
    examples: [doccomment.Example { code: text, caption: text, language: "c" }],
    references: [doccomment.Reference { target: :symbol("F"), note: text }],
  }

  parent = Declaration { signature, docs }
  expect doccomment.render(Declaration { signature, implements: [parent] }, presets.rustdoc())
    == doccomment.render(parent, presets.rustdoc())
}
