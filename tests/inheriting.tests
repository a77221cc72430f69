// Tries which ancestor's text is inherited, and how the warnings about it are numbered.
import doccomment { Declaration, Docs, Example, Reference, Warning }
import doccomment/presets { javadoc }
import ./helpers { implementing, taking }

// With few names, ancestors often reuse each other's in another position.
type Name = a | b | c | d

data Slot { name: Name, is_documented: Bool, mentioned: u8 }

fn without_duplicates(slots: [Slot]) -> List<Slot> {
  var kept = List<Slot>()
  for slot in slots {
    if not kept.any(other => other.name == slot.name) { kept.push(slot) }
  }

  kept
}

// Each level implements the next. Its texts say where they're from, and mention one parameter.
fn lineage(levels: [List<Slot>]) -> Declaration {
  var implements = List<Declaration>()
  for level, slots in reverse levels {
    var docs = Docs { summary: "S" }
    for slot in reverse slots {
      mentioned = slots[Int(slot.mentioned) % slots.size].name
      if slot.is_documented {
        docs.parameters[slot.name.name] = "{level} `{mentioned.name}`"
      }
    }

    signature = taking(slots.map(slot => "{slot.name.name}"))
    implements = [Declaration { signature, docs, implements }]
  }

  implements[0]
}

fn expected_text(levels: [List<Slot>], position: Int) -> Text? {
  for level, slots in levels {
    slot = slots.get(position) else continue
    mentioned = levels[0].get(Int(slot.mentioned) % slots.size) else continue
    if slot.is_documented { return "{level} \{@code {mentioned.name.name}}" }
  }

  none
}

test "parameters match a plain model of inheritance" (own: List<Slot>, above: List<List<Slot>>) {
  levels = ([own] + above).map(slots => without_duplicates(slots))
  var lines = List<Text>(), warnings = List<Warning>()
  for position, slot in levels[0] {
    if expected_text(levels, position) is some(text) {
      lines.push(" * @param {slot.name.name} {text}")
    } else {
      warnings.push(:undocumented(:parameter(slot.name.name)))
    }
  }

  comment = doccomment.render(lineage(levels), javadoc())
  expect comment.text.lines().filter(line => line.contains("@param")).join("\n") == lines.join("\n")
  expect comment.warnings.filter(warning => warning is not :not_inherited(_, _)) == warnings
}

table Note | written: Str {
  fine     | "Uses `a`."
  doubtful | "Uses b."
  lost     | "Uses `b`."
}

test "a warning numbers what's lost as the ancestor does, and what's kept as the comment does" (
  notes: List<Note>,
) {
  docs = Docs {
    summary: "S",
    examples: notes.map(note => Example { code: "f()", caption: note.written }),
    references: notes.map(note => Reference { target: :symbol("F"), note: note.written }),
  }

  heir = implementing(["a"], ["a", "b"], docs, is_described: false)
  var wanted: List<Warning> = [:undocumented(:parameter("a"))]
  for index, note in notes {
    if note is :lost {
      wanted += [:not_inherited(:example(index), "b"), :not_inherited(:reference(index), "b")]
    }
  }

  for index, note in notes.filter(each => each is not :lost) {
    if note is :doubtful {
      wanted += [:doubtful_name(:example(index), "b"), :doubtful_name(:reference(index), "b")]
    }
  }

  warnings = doccomment.render(heir, javadoc()).warnings
  expect warnings.size == wanted.size and Set.of(warnings) == Set.of(wanted)
}
