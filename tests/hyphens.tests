// Tries inline code that's words joined by hyphens, which is one name or else a subtraction.
import doccomment { Declaration, Docs, Example, Warning }
import doccomment/conventions { Convention }
import doccomment/presets { rustdoc, sphinx }
import ./helpers { content, implementing, taking, with_parameters, with_spellings }

test "half of a header's name isn't renamed, but a subtraction is" {
  summary = "Sets `content-type` from `content`, `end-start` and `end-1`."
  heir = implementing(["body", "hi", "lo"], ["content", "end", "start"], Docs { summary })
  comment = doccomment.render(heir, rustdoc())
  expect comment.text.lines()[0] == "/// Sets `content-type` from `body`, `hi-lo` and `hi-1`."
  expect comment.warnings
    == [:doubtful_name(:summary, "content"), :doubtful_name(:summary, "start")]
}

fn with_datetime(convention: Convention) -> Convention {
  with_spellings(convention, [("date-time", "datetime")])
}

test "a term with a hyphen is spelled, though one of its words is a parameter" {
  parent = with_parameters([("date", "A `date-time`.")])
  own = doccomment.render(parent, with_datetime(sphinx()))
  expect own.text.lines().has(":param date: A ``datetime``.") and own.warnings.is_empty()

  heir = Declaration { signature: taking(["day"]), implements: [parent] }
  inherited = doccomment.render(heir, with_datetime(sphinx()))
  expect inherited.text.lines().has(":param day: A ``datetime``.")
  expect inherited.warnings == [:doubtful_name(:parameter("day"), "date")]
}

test "it's the parameters where the text was written that make it a term or a subtraction" {
  (names, old_names, given, wanted) = each<(List<Text>, List<Text>, Text, Text)>(
    (["date", "time"], ["a", "b"], "`date-time` `a-b`", "`datetime` `date-time`"),
    (["date"], ["_date"], "`date-time` `_date-time`", "`datetime` `date-time`"),
  )

  heir = implementing(names, old_names, Docs { summary: given })
  expect content(heir, with_datetime(rustdoc()))[0] == wanted
}

test "the ancestor's parameters decide in a label and a caption too, and no mark of it is shown" {
  docs = Docs {
    summary: "See [one `date-time`](https://x.org/a) or [`x-y`](https://x.org/b).",
    examples: [Example { code: "f()", caption: "One `date-time`, not `x-y`:" }],
  }

  heir = implementing(["date", "time"], ["x", "y"], docs)
  comment = doccomment.render(heir, with_datetime(rustdoc()))
  expect comment.warnings == [:doubtful_name(:summary, "y"), :doubtful_name(:example(0), "y")]
  expect comment.text.lines()[0]
    == "/// See [one `datetime`](https://x.org/a) or [`date-time`](https://x.org/b)."
  expect comment.text.lines().has("/// One `datetime`, not `date-time`:")
}

test "any other code has its mentions renamed" {
  (given, wanted) = each(
    ("size - offset", "n - offset"),
    ("size--offset", "n--offset"),
    ("size-_offset", "n-_offset"),
    ("f(size-offset)", "f(n-offset)"),
    ("size-", "n-"),
    ("size.json", "n.json"),
    ("max-size", "cap"),
  )

  heir = implementing(["n", "cap"], ["size", "max-size"], Docs { summary: "`{given}`" })
  expect content(heir, rustdoc())[0] == "`{wanted}`"
}

table Word | written: Str {
  plain    | "a"
  numbered | "b2"
  snake    | "c_c"
  accented | "é"
}

fn names_of(words: [Word]) -> List<Text> { Set.of(words).map(word => "{word.written}") }

test "hyphenated words are one name that's spelled, or else all are mentions that are renamed" (
  first: Word,
  second: Word,
  third: Word?,
  theirs: List<Word>,
  ours: List<Word>,
) {
  words = [some(first), some(second), third].filter_map(word => word.map(it => "{it.written}"))
  old_names = names_of(theirs)
  names = names_of(ours) + ["x-y"]
  new_names = words.map(word => "{names.get(old_names.find(word) else -1) else ""}")
  (code, renamed) = (words.join("-"), new_names.join("-"))

  is_subtraction = words.all(word => old_names.has(word))
  is_lost = is_subtraction and new_names.has("")
  var wanted = Set<Warning>()
  for at, word in words {
    if not old_names.has(word) or new_names[at] == word { continue }
    if is_lost {
      if new_names[at] == "" { wanted.add(:not_inherited(:summary, word)) }
    } else if at > 0 or not is_subtraction {
      wanted.add(:doubtful_name(:summary, word))
    }
  }

  padding = each("", " ")
  docs = Docs { summary: "`{padding}{code}{padding}`" }
  var convention = rustdoc()
  for term in [code, renamed] { convention.spellings[term] = "Z" }

  own = Declaration { signature: taking(old_names), docs }
  expect content(own, convention) == [if is_subtraction { "`{code}`" } else { "`Z`" }]

  heir = implementing(names, old_names, docs)
  warnings = doccomment.render(heir, convention).warnings
  expect Set.of(warnings.filter(warning => warning is not :undocumented(_))) == wanted
  expect content(heir, convention)[0]
    == if is_lost { "# Arguments" } else if is_subtraction { "`{renamed}`" } else { "`Z`" }
}

test "a spelling keeps a term's mention if it's a subtraction, but not if it's one name" {
  (spelling, wanted) = each(("end-start", "`end-start`"), ("end-list", "`end[]`"))
  declaration = Declaration {
    signature: taking(["end", "start"]),
    docs: Docs { summary: "`end[]`" },
  }

  convention = with_spellings(rustdoc(), [("end[]", spelling)])
  expect content(declaration, convention) == [wanted]
}
