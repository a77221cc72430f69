import /tests/helpers { describing, taking }

fn heir_of(parents: [Declaration], names: [Text] = [], docs: Docs = Docs {}) -> Completed {
  complete(Declaration { signature: taking(names), docs, implements: parents })
}

test "parameters are matched by position and not by name" {
  parent = Declaration {
    signature: taking(["a", "b"]),
    docs: describing([("b", "Second, after `a`."), ("a", "First.")]),
  }

  expect heir_of([parent], ["b", "a", "extra"])
    == Completed { docs: describing([("b", "First."), ("a", "Second, after `b`.")]) }
}

test "written text is neither replaced nor renamed, and blank text is filled" {
  parent = Declaration {
    signature: taking(["a", "b"]),
    docs: Docs { ..describing([("a", "A"), ("b", "B")]), summary: "Theirs.", details: "More." },
  }

  own = Docs { ..describing([("x", "Mine, not `a`."), ("y", " ")]), summary: "Mine." }
  expect heir_of([parent], ["x", "y"], own).docs == Docs {
    ..describing([("x", "Mine, not `a`."), ("y", "B")]),
    summary: "Mine.",
    details: "More.",
  }
}

test "the nearest ancestor wins, and then the first" {
  far = Declaration { docs: Docs { summary: "Far.", details: "Far." } }
  first = Declaration { docs: Docs { summary: "First." }, implements: [far] }
  second = Declaration { docs: Docs { summary: "Second.", details: "Second." } }
  expect heir_of([first, second]).docs == Docs { summary: "First.", details: "Second." }
}

test "text passes through an ancestor that doesn't name the parameter" {
  far = Declaration { signature: taking(["a"]), docs: describing([("a", "`a > 0`")]) }
  near = Declaration { signature: taking([""]), implements: [far] }
  expect heir_of([near], ["c"]).docs == describing([("c", "`c > 0`")])
}

test "text that mentions a lost parameter gives way to the next ancestor's" {
  wide = Declaration { signature: taking(["a", "flags"]), docs: Docs { summary: "Uses `flags`." } }
  narrow = Declaration { signature: taking(["a"]), docs: Docs { summary: "Uses `a`." } }
  expect heir_of([wide, narrow], ["x"]) == Completed {
    docs: Docs { summary: "Uses `x`." },
    warnings: [:not_inherited(:summary, "flags")],
  }
}

test "an old name outside backticks is reported only if the text is inherited" {
  parent = Declaration { signature: taking(["src"]), docs: Docs { summary: "Reads src." } }
  expect heir_of([parent], ["input"]).warnings == [:doubtful_name(:summary, "src")]
  expect heir_of([parent], ["input"], Docs { summary: "Mine." }).warnings.is_empty()
}

test "only what the heir's signature has is inherited, and never a deprecation" {
  parent = Declaration {
    signature: Signature { type_parameters: ["T"], returns: "T", errors: ["Full", "Closed"] },
    docs: Docs {
      type_parameters: Map.of_pairs([("T", "Item.")]),
      returns: "A `T`.",
      errors: Map.of_pairs([("Full", "F"), ("Closed", "C")]),
      deprecation: "Old.",
    },
  }

  expect heir_of([parent]).docs == Docs {}

  signature = Signature { type_parameters: ["V"], returns: "V", errors: ["Closed"] }
  expect complete(Declaration { signature, implements: [parent] }).docs == Docs {
    type_parameters: Map.of_pairs([("V", "Item.")]),
    returns: "A `V`.",
    errors: Map.of_pairs([("Closed", "C")]),
  }
}

test "examples are inherited only if there are none, and their code is left alone" {
  examples = [
    Example { code: "f(n=1)", caption: "A small `n`." },
    Example { code: "g()", caption: "`gone`" },
  ]
  parent = Declaration { signature: taking(["n", "gone"]), docs: Docs { examples } }
  expect heir_of([parent], ["count"]) == Completed {
    docs: Docs { examples: [Example { code: "f(n=1)", caption: "A small `count`." }] },
    warnings: [:doubtful_name(:example(0), "n"), :not_inherited(:example(1), "gone")],
  }

  own = Docs { examples: [Example { code: "mine()" }] }
  expect heir_of([parent], ["count"], own) == Completed { docs: own }
}

test "references are inherited only if there are none" {
  references = [Reference { target: :symbol("n"), note: "Checks `n`." }]
  parent = Declaration { signature: taking(["n"]), docs: Docs { references } }
  expect heir_of([parent], ["k"]).docs.references
    == [Reference { target: :symbol("n"), note: "Checks `k`." }]

  own = Docs { references: [Reference { target: :symbol("mine") }] }
  expect heir_of([parent], ["k"], own).docs == own
}

test "an example that isn't inherited is reported by its number in the ancestor" {
  lost = Example { code: "f()", caption: "`gone`" }
  examples = [lost, Example { code: "g()" }, lost]
  parent = Declaration { signature: taking(["gone"]), docs: Docs { examples } }
  expect heir_of([parent]).warnings
    == [:not_inherited(:example(0), "gone"), :not_inherited(:example(2), "gone")]
}

test "a caption and a note have no links, so an old name in a URL there is reported" {
  docs = Docs {
    summary: "[a](ab:n)",
    examples: [Example { code: "f()", caption: "[a](ab:n)" }],
    references: [Reference { target: :symbol("F"), note: "[a](ab:n)" }],
  }

  expect heir_of([Declaration { signature: taking(["n"]), docs }], ["k"]).warnings
    == [:doubtful_name(:example(0), "n"), :doubtful_name(:reference(0), "n")]
}
