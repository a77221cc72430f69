import /tests/helpers { describing, taking }

test "parameters follow the signature, whatever order they were written in" {
  docs = describing([("c", "C"), ("gone", "G"), ("a", "A"), ("b", " ")])
  expect entries(:parameters, taking(["a", "b", "c"]), docs).map(entry => entry.name) == ["a", "c"]
}

test "declared errors come first, and each comes once" {
  docs = Docs { errors: Map.of_pairs([("Unchecked", "U"), ("B", "B"), ("A", "A")]) }
  signature = Signature { errors: ["A", "B", "A"] }
  expect entries(:errors, signature, docs).map(entry => entry.name) == ["A", "B", "Unchecked"]
  expect unmatched(signature, docs).is_empty()
}

test "every undocumented part of the signature gets a warning" {
  signature = Signature {
    ..taking(["a", "", "b"]),
    type_parameters: ["T"],
    returns: "",
    errors: ["E"],
  }

  expect missing(signature, describing([("a", "A"), ("b", "\n\u{a0}")])) == [
    :undocumented(:summary),
    :undocumented(:type_parameter("T")),
    :undocumented(:parameter("b")),
    :undocumented(:returns),
    :undocumented(:error("E")),
  ]
}

test "text about what the signature doesn't have is left out with a warning" {
  docs = Docs {
    ..describing([("a", "A"), ("gone", "G"), ("blank", ""), ("", "Unnamed")]),
    type_parameters: Map.of_pairs([("a", "A")]),
    returns: "R",
  }

  expect entries(:returns, taking(["a"]), docs).is_empty()
  expect unmatched(taking(["a", ""]), docs) == [
    :not_in_signature(:type_parameter("a")),
    :not_in_signature(:parameter("gone")),
    :not_in_signature(:parameter("")),
    :not_in_signature(:returns),
  ]
}
