import doccomment { Declaration, Docs, Example, Reference }
import ./helpers { content, each_preset, inheriting, lua, summarized }

test "a convention that has no lists writes each item as a paragraph of escaped words" {
  expect doccomment.render(summarized("- a @b\n- c"), lua()).text
    == "--[[--\n- a &#64;b\n\n- c\n]]\n"
  expect content(summarized("1. a\n   * b\n7. c"), lua()) == ["1. a", "", "- b", "", "2. c"]
}

test "a caption and a note have no lists" {
  docs = Docs {
    examples: [Example { code: "f()", caption: "- a\n- b" }],
    references: [Reference { target: :symbol("F"), note: "- a\n- b" }],
  }

  expect content(Declaration { docs }, each_preset()).join("\n").count("- a - b") == 2
}

test "an inherited list keeps its items, and their mentions are renamed" {
  expect content(inheriting(Docs { summary: "- `n`\n  1. a\n  5. `n\n+ 1`" }), lua())[..5]
    == ["- size", "", "1. a", "", "2. size + 1"]
}

test "inherited lines don't become an item by being joined" {
  summary = each("-\na", "1.\na", "1. a\n\n2.\nb")
  convention = each_preset()
  expect content(inheriting(Docs { summary }), convention)
    .starts_with(content(summarized(summary), convention))
}
