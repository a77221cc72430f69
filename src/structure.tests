// Shows a list as [], an item as (), a code block as <>, and a paragraph in quotes.
fn sketch(text: Str) -> Text {
  read(text).elements
    .map(element => match element {
      :paragraph(words, _) => "'{words}'"
      :code(example) => "<{example.language}:{example.code}>"
      :list_start(_) => "["
      :item_start(:bullets, _) => "("
      :item_start(:numbers, number) => "({number}"
      :item_end(_) => ")"
      :list_end(_) => "]"
    })
    .join("")
}

test "an item needs a marker, a space and text" {
  expect sketch("a\n  - b\n*   c") == "'a'[('b')('c')]"
  expect sketch("- - a") == "[('- a')]"
  line = each("-1 is none.", "-", "- \u{a0}", "-\ta", "+ a", "1.5 a", "1) a", "2. a", "01. a")
  expect sketch(line) == "'{line}'"
}

test "any number goes on with a numbered list, but only 1 starts one" {
  expect sketch("1. a\n99999999999999999999. b\n\n1. c") == "[(1'a')(2'b')(3'c')]"
  expect sketch("Since\n2020. It works.") == "'Since 2020. It works.'"
  expect sketch("1. Since\n   2020. It works.") == "[(1'Since 2020. It works.')]"
  expect sketch("1. a\n\nb\n2. c") == "[(1'a')]'b 2. c'"
}

test "a line belongs to each item whose marker it's further in than" {
  expect sketch("- a\n   - b\n - c\n\n  d\n\n e\n- f") == "[('a'[('b')('c''d')]'e')('f')]"
  expect sketch("   - a\n\t- b\n    - c") == "[('a'[('b')('c')])]"
}

test "a plain line continues the text before it, and otherwise ends the list" {
  expect sketch("- a\n  - b\nc\n\nd") == "[('a'[('b c')])]'d'"
}

test "blank lines don't end a list, but a change of kind does" {
  expect sketch("- a\n\n\n* b\n1. c\n- d") == "[('a')('b')][(1'c')][('d')]"
}

test "a fence is closed by the next line of as many backticks alone, at any indent" {
  expect sketch("a\n````c++ \n```\n````c\n- b\n\n  `````\nc") == "'a'<c++:```\n````c\n- b\n\n>'c'"
  expect sketch("``` json\na\n```") == "<json:a\n>"
}

test "a fence that's unclosed, blank or malformed is words" {
  text = each("```\nx", "````\nx\n```", "``\nx\n``", "```a b\nx\n```", "```a`\nx\n```", "```\n```")
  expect sketch(text) == "'{text.replace("\n", " ")}'"
  expect sketch("```\n \n```\na\n```\nb\n```") == "'```''``` a'<:b\n>"
  expect sketch("````\n- a\n```\nb\n```") == "'````'[('a')]<:b\n>"
}

test "code loses the indent of its opening line, and no more" {
  expect sketch("  ```\n   a\n b\n\tc\n  \td\n   \n```") == "<: a\nb\n  c\n\td\n \n>"
  expect sketch("\t```\n     a\n```") == "<: a\n>"
}

test "a code block is in an item if its opening line is, and no plain line continues it" {
  expect sketch("- a\n ```\nb\n```\n c\n- d") == "[('a'<:b\n>'c')('d')]"
  expect sketch("- a\n ```\nb\n```\nc") == "[('a'<:b\n>)]'c'"
  expect sketch("- a\n```\nb\n```\n- c") == "[('a')]<:b\n>[('c')]"
}

test "a text with no items or fences has the paragraphs that it has in the simple syntax" (
  text: Text,
) {
  plain = text.replace("-", "").replace("*", "").replace(".", "").replace("```", "")
  expect read(plain).elements == prose.paragraphs(plain).map(each => Element.paragraph(each, :full))
}
