test "a marked paragraph is read as a paragraph, and gives back its words" {
  words = each("- a", "1. a", "7. a", "```", "```c", "a")
  line = for_paragraph(words) + words
  expect structure.read("1. b\n\n{line}\n\n```").elements.has(:paragraph(line, :full))
  expect unmarked_paragraph(line) == words
}

expect for_paragraph(each("a", "-1", "``` a b")) == ""

test "marked code gives back its text and its first reading, whatever the heir's parameters are" {
  (was_one_name, are_parameters) = (each(false, true), each(false, true))
  code = InlineCode(for_code("a-b", was_one_name, _ => are_parameters) + "a-b")
  expect code.text == "a-b" and code.was_one_name(_ => are_parameters) == was_one_name
}
