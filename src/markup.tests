import ../conventions { refusing, replacing }
import /tests/helpers { taking }

const html = ProseStyle {
  escapes: replacing([("<", "&lt;")]),
  code: [
    Quoting { open: "[", close: "]", escapes: refusing(["]"]) },
    Quoting { open: "<c>", close: "</c>", escapes: replacing([("<", "&lt;")]) + refusing(["!"]) },
  ],
  parameter: Quoting { open: "<p ", close: ">" },
  type_parameter: Quoting { open: "<t ", close: ">" },
}

const no_spellings = Map<Text, Text>()

fn ProseStyle.texts(self, paragraph: Str) -> List<Text>? {
  signature = Signature { ..taking(["n"]), type_parameters: ["T"] }
  (try @words(paragraph, Vocabulary { signature, spellings: no_spellings })).map(word => word.text)
}

test "code is one word with whatever touches it" {
  expect html.texts("if\t (`a < b`), a<b\u{a0}c") == ["if", "([a < b]),", "a&lt;b\u{a0}c"]
}

test "code takes the first quoting that can hold it, or else is plain" {
  expect html.texts("`a<]` `a <]!`") == ["<c>a&lt;]</c>", "a", "&lt;]!"]
}

expect html.texts("`n` `T` `n + 1`") == ["<p n>", "<t T>", "[n + 1]"]
expect html.texts("\u{0} `\u{1b}` ` `") == ["U+0000", "[U+001B]", "`", "`"]
expect html.texts("\u{a0} a") == ["a"]

test "a tag can't be put together from plain text and unquoted code" {
  style = ProseStyle { escapes: replacing([(`{@`, `{\@`)]) }
  expect style.texts("\{`@link`") == [`{\@link`]
}

test "a word that can't start a line is tied to the one before" {
  style = ProseStyle { escapes: refusing(["Deprecated:"], at: :line_start) }
  expect style.texts("not Deprecated: yet") == ["not Deprecated:", "yet"]
  expect style.texts("Deprecated: no") is none
}

test "a gap keeps code apart from text that touches it" {
  expect ProseStyle { ..html, code_gap: "~" }.texts("un`a`s (`b`).") == ["un~[a]~s", "([b])."]
}

test "a value that looks like a placeholder is left alone" {
  filled =
    Wrapper { open: "$name $type $5", close: "$name" }.fill([("name", "$type"), ("type", "T")])
  expect filled == Wrapper { open: "$type T $5", close: "$type" }
}

test "code with no opening mark is escaped for the start of a line" {
  escapes = replacing([("@", `\@`)], at: :line_start)
  style = ProseStyle { escapes, code: [Quoting { escapes }] }
  signature = Signature {}
  words = style.words("`@param x`", Vocabulary { signature, spellings: no_spellings }) else []
  expect words.map(word => word.leading) == [`\@param x`]
}
