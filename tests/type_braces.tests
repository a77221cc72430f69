// Tries the braces that JSDoc reads a type between, and the type * that keeps others from counting.
import doccomment { Declaration, Docs, Parameter, Signature, Topic }
import doccomment/conventions { TypeBrackets }
import doccomment/presets { jsdoc }
import ./helpers { content, taking, unwrapped, with_parameters, with_spellings }

fn with_parameter_of(type_name: Str) -> Declaration {
  Declaration {
    signature: Signature { parameters: [Parameter { name: "o", type_name }] },
    docs: Docs { summary: "Does it.", parameters: Map.of_pairs([("o", "O.")]) },
  }
}

test "JSDoc refuses a parameter's type whose braces don't pair up" {
  type_name = each(`a} @foo`, `{x`, `'}'`, `'}' | '{'`)
  expect doccomment.render(with_parameter_of(type_name), jsdoc()) fails :unwritable(:parameter("o"))
}

test "JSDoc refuses a result's type or an error's name whose braces don't pair up" {
  returning = Declaration { signature: Signature { returns: "a}" }, docs: Docs { returns: "R." } }
  expect doccomment.render(returning, jsdoc()) fails :unwritable(:returns)

  throwing = Declaration { docs: Docs { errors: Map.of_pairs([("Foo} bar", "E.")]) } }
  expect doccomment.render(throwing, jsdoc()) fails :unwritable(:error("Foo} bar"))
}

test "JSDoc refuses a backslash before a brace or at the end, and no other" {
  name = each(`a\`, `{\}`, `\{a}`, `a\\`, `a\ `)
  expect doccomment.render(with_parameter_of(name), jsdoc()) fails :unwritable(:parameter("o"))

  throwing = Declaration { docs: Docs { errors: Map.of_pairs([(name, "E.")]) } }
  expect doccomment.render(throwing, jsdoc()) fails :unwritable(:error(name))
  expect doccomment.render(with_parameter_of(`'\n'`), jsdoc()).text.lines()[3]
    == ` * @param {'\n'} o - O.`
}

test "JSDoc writes a type whose braces pair up" {
  expect doccomment.render(with_parameter_of(`{a: {b: number}}`), jsdoc()).text.lines()[3]
    == ` * @param {{a: {b: number}}} o - O.`
}

test "JSDoc doesn't refuse a type or an error's name that it wouldn't write" {
  parameters = [Parameter { name: "o", type_name: "}" }]
  signature = Signature { parameters, returns: "}", errors: ["}"] }
  expect doccomment.render(Declaration { signature, docs: Docs { summary: "A." } }, jsdoc()).text
    == "/** A. */\n"
}

test "JSDoc gets the type * where it could take a brace in the text for the type" {
  signature = Signature {
    parameters: [Parameter { name: "options" }, Parameter { name: "n" }],
    returns: "",
  }

  docs = Docs {
    summary: "Does it.",
    parameters: Map.of_pairs([("options", "Such as `\{retries: 3}`."), ("n", "How many.")]),
    returns: `A map such as {a: 1}.`,
  }

  written = Declaration { signature, docs }
  declaration = each(written, Declaration { signature, implements: [written] })
  expect doccomment.render(declaration, jsdoc()).text.lines()[3..6] == [
    " * @param \{*} options - Such as `\{retries: 3}`.",
    " * @param n - How many.",
    ` * @returns {*} A map such as {a: 1}.`,
  ]
}

test "JSDoc's type is * just if the text has a brace once it's spelled" {
  (text, wanted) = each(
    ("An `object`.", "@param \{*} p - An `\{}`."),
    ("[`object`](ab:c)", "@param \{*} p - [`\{}`](ab:c)"),
    ("- `object`", "@param \{*} p -"),
    ("An `\{}`.", "@param p - An `Object`."),
    ("An `\{}` or \{.", "@param \{*} p - An `Object` or \{."),
    ("An object.", "@param p - An object."),
    ("```\n`object`\n```", "@param p -"),
  )

  convention = with_spellings(jsdoc(), [("object", `{}`), (`{}`, "Object")])
  expect content(with_parameters([("p", text)]), convention)[2] == wanted
}

test "a type's bracket is found wherever a spelling leaves it, whichever character it is" {
  (open, rest) = each<(Ascii, Text)>(
    ('{', "[a](ab:\{)"),
    ('{', "[\{](ab:c)"),
    ('{', "http://a/\{"),
    ('{', "```\n`\{`\n```"),
    ('[', "[a](ab:c)"),
    ('(', "[a](ab:c)"),
    ('*', "* a"),
    ('+', "```c++\na\n```"),
  )

  term = "a{Char(open)}"
  var convention = with_spellings(jsdoc(), [(term, "b")])
  convention.type_brackets = TypeBrackets { open, close: '>', any_type: "?" }
  expect content(with_parameters([("p", "`{term}`")]), convention)[2] == "@param p - `b`"
  expect content(with_parameters([("p", "`{term}`\n{rest}")]), convention)[2]
    .starts_with("@param \{?} p - `b`")
}

test "JSDoc's type is * for an inherited term with a brace, and not for a subtraction like it" {
  heir = Declaration {
    signature: taking(["date", "time"]),
    docs: Docs { summary: "Does it." },
    implements: [with_parameters([("x", "One `date-time`."), ("y", "At most `x-y`.")])],
  }

  comment = doccomment.render(heir, with_spellings(jsdoc(), [("date-time", `{iso: string}`)]))
  expect comment.warnings == [:doubtful_name(:parameter("time"), "y")]
  expect comment.text.lines()[3..5]
    == [" * @param \{*} date - One `\{iso: string}`.", " * @param time - At most `date-time`."]
}

table TypePiece | written: Str {
  open          | `{`
  close         | "}"
  empty_object  | `{}`
  word          | "a"
  quote         | "'"
  tag           | "@"
  comment_end   | "*/"
  line_break    | "\n"
}

// Returns what follows the type that the text starts with, which a reader finds by counting braces.
fn after_type(text: Str) -> Str? {
  var depth = 0
  for at, byte in text.bytes {
    if byte == '{' { depth += 1 }
    if byte == '}' { depth -= 1 }
    if depth == 0 { return text[at + 1..] }
  }

  none
}

test "a JSDoc type ends just where it should, and is only refused if it couldn't" (
  pieces: List<TypePiece>,
) {
  type_name = "T" + pieces.map(piece => piece.written).join("")
  (topic, tag, after) = each(
    (Topic.parameter("p"), "@param ", " p - Text."),
    (Topic.returns, "@returns ", " Text."),
    (Topic.error(type_name), "@throws ", " Text."),
  )

  declaration = match topic {
    :parameter(name) => Declaration {
      signature: Signature { parameters: [Parameter { name, type_name }] },
      docs: Docs { parameters: Map.of_pairs([(name, "Text.")]) },
    }
    :error(name) => Declaration { docs: Docs { errors: Map.of_pairs([(name, "Text.")]) } }
    else => Declaration {
      signature: Signature { returns: type_name },
      docs: Docs { returns: "Text." },
    }
  }

  comment = doccomment.render(declaration, jsdoc(), unwrapped) catch problem {
    expect problem == :unwritable(topic) and after_type("\{{type_name}}") != ""
    return
  }

  expect after_type(comment.text.trim_prefix("/** {tag}")) == "{after} */\n"
}

test "the first braces in a JSDoc tag are its type's, and * is only written to make it so" (
  pieces: List<TypePiece>,
  is_code: Bool,
  is_inherited: Bool,
) {
  words = pieces.map(piece => piece.written).join("")
  text = if is_code { "Text `{words}`" } else { "Text {words}" }
  type_name = each("", " ", "T")
  signature = Signature { parameters: [Parameter { name: "p", type_name }], returns: type_name }
  docs = Docs { parameters: Map.of_pairs([("p", text)]), returns: text }
  written = Declaration { signature, docs }
  declaration = if is_inherited {
    Declaration { signature, implements: [written] }
  } else {
    written
  }

  comment = doccomment.render(declaration, jsdoc(), unwrapped).text
  (parameter, returns) = if type_name == "T" {
    (`{T} p -`, `{T}`)
  } else if text.has('{') {
    (`{*} p -`, `{*}`)
  } else {
    ("p -", "-")
  }

  expect comment.starts_with("/**\n * @param {parameter} Text")
  expect comment.contains("\n * @returns {returns} Text")
}
