import doccomment { Comment, Declaration, Docs, Parameter, Reference, Signature }
import doccomment/presets { doxygen, javadoc, jsdoc, sphinx }
import ./helpers { content, each_preset, summarized }

test "a link that would run a script is written as words, with no warning" {
  declaration = summarized("See [x](JavaScript:alert(1)) or [me](mailto:a@x.org).")
  expect doccomment.render(declaration, javadoc()) == Comment {
    text: "/** See [x](JavaScript:alert(1)) or <a href=\"mailto:a&#64;x.org\">me</a>. */\n",
    warnings: [],
  }
}

test "a reference that would run a script is refused, like one with no scheme" {
  docs = Docs { references: [Reference { target: :url(each("DATA:text/html,x", "x.org/a")) }] }
  expect doccomment.render(Declaration { docs }, each_preset()) fails :unwritable(:reference(0))
}

test "Sphinx finds no script to link in plain words" {
  expect content(summarized("See [x](javascript:alert(1)) or data:text/html,x."), sphinx())
    == [`See [x](javascript\:alert(1)) or data\:text/html,x.`]
}

test "Sphinx's other colons need no escape" {
  text = "The data: metadata:x, database:y or Default:z."
  expect content(summarized(text), sphinx()) == [text]
}

fn referring_to(symbol: Str) -> Declaration {
  Declaration { docs: Docs { references: [Reference { target: :symbol(symbol) }] } }
}

test "a symbol can't be a Markdown link to a script" {
  symbol = each("[x](javascript:alert(1))", "[x] ( VBScript:a.b)")
  expect doccomment.render(referring_to(symbol), each(jsdoc(), doxygen())) fails :unwritable(
    :reference(0)
  )
}

test "a name or a type that only has one of those schemes in it is written as it is" {
  symbol = each("data::Frame", "Map::operator[](data::Key)", "Feed#event:data:loaded")
  expect content(referring_to(symbol), each(jsdoc(), doxygen()))[0].contains(symbol)

  type_name = each(`Promise<{data:string, url:'data:a'}>`, "===Data:(1)Type", `<U='data:a'>() => U`)
  declaration = Declaration {
    signature: Signature { parameters: [Parameter { name: "data", type_name }] },
    docs: Docs { parameters: Map.of_pairs([("data", "D.")]) },
  }

  expect content(declaration, jsdoc()) == ["@param \{{type_name}} data - D."]
}

table Scheme | written: Str | runs_script: Bool {
  javascript | "javascript" | true
  vbscript   | "vbscript"   | true
  inline     | "data"       | true
  longer     | "database"   | false
  ending     | "metadata"   | false
  mail       | "mailto"     | false
}

// Each bit makes one letter a capital.
fn Scheme.in_capitals(self, bits: u16) -> Text {
  var scheme = ""
  for at, letter in @written.bytes {
    scheme.push_char(Char(if (bits >> at) & 1 == 1 { letter.upper_ascii() } else { letter }))
  }

  scheme
}

test "a URL is a link just if it runs no script, and is otherwise words or a refused reference" (
  scheme: Scheme,
  bits: u16,
  is_inherited: Bool,
) {
  url = "{scheme.in_capitals(bits)}:a(1)"
  docs = Docs { summary: "See [the `x` @y]({url}).", details: "- [x]({url})" }
  written = Declaration { docs }
  declaration = if is_inherited { Declaration { implements: [written] } } else { written }
  convention = each_preset()
  var unlinked = copy convention
  unlinked.prose.link = none
  is_words = doccomment.render(declaration, convention) == doccomment.render(declaration, unlinked)
  expect is_words == scheme.runs_script

  references = [Reference { target: :url(" {url}") }]
  _ = doccomment.render(Declaration { docs: Docs { references } }, convention) catch problem {
    expect scheme.runs_script and problem == :unwritable(:reference(0))
    return
  }

  expect not scheme.runs_script
}

test "JSDoc and Doxygen refuse any name, type or symbol that would link to a script" (
  scheme: Scheme,
  bits: u16,
) {
  url = "{scheme.in_capitals(bits)}:a.b"
  (convention, name) = each(
    (doxygen(), "[x]({url})"),
    (jsdoc(), "[x]({url})"),
    (jsdoc(), "<{url}>"),
    (jsdoc(), "<a/href={url}>"),
    (jsdoc(), "<a/HREF='{url}'>"),
    (jsdoc(), "<a/href=\"{url}\">"),
  )

  texts: Map<Text, Text> = Map.of_pairs([(name, "Text.")])
  declaration = each(
    referring_to(name),
    Declaration { docs: Docs { errors: texts } },
    Declaration {
      signature: Signature { parameters: [Parameter { name }] },
      docs: Docs { parameters: texts },
    },
  )

  _ = doccomment.render(declaration, convention) catch :unwritable(_) {
    expect scheme.runs_script
    return
  }

  expect not scheme.runs_script
}
