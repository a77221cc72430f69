// Tries references to symbols and URLs. script_links.tests has those that would run a script.
import doccomment { Declaration, Docs, Reference, Target }
import doccomment/conventions { Quoting, refusing }
import doccomment/presets { doxygen, javadoc, rustdoc }
import ./helpers { each_preset }

test "references link to symbols and URLs" {
  references = [
    Reference { target: :symbol("List#add(int, Object)") },
    Reference { target: :url(`http://a.test/*/"é"?b=%20&c`), note: "by @ann" },
  ]

  expect doccomment.render(Declaration { docs: Docs { references } }, javadoc()).text.lines() == [
    "/**",
    " * @see List#add(int, Object)",
    ` * @see <a href="http://a.test/%2A/%22%C3%A9%22?b=%20&amp;c">`
      + "http://a.test/%2A/%22%C3%A9%22?b=%20&amp;c</a>",
    " *   by &#64;ann",
    " */",
  ]
}

test "a URL that url_link refuses is written with a label, if the convention has a way" {
  urls: List<Text> = ["https://x.org/a", "https://x.org/b[0]"]
  references = urls.map(url => Reference { target: :url(url) })
  declaration = Declaration { docs: Docs { references } }
  var convention = rustdoc()
  convention.url_link.escapes = refusing(["["])
  expect doccomment.render(declaration, convention) fails :unwritable(:reference(1))

  convention.labeled_url_link = Quoting { open: "[$label]($target) " }
  expect doccomment.render(declaration, convention).text.lines()[2..]
    == ["/// * <https://x.org/a>", `/// * [https://x.org/b\[0]](https://x.org/b[0])`]
}

test "a reference that leads nowhere is refused" {
  target = each(Target.symbol(" "), Target.url("script"), Target.url("a/b:c"), Target.url(":"))
  docs = Docs { references: [Reference { target }] }
  expect doccomment.render(Declaration { docs }, javadoc()) fails :unwritable(:reference(0))
}

test "a URL is refused if its scheme is too long for a link in Markdown" {
  convention = each_preset()
  url = "a".repeat(32) + "://x/_c_/"
  longest = Docs { references: [Reference { target: :url(url) }] }
  expect doccomment.render(Declaration { docs: longest }, convention).text.contains("aa://x/_c")
  expect doccomment.render(Declaration { docs: longest }, rustdoc()).text.ends_with("<{url}>\n")

  docs = Docs { references: [Reference { target: :url("a{url}") }] }
  expect doccomment.render(Declaration { docs }, convention) fails :unwritable(:reference(0))
}

test "a symbol that would be read as other markup is refused" {
  (convention, symbol) = each((rustdoc(), "a]: b"), (javadoc(), "a&lt;"), (javadoc(), "}a"))
  docs = Docs { references: [Reference { target: :symbol(symbol) }] }
  expect doccomment.render(Declaration { docs }, convention) fails :unwritable(:reference(0))
}

test "a symbol can't open a quotation or inline code in Doxygen, which would hide the next tags" {
  docs = Docs { references: [Reference { target: :symbol("f(T&)\"`&lt;") }] }
  expect doccomment.render(Declaration { docs }, doxygen()).text.lines()[1]
    == " * @see f(T&)\\\"\\`\\&lt;"
}
