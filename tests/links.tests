import doccomment { Declaration, Docs, Example, Reference }
import doccomment/conventions { LinkStyle, Quoting }
import doccomment/presets { csharp, doxygen, javadoc, jsdoc, rustdoc, sphinx }
import ./helpers { content, each_preset, implementing, lua, summarized }

test "an inherited link has its label renamed, and its URL left alone with no warning" {
  heir =
    implementing(["size"], ["n"], Docs { summary: "See [the `n` rule](https://x.org/n?a=1&b=2)." })
  (convention, wanted) = each(
    (javadoc(), `See <a href="https://x.org/n?a=1&amp;b=2">the {@code size} rule</a>.`),
    (doxygen(), "@brief See <a href=\"https://x.org/n?a=1&amp;b=2\">the `size` rule</a>."),
    (jsdoc(), "See [the `size` rule](https://x.org/n?a=1&b=2)."),
    (rustdoc(), "See [the `size` rule](https://x.org/n?a=1&b=2)."),
    (sphinx(), "See `the size rule <https://x.org/n?a=1&b=2>`__."),
    (
      csharp(),
      `<summary>See <see href="https://x.org/n?a=1&amp;b=2">the <paramref name="size"/> rule</see>.`
        + "</summary>",
    ),
  )

  expect content(heir, convention, 120)[0] == wanted
  expect doccomment.render(heir, convention).warnings.is_empty()
}

test "a bare address shows itself, without the punctuation around it" {
  url = "https://x.org/a_b_?x=1&y=2#top"
  html = "https://x.org/a_b_?x=1&amp;y=2#top"
  (convention, link) = each(
    (javadoc(), `<a href="` + html + `">` + html + "</a>"),
    (doxygen(), `<a href="` + html + `">https://x.org/a_b\_?x=1\&y=2\#top</a>`),
    (csharp(), `<see href="` + html + `">` + html + "</see>"),
    (jsdoc(), "[https://x.org/a_b\\_?x=1&amp;y=2#top]({url})"),
    (rustdoc(), "[https://x.org/a_b\\_?x=1&amp;y=2#top]({url})"),
    (sphinx(), "`https://x.org/a_b\\_?x=1&y=2#top <https://x.org/a_b\\_?x=1&y=2#top>`__"),
  )

  expect content(summarized("Read it (at {url})."), convention, 200)[0].contains("(at {link}).")
  expect content(summarized("See https://x.org/f(a), then go."), rustdoc())
    == ["See [https://x.org/f(a)](https://x.org/f(a)), then go."]
}

test "a label wraps, with the escapes that a line's start needs, and a URL doesn't" {
  expect content(summarized("See [a - b](https://x.org/é*/)."), rustdoc(), 6)
    == ["See [a", `\-`, "b](https://x.org/%C3%A9%2A/)."]
}

test "nothing in or beside a link changes what Markdown makes of it" {
  (given, written) = each(
    ("![a](ab:c)", `\![a](ab:c)`),
    ("[^a](ab:c)", `[\^a](ab:c)`),
    ("[`a]: b`](ab:c)", `[a\]: b](ab:c)`),
    ("[a](ab:&lt;)", `[a](ab:&lt\;)`),
    ("[a](ab:((c)))", `[a](ab:\(\(c\)\))`),
    ("http://a)b", `[http://a)b](http://a\)b)`),
  )

  expect content(summarized(given), each(rustdoc(), jsdoc())) == [written]
}

test "nothing in or beside a link keeps Sphinx from seeing it" {
  (given, written) = each(
    ("a[b](ab:c_)d", "a\\ `b <ab:c\\_>`__\\ d"),
    ("`a`[b](ab:c)[d](ab:e)", "``a``\\ `b <ab:c>`__\\ `d <ab:e>`__"),
    ("a ([)](ab:c)", "a (`\\) <ab:c>`__"),
    ("[ \u{a0}a\u{a0} ](ab:c)", "`a <ab:c>`__"),
  )

  expect content(summarized(given), sphinx()) == [written]
}

test "a caption and a note have no links" {
  text = "[a](ab:c) http://x"
  docs = Docs {
    examples: [Example { code: "f()", caption: text }],
    references: [Reference { target: :symbol("F"), note: text }],
  }

  expect content(Declaration { docs }, each_preset()).join("\n").count(text) == 2
}

test "a link is escaped words in a convention that has no links, or that refuses its URL" {
  var convention = lua()
  if each(false, true) {
    convention.prose.link = LinkStyle { around: Quoting { escapes: conventions.refusing(["@"]) } }
  }

  expect content(summarized("[`a` @b](ab:@c) http://@d."), convention)
    == ["[a &#64;b](ab:&#64;c) http://&#64;d."]
}

test "a label with no opening mark is escaped for the start of a line" {
  var convention = lua()
  convention.prose.escapes = conventions.replacing([("@", `\@`)], at: :line_start)
  convention.prose.link = LinkStyle { around: Quoting { close: " <$target>" } }
  expect content(summarized("[@a](ab:c) [@a](ab:c)"), convention) == [`\@a <ab:c> @a <ab:c>`]
}
