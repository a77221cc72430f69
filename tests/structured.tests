// Tries lists, code blocks and links together.
import doccomment { Declaration, Docs }
import doccomment/presets { csharp, doxygen, javadoc, jsdoc, rustdoc, sphinx }
import ./helpers { content, detailed, each_preset, implementing, lua, with_parameters }

test "text that only resembles a list, a code block or a link is written as words" {
  (details, in_html, in_markdown, in_sphinx) = each(
    ("a[i](x)", "a[i](x)", `a\[i](x)`, "a[i](x)"),
    ("[a](/docs)", "[a](/docs)", `\[a](/docs)`, `\[a](/docs)`),
    (
      "Starts with http://.",
      "Starts with http://.",
      "Starts with http://.",
      "Starts with http://.",
    ),
    (
      "Since\n2020. It works.",
      "Since 2020. It works.",
      "Since 2020. It works.",
      "Since 2020. It works.",
    ),
    ("-1 is none.", "-1 is none.", `\-1 is none.`, `\-1 is none.`),
    ("```\nx", "``` x", "\\`\\`\\` x", "\\`\\`\\` x"),
  )

  declaration = detailed(details)
  expect content(declaration, javadoc())[2..] == ["<p>{in_html}"]
  expect content(declaration, csharp())[1..] == ["<remarks>{in_html}</remarks>"]
  expect content(declaration, each(rustdoc(), jsdoc()))[2..] == [in_markdown]
  expect content(declaration, doxygen())[2..] == [in_markdown.replace(`\-`, "&zwj;-")]
  expect content(declaration, sphinx())[2..] == [in_sphinx]
}

test "a link inside code is only code" {
  (convention, wanted) = each(
    (javadoc(), `<p>{@code [a](https://x.org)}`),
    (jsdoc(), "`[a](https://x.org)`"),
    (doxygen(), "`[a](https://x.org)`"),
    (rustdoc(), "`[a](https://x.org)`"),
    (csharp(), "<remarks><c>[a](https://x.org)</c></remarks>"),
    (sphinx(), "``[a](https://x.org)``"),
  )

  expect content(detailed("`[a](https://x.org)`"), convention).last() == wanted
}

table Mark    | written: Str {
  line_break  | "\n"
  blank_line  | "\n\n"
  indent      | "\n  "
  tab         | "\t"
  space       | " "
  bullet      | "\n- "
  nested      | "\n   1. "
  later       | "\n2. "
  hyphen      | "-"
  number      | "1."
  fence       | "\n```\n"
  inner_fence | "\n    ````c\n"
  backticks   | "```"
  backtick    | "`"
  mention     | "`n`"
  word        | "a"
  label       | "[a"
  url         | "](ab:n"
  address     | "http://n"
  close       | ")"
  tag         | "@a*/"
}

fn written(marks: [Mark]) -> Text { marks.map(mark => mark.written).join("") }

// Inheriting rewrites a text's lines, which mustn't change how they're read.
test "under the same names, inherited structure gives the comment that written structure does" (
  marks: List<Mark>,
) {
  parent = with_parameters([("n", written(marks))])
  heir = Declaration { signature: parent.signature, implements: [parent] }
  convention = each(jsdoc(), csharp(), lua())
  expect doccomment.render(heir, convention) == doccomment.render(parent, convention)
}

test "whatever comes before a code block, each preset has all of its lines in order" (
  before: List<Mark>,
  lines: List<Bool>,
  indent: u8,
) {
  margin = " ".repeat(indent % 8)
  code = ["first"] + lines.map(is_blank => if is_blank { "" } else { "- `n` http://n" }) + ["last"]
  block = (["```"] + code + ["```"]).map(line => "\n{margin}{line}").join("")
  details = written(before.filter(mark => not mark.written.contains("`"))) + block
  shown = content(implementing(["size"], ["n"], Docs { details }), each_preset(), 10)
    .map(line => line.trim())
  start = shown.find("first") else panic("the block was lost")
  expect shown[start..start + code.size] == code
}
