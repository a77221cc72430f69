import ../conventions { replacing }

const starred = Form { shape: :block("/**", " * ", " */") }
const short = Form { shape: :one_line("/**", "*/") }
const slashes = Form { shape: :lines("/// "), line_joiners: [`\`] }
const quoted = Form { shape: :one_line(`"""`, `"""`), line_joiners: [`\`] }

test "each shape indents its lines, and leaves no space on an empty one" {
  expect starred.enclose(["a", "", "b"], "\t") == "\t/**\n\t * a\n\t *\n\t * b\n\t */\n"
  expect slashes.enclose(["a", "", "b"], "  ") == "  /// a\n  ///\n  /// b\n"
  expect quoted.enclose(["a"], " ") == ` """a"""` + "\n"
}

expect short.enclose(["a", "b"], "") is none
expect starred.enclose(["a */ b"], "") is none

test "a closing marker that's half content is refused" {
  expect short.enclose(["/ a"], "") is none
  expect quoted.enclose([`say "a"`], "") is none
  expect Form { shape: :block("/*", "*", "*/") }.enclose(["/a"], "") is none
}

test "forbidden text is refused in the content, but not in the markers" {
  nesting = Form { ..starred, forbidden: ["/*", "*/"] }
  expect nesting.enclose(["src/*.c"], "") is none
  expect nesting.enclose(["src"], "") == "/**\n * src\n */\n"
}

test "a last line can't join itself to what follows" {
  expect slashes.enclose([`C:\`], "") == "/// C:\\\n///\n"
  expect slashes.enclose([`C:\ `], "") == "/// C:\\ \n///\n"
  expect quoted.enclose([`C:\`], "") is none
}

test "a form's own escapes can make content safe" {
  form = Form { ..starred, escapes: replacing([("*/", `*\/`)]) }
  expect form.enclose(["**//"], "") == "/**\n * **\\//\n */\n"
}

test "an escape that makes a new marker is refused" {
  form = Form { ..starred, escapes: replacing([("*/", "")]) }
  expect form.enclose(["**//"], "") is none
}

test "the check rejects text that isn't exactly one comment" {
  expect not is_sealed(each("/// a", "/// a\nb\n", "/// a\u{2028}b\n", "/// a\\\n", "\n"), slashes)
  expect not is_sealed(each("/** a\n", "a */\n", "/** a */ b */\n", "/**/ */\n", "/**/\n"), starred)
}

test "a closing marker can't be made by joining two lines" {
  bare = Form { shape: :block("/*", "", "*/"), line_joiners: [`\`] }
  expect bare.enclose([each(`*\`, `*\ `), "/ a"], "") is none
  expect bare.enclose([`*\`, `\`, "/ a"], "") is none
  expect bare.enclose([`*\`, "a"], "") == "/*\n*\\\na\n*/\n"
}

test "a nested comment can't be opened where the content meets a marker" {
  (open, close, opener, line) = each(
    ("/**", "*/", "/*", "Lists src/"),
    (`{-|`, "-}", `{-`, `Reads a {`),
    ("(**", "*)", "(*", "Reads a ("),
  )

  form = Form { shape: :one_line(open, close), forbidden: [opener] }
  expect form.enclose([line], "") is none
  expect form.enclose(["{line} "], "") == "{open}{line} {close}\n"
}
