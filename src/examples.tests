import ../conventions { refusing, replacing }

const fenced = CodeBlock { open: ["$fence$language"], close: ["$fence"] }

test "blank lines, indents and trailing spaces are kept" {
  expect write(Example { code: "\na \n\n\tb\n\n" }, [CodeBlock { indent: "  " }])
    == Written { lines: ["", "  a ", "", "  \tb", ""], is_altered: false }
}

test "a fence is longer than any in the code" {
  expect write(Example { code: "a", language: "c++" }, [fenced])?.lines == ["```c++", "a", "```"]
  expect write(Example { code: "````" }, [fenced])?.lines == ["`````", "````", "`````"]
}

expect write(Example { code: "a", language: each("c\n@x", "`", "a b") }, [fenced]) is none

test "the first block that can hold the code is used, and a lossy one says if it changed it" {
  exact = CodeBlock { open: ["exact"], escapes: refusing(["@"]) }
  lossy = CodeBlock { escapes: replacing([("@", `\@`)], at: :line_start), is_lossy: true }
  expect write(Example { code: "a" }, [exact, lossy])?.lines == ["exact", "a"]
  expect write(Example { code: "a@" }, [exact, lossy])
    == Written { lines: ["a@"], is_altered: false }
  expect write(Example { code: "@a" }, [exact, lossy])
    == Written { lines: [`\@a`], is_altered: true }
  expect write(Example { code: "@a" }, [exact]) is none
}
