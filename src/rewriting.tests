import /tests/helpers { taking }

fn rename(text: Str, old_names: [Text], new_names: [Text]) -> Renamed {
  apply(Renaming(taking(old_names), taking(new_names)), text)
}

test "two parameters can swap names" {
  expect rename("`a` to `b`.\n\n`a - b`", ["a", "b"], ["b", "a"])
    == Renamed { text: "`b` to `a`.\n\n`b - a`" }
}

test "only a whole name is a mention" {
  expect rename("`n + n2 + _n + né + f(n)`", ["n"], ["count"])
    == Renamed { text: "`count + n2 + _n + né + f(count)`" }
}

test "a range or a spread has mentions, and a name needn't be a word" {
  expect rename("`0..n` `...n` `*args`", ["n", "*args"], ["k", "*rest"])
    == Renamed { text: "`0..k` `...k` `*rest`" }
}

test "a bare word, a member and a string are left alone, and reported" {
  text = each("the size", "`list.size`", "`List::size`", "`p->size`", "`f(\"size\")`", "`'size'`")
  expect rename(text, ["size"], ["n"]) == Renamed { text, doubtful: Set.of(["size"]) }
}

test "a string doesn't end at an escaped quote" {
  expect rename("`'\\' n\\\\' + n`", ["n"], ["k"]).text == "`'\\' n\\\\' + k`"
}

test "an escaped quote opens no string, but one after an escaped backslash does" {
  expect rename("`\\' n '`", ["n"], ["k"]).text == "`\\' k '`"
  expect rename("`\\\\' n '`", ["n"], ["k"]).text == "`\\\\' n '`"
}

test "a name that hasn't changed isn't reported" {
  expect rename("a `a`", ["a"], ["a"]) == Renamed { text: "a `a`" }
}

test "code that only now looks like a parameter is reported" {
  expect rename("`n` is under `limit`", ["n"], ["limit"])
    == Renamed { text: "`limit` is under `limit`", doubtful: Set.of(["limit"]) }
}

test "a mention of a parameter that's gone or unnamed is reported" {
  expect rename("`a` `b` `c`", ["a", "b", "c"], ["c", ""]).dropped == Set.of(["b", "c"])
}

test "type parameters are matched by their own positions" {
  ancestor = Signature { ..taking(["item"]), type_parameters: ["T"] }
  heir = Signature { ..taking(["value"]), type_parameters: ["V"] }
  expect apply(Renaming(ancestor, heir), "`item: List<T>`").text == "`value: List<V>`"
}

test "a name that isn't one word is renamed inside other code" {
  expect rename("`f(**kwargs)`", ["**kwargs"], ["**options"]) == Renamed { text: "`f(**options)`" }
  expect rename("`max-size + 1`", ["max-size"], ["cap"]) == Renamed { text: "`cap + 1`" }
  expect rename("`&'a T, &'a U`", ["'a"], ["'b"]) == Renamed { text: "`&'b T, &'b U`" }
}

test "the longest name wins, even if it hasn't changed" {
  expect rename("`max-size` `f(max-size-size)`", ["size", "max-size"], ["n", "max-size"])
    == Renamed { text: "`max-size` `f(max-size-n)`", doubtful: Set.of(["size"]) }
}

test "hyphenated words are one name, even if some of them make up a parameter's" {
  text = "`max-size-size`"
  expect rename(text, ["size", "max-size"], ["n", "cap"])
    == Renamed { text, doubtful: Set.of(["max-size", "size"]) }
}

test "hyphenated words that only now are a parameter's whole name are reported" {
  text = "`max-size`"
  expect rename(text, ["n"], ["max-size"]).doubtful == Set.of(["max-size"])
}

test "a name that isn't one word is reported where it's left, even without its punctuation" {
  (text, name) = each(
    ("the max-size.", "max-size"),
    ("`it.max-size`", "max-size"),
    ("`'a'`", "a"),
    ("`2*args`", "args"),
    ("`args[0]`", "args"),
  )

  expect rename(text, ["max-size", "*args", "'a"], ["cap", "items", "'b"])
    == Renamed { text, doubtful: Set.of([name]) }
}

test "part of a longer word isn't a mention" {
  text = each("`max-sizes`", "`climax-size`", "`e\u{301}`")
  expect rename(text, ["max-size", "e"], ["cap", "x"]) == Renamed { text }
}

test "an escape, a format, a member after # and a string's prefix are left alone, and reported" {
  text = each("`\\n`", "`%n`", "`%d%n`", "`List#n`", "`this.#n`", "`n'text'`")
  expect rename(text, ["n"], ["count"]) == Renamed { text, doubtful: Set.of(["n"]) }
}

test "a label's mentions are renamed, and a URL is neither renamed nor reported" {
  expect rename("[the `n`](ab:n/`n`) http://n/n", ["n"], ["k"])
    == Renamed { text: "[the `k`](ab:n/`n`) http://n/n" }
  expect rename("[the n](ab:c)", ["n"], ["k"]).doubtful == Set.of(["n"])
}
