// Inherits long runs of punctuation, to find any whose time grows with the square of its size.
import doccomment { Declaration, Docs, Parameter, Signature }
import doccomment/presets

// One pass over a run takes some 50 ms, and a pass for each repeat takes about a minute.
const repeats = 200_000
const limit = 5s

fn inherit_run_of(unit: Str, before: Str = "", after: Str = "") {
  ancestor = Declaration {
    signature: Signature { parameters: [Parameter { name: "n" }] },
    docs: Docs { summary: before + unit.repeat(repeats) + after },
  }

  heir = Declaration {
    signature: Signature { parameters: [Parameter { name: "k" }] },
    implements: [ancestor],
  }

  start = Clock.monotonic()
  comment = doccomment.render(heir, presets.csharp())
  time = Clock.monotonic() - start
  if comment.text.size < repeats { panic("a run of {unit} was lost") }
  if time > limit { panic("a run of {unit} took {time}") }
}

// These are a name, and each character that makes the search for mentions look ahead or back.
const special = "n\\\"'%#.`=("

fn main() {
  for first in special.chars {
    for second in special.chars { inherit_run_of("{first}{second}", "`` ", " ``") }
  }

  // These start a link, an item or a code block, and most never end it.
  for unit in ["[", "[`a`", "[a](", "[a](ab:", "[a](ab:c)", "http://. ", "- a\n", "```a\n"] {
    inherit_run_of(unit)
  }

  // In code, a quote decides where an address ends.
  for unit in ["http://. ", "'http://a", "'http://a'b", `http://a\" `, `\'http://a `] {
    inherit_run_of(unit, "`` ", " ``")
  }

  // Each of these letters may start a word.
  inherit_run_of("数n")
  inherit_run_of("[a](", after: ")".repeat(repeats))
  inherit_run_of(".)", before: "http://a")
}
