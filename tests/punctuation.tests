// Tries the runs of hyphens and full stops that some tools would show as a dash or an ellipsis.
import doccomment { Declaration, Docs, Reference }
import doccomment/presets { csharp, doxygen, javadoc, jsdoc, rustdoc, sphinx }
import ./helpers { content, summarized }

const url = "https://xn--mnchen-3ya.de/v1...v2"

test "a run is escaped where the tool would change it, but not in code or a destination" {
  label = `https://xn\-\-mnchen-3ya.de/v1\.\.\.v2`
  (convention, before, code, after, link) = each(
    (rustdoc(), `\-\-force, a\-\--b`, "`--dry...`", `wait\.\.\.`, "[{label}]({url})"),
    (sphinx(), `\-\-force, a\-\--b`, "``--dry...``", `wait\.\.\.`, "`{label} <{url}>`__"),
    (
      doxygen(),
      `\--force, a\---b`,
      "`--dry...`",
      "wait...",
      "<a href=\"{url}\">{url.replace("--", `\--`)}</a>",
    ),
    (jsdoc(), "--force, a---b", "`--dry...`", "wait...", "[{url}]({url})"),
    (javadoc(), "--force, a---b", `{@code --dry...}`, "wait...", "<a href=\"{url}\">{url}</a>"),
    (csharp(), "--force, a---b", "<c>--dry...</c>", "wait...", "<see href=\"{url}\">{url}</see>"),
  )

  declaration = summarized("Pass --force, a---b or `--dry...`, then wait... See {url}")
  expect content(declaration, convention, 200)[0]
    .contains("Pass {before} or {code}, then {after} See {link}")
}

test "a reference shows its address as it was written" {
  (convention, wanted) = each(
    (rustdoc(), "* <{url}>"),
    (sphinx(), ".. seealso:: `" + `https://xn\-\-mnchen-3ya.de/v1\.\.\.v2` + " <{url}>`__"),
    (doxygen(), `@see https://xn\--mnchen-3ya.de/v1...v2`),
  )

  docs = Docs { references: [Reference { target: :url(url) }] }
  expect content(Declaration { docs }, convention).last() == wanted
}

test "Doxygen's other way to mark code has no escapes for a run either" {
  expect content(summarized("`--a='b'`"), doxygen()) == ["@brief <tt>--a='b'</tt>"]
}
