"""Reads Rust's comments from the pages that rustdoc makes of them."""
import re

import model
from checks import expect, run
from pages import Page
from transcripts import codes, is_simple, normalized, wanted_transcript


def read(cases, folder):
    named = "⟦li⟧{name} - {prose}"
    templates = {
        "summary": "{prose}",
        "details": "¶{prose}",
        "deprecation": "¶{prose}",
        "type_parameter": named,
        "parameter": named,
        "returns": "¶{prose}",
        "error": named,
        "example": "¶{prose}{block}",
        "symbol": "⟦li⟧[{name}]{prose}",
        "url": "⟦li⟧⟦a {url}⟧{url}⟦/a⟧{prose}",
    }
    titles = {
        "deprecation": "Deprecated",
        "type_parameter": "Type parameters⟦ul⟧",
        "parameter": "Arguments⟦ul⟧",
        "returns": "Returns",
        "error": "Errors⟦ul⟧",
        "example": "Examples",
        "symbol": "See also⟦ul⟧",
        "url": "See also⟦ul⟧",
    }
    headings = {kind: f"⟦h2⟧{title}" for kind, title in titles.items()}
    source = "".join(f"{case['comment']}{allowed(case)}pub fn f{n}() {{}}\n" for n, case in enumerate(cases))
    # None of the symbols is declared, so each is shown in its brackets.
    run(folder, "a.rs", source, "rustdoc", "-Dwarnings", "-Arustdoc::broken_intra_doc_links")
    for n, case in enumerate(cases):
        html = (folder / f"doc/a/fn.f{n}.html").read_text(encoding="utf-8")
        html = re.sub('<a class="doc-anchor".*?</a>', "", html.split('<div class="docblock">')[1].split("</details>")[0])
        page = Page(html, unmarked=("code", "div"))
        # It percent-encodes the square brackets in a link's URL.
        found = normalized(straight_quotes(page.transcript)).replace("%5B", "[").replace("%5D", "]")
        expect(found, wanted_transcript(case, templates, headings=headings), case)
        # rustdoc doesn't take the marker's space off a line that has only whitespace.
        wanted = ["\n".join(" " + line if line.isspace() else line for line in lines) for lines in codes(case, templates)]
        expect([code.strip("\n") for code in page.codes], [code.strip("\n") for code in wanted], case)


def allowed(case):
    """rustdoc warns of an address that isn't a link, as none is in a caption, a note or a refused link."""

    def has_plain_address(item):
        refusal = "" if is_simple(item) else r".*\]\(" + model.SCRIPT.pattern
        return re.search("(?is)https?://" + refusal, item["prose"])

    return "#[allow(rustdoc::bare_urls)] " * any(map(has_plain_address, case["items"]))


def straight_quotes(text):
    return text.translate(str.maketrans("“”‘’", "\"\"''"))
