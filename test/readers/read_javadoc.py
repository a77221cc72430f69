"""Reads Java's comments with the JDK's parser, through Javadoc.java, and with Javadoc's checker."""
import re
import subprocess
from pathlib import Path

from checks import expect, run
from pages import Page
from transcripts import codes, in_order, normalized, wanted_transcript


def read(cases, folder):
    templates = {
        "summary": "{prose}",
        "details": "¶{prose}",
        "example": "¶{prose}{block}",
        "type_parameter": "⟦@param⟧<{name}>{prose}",
        "parameter": "⟦@param⟧{name}{prose}",
        "returns": "⟦@return⟧{prose}",
        "error": "⟦@throws⟧{name}{prose}",
        "symbol": "⟦@see⟧{name}{prose}",
        "url": "⟦@see⟧⟦a {url}⟧{url}⟦/a⟧{prose}",
        "deprecation": "⟦@deprecated⟧{prose}",
    }
    source = "class A {\n" + "".join(case["comment"] + "void f() {}\n" for case in cases) + "}"
    pages = run(folder, "A.java", source, "java", Path(__file__).resolve().with_name("Javadoc.java"))
    for case, html in zip(cases, pages.split("\0")[:-1], strict=True):
        page = Page(html, unmarked=("code",))
        found = normalized(page.transcript).split("⟦@")
        wanted = wanted_transcript(case, templates).split("⟦@")
        # If a tag's name isn't valid Java, the JDK finds where the tag ends but doesn't read it.
        tagged = [item for item in in_order(case, templates) if "@" in templates[item["kind"]]]
        for at, (item, text) in enumerate(zip(tagged, found[1:]), 1):
            if text.endswith("⟦unread⟧") and item["kind"] != "url" and re.search(r"\W|^\d", item["name"]):
                wanted[at] = wanted[at].partition("⟧")[0] + "⟧⟦unread⟧"
        expect(found, wanted, case)
        expect([[line.removeprefix(" ") for line in code.split("\n")[1:-1]] for code in page.codes], codes(case, templates), case)
    check_html([case for case in cases if case["is_structured"]], folder)


def check_html(cases, folder):
    """Runs Javadoc's own checker, which may only complain of a URL that was malformed as it was given."""
    source = "class B {\n" + "".join(f"{case['comment']}void f{n}() {{}}\n" for n, case in enumerate(cases)) + "}"
    (folder / "B.java").write_text(source, encoding="utf-8")
    command = ["javac", "-encoding", "UTF-8", "-Xdoclint:html,syntax", "-Xlint:-dep-ann", "-Xmaxerrs", "99999", "B.java"]
    report = subprocess.run(command, cwd=folder, capture_output=True).stderr.decode()
    expect(re.findall(r"(?m)^B.java:\d+: (?!error: invalid uri).*", report), [], {"comment": "javac's report"})
