"""Reads the comments that real_tools.stet made, using none of the package's code.

Each reader makes a transcript of what its tool found: the text, with a ⟦mark⟧ for each tag or
element. That has to match the transcript of the items that the comment was made from.
"""
import ast
import importlib.util
import inspect
import json
import re
import shutil
import subprocess
import sys
import tempfile
from html import unescape
from html.parser import HTMLParser
from pathlib import Path
from urllib.parse import quote
from xml.etree import ElementTree

import model
from model import LINE_BREAK, letters

# The marks for each part of prose, as Page makes them. Other readers have their own.
HTML = {
    "gap": "¶",
    "ul": "⟦ul⟧{}⟦/list⟧",
    "ol": "⟦ol⟧{}⟦/list⟧",
    "item": "⟦li⟧{text}",
    "code": "⟦pre⟧",
    "link": "⟦a {url}⟧{label}⟦/a⟧",
}

# A preset may refuse a name or a symbol that has one of these. check_refusal has the other cases.
REFUSED = {"javadoc": r'[<&"@{}]|\*/|\\u', "jsdoc": "}", "rustdoc": "`|]:", "sphinx": r"[`\\]"}


def run(folder, name, source, *command):
    (folder / name).write_text(source, encoding="utf-8")
    return subprocess.run([*command, name], cwd=folder, stdout=subprocess.PIPE, check=True).stdout.decode()


def expect(found, wanted, case):
    assert found == wanted, f"\n{case['comment']}\n found {found!r}\nwanted {wanted!r}"


def controls_as_numbers(text):
    return text.replace("\0", "U+0000").replace("\u202e", "U+202E")


def tidy(transcript):
    """Keeps one ¶ between two paragraphs, and none where a mark or an end already parts them."""
    return re.sub("(^|(?<=⟧))¶+|¶+(?=[⟦¶]|$)", "", letters(transcript))


def encoded(url):
    return quote(url, safe="!#$%&'()+,/:;=?@[]")


def is_simple(item):
    return item["kind"] in ("example", "symbol", "url")


def tree_of(item):
    return model.paragraphs(item["prose"]) if is_simple(item) else model.blocks(item["prose"])


def shown(tree, marks, has_links):
    """Returns the transcript of some prose."""

    def link(label, url):
        return marks["link"].format(label=label, url=encoded(url))

    def block(kind, first, second=None):
        if kind == "paragraph":
            return model.inline(first, has_links and link)
        if kind == "code":
            return marks["code"].format("\n".join(second), language=first)
        items = [
            marks["item"].format(text=shown(item, marks, has_links), marker="-" if kind == "ul" else f"{number}.")
            for number, item in enumerate(first, 1)
        ]
        return marks[kind].format("".join(items))

    return marks["gap"].join(block(*each) for each in tree)


def in_order(case, templates):
    return [item for kind in templates for item in case["items"] if item["kind"] == kind]


def codes(case, templates):
    """Returns the lines of each code block, and of each example that has code, in the tool's order."""
    found = []
    for item in in_order(case, templates):
        found += [[controls_as_numbers(line) for line in lines] for lines in model.code_blocks(tree_of(item))]
        if letters(item["code"]):
            found.append(LINE_BREAK.sub("\n", controls_as_numbers(item["code"])).removesuffix("\n").split("\n"))
    return found


def wanted_transcript(case, templates, marks=HTML, headings={}):
    """Fills in a template for each item. They're in the tool's order, and a heading comes once."""
    transcript, last_heading = "", ""
    for item in in_order(case, templates):
        if item["kind"] == "example" and not letters(item["prose"] + item["code"]):
            continue
        heading = headings.get(item["kind"], "")
        if heading != last_heading:
            transcript += "⟦/list⟧" * last_heading.endswith("⟦ul⟧") + heading
        prose = shown(tree_of(item), marks, not is_simple(item))
        transcript += templates[item["kind"]].format(
            **{key: controls_as_numbers(text) for key, text in (item | {"prose": prose}).items()},
            url=encoded(item["name"].strip(" \t\r\n")),
            block=marks["code"].format(controls_as_numbers(item["code"]), language="") if letters(item["code"]) else "",
        )
        last_heading = heading
    return tidy(transcript + "⟦/list⟧" * last_heading.endswith("⟦ul⟧"))


class Page(HTMLParser):
    """Makes the transcript of some HTML, and keeps the code apart."""

    def __init__(self, html, unmarked):
        super().__init__()
        self.unmarked, self.in_code = unmarked, False
        self.transcript, self.codes = "", []
        self.feed(html)
        self.close()

    def handle_starttag(self, tag, attributes):
        if tag in ("p", "br"):
            self.transcript += "¶"
        elif tag == "a":
            self.transcript += f"⟦a {dict(attributes)['href']}⟧"
        elif tag not in self.unmarked:
            self.transcript += f"⟦{tag}⟧"
        if tag == "pre":
            self.in_code = True
            self.codes.append("")

    def handle_endtag(self, tag):
        self.in_code &= tag != "pre"
        self.transcript += {"ul": "⟦/list⟧", "ol": "⟦/list⟧", "a": "⟦/a⟧"}.get(tag, "")

    def handle_data(self, text):
        if self.in_code:
            self.codes[-1] += text
        else:
            self.transcript += text


def javadoc(cases, folder):
    templates = {
        "summary": "{prose}",
        "details": "¶{prose}",
        "example": "¶{prose}{block}",
        "type_parameter": "⟦@param⟧<{name}>{prose}",
        "parameter": "⟦@param⟧{name}{prose}",
        "returns": "⟦@return⟧{prose}",
        "error": "⟦@throws⟧{name}{prose}",
        "symbol": "⟦@see⟧{name}{prose}",
        "url": "⟦@see⟧⟦a {url}⟧{url}⟦/a⟧{prose}",
        "deprecation": "⟦@deprecated⟧{prose}",
    }
    source = "class A {\n" + "".join(case["comment"] + "void f() {}\n" for case in cases) + "}"
    pages = run(folder, "A.java", source, "java", Path(__file__).resolve().with_name("Javadoc.java"))
    for case, html in zip(cases, pages.split("\0")[:-1], strict=True):
        page = Page(html, unmarked=("code",))
        found = tidy(page.transcript).split("⟦@")
        wanted = wanted_transcript(case, templates).split("⟦@")
        # If a tag's name isn't valid Java, the JDK finds where the tag ends but doesn't read it.
        tagged = [item for item in in_order(case, templates) if "@" in templates[item["kind"]]]
        for at, (item, text) in enumerate(zip(tagged, found[1:]), 1):
            if text.endswith("⟦unread⟧") and item["kind"] != "url" and re.search(r"\W|^\d", item["name"]):
                wanted[at] = wanted[at].partition("⟧")[0] + "⟧⟦unread⟧"
        expect(found, wanted, case)
        expect([[line.removeprefix(" ") for line in code.split("\n")[1:-1]] for code in page.codes], codes(case, templates), case)
    check_html([case for case in cases if case["is_structured"]], folder)


def check_html(cases, folder):
    """Runs Javadoc's own checker, which may only complain of a URL that was malformed as it was given."""
    source = "class B {\n" + "".join(f"{case['comment']}void f{n}() {{}}\n" for n, case in enumerate(cases)) + "}"
    (folder / "B.java").write_text(source, encoding="utf-8")
    command = ["javac", "-encoding", "UTF-8", "-Xdoclint:html,syntax", "-Xlint:-dep-ann", "-Xmaxerrs", "99999", "B.java"]
    report = subprocess.run(command, cwd=folder, capture_output=True).stderr.decode()
    expect(re.findall(r"(?m)^B.java:\d+: (?!error: invalid uri).*", report), [], {"comment": "javac's report"})


def rustdoc(cases, folder):
    named = "⟦li⟧{name} - {prose}"
    templates = {
        "summary": "{prose}",
        "details": "¶{prose}",
        "deprecation": "¶{prose}",
        "type_parameter": named,
        "parameter": named,
        "returns": "¶{prose}",
        "error": named,
        "example": "¶{prose}{block}",
        "symbol": "⟦li⟧[{name}]{prose}",
        "url": "⟦li⟧⟦a {url}⟧{url}⟦/a⟧{prose}",
    }
    titles = {
        "deprecation": "Deprecated",
        "type_parameter": "Type parameters⟦ul⟧",
        "parameter": "Arguments⟦ul⟧",
        "returns": "Returns",
        "error": "Errors⟦ul⟧",
        "example": "Examples",
        "symbol": "See also⟦ul⟧",
        "url": "See also⟦ul⟧",
    }
    headings = {kind: f"⟦h2⟧{title}" for kind, title in titles.items()}
    source = "".join(f"{case['comment']}{allowed(case)}pub fn f{n}() {{}}\n" for n, case in enumerate(cases))
    # None of the symbols is declared, so each is shown in its brackets.
    run(folder, "a.rs", source, "rustdoc", "-Dwarnings", "-Arustdoc::broken_intra_doc_links")
    for n, case in enumerate(cases):
        html = (folder / f"doc/a/fn.f{n}.html").read_text(encoding="utf-8")
        html = re.sub('<a class="doc-anchor".*?</a>', "", html.split('<div class="docblock">')[1].split("</details>")[0])
        page = Page(html, unmarked=("code", "div"))
        # It percent-encodes the square brackets in a link's URL.
        found = tidy(straight_quotes(page.transcript)).replace("%5B", "[").replace("%5D", "]")
        expect(found, wanted_transcript(case, templates, headings=headings), case)
        # rustdoc doesn't take the marker's space off a line that has only whitespace.
        wanted = ["\n".join(" " + line if line.isspace() else line for line in lines) for lines in codes(case, templates)]
        expect([code.strip("\n") for code in page.codes], [code.strip("\n") for code in wanted], case)


def allowed(case):
    """rustdoc warns of an address that isn't a link, as none is in a caption, a note or a refused link."""

    def has_plain_address(item):
        refusal = "" if is_simple(item) else r".*\]\(" + model.SCRIPT.pattern
        return re.search("(?is)https?://" + refusal, item["prose"])

    return "#[allow(rustdoc::bare_urls)] " * any(map(has_plain_address, case["items"]))


def straight_quotes(text):
    return text.translate(str.maketrans("“”‘’", "\"\"''"))


def csharp(cases, _folder):
    templates = {
        "summary": "⟦summary⟧{prose}",
        "details": "⟦remarks⟧{prose}",
        "deprecation": "⟦remarks⟧Deprecated: {prose}",
        "type_parameter": "⟦typeparam {name}⟧{prose}",
        "parameter": "⟦param {name}⟧{prose}",
        "returns": "⟦returns⟧{prose}",
        "error": "⟦exception {name}⟧{prose}",
        "example": "⟦example⟧{prose}{block}",
        "symbol": "⟦seealso {name}⟧{prose}",
        "url": "⟦seealso {url}⟧{prose}",
    }
    marks = {
        "gap": "¶",
        "ul": "⟦list bullet⟧{}⟦end⟧",
        "ol": "⟦list number⟧{}⟦end⟧",
        "item": "⟦item⟧⟦description⟧{text}",
        "code": "⟦code⟧{}",
        "link": "⟦see {url}⟧{label}⟦end⟧",
    }

    def transcript(element):
        values = "".join(element.attrib.values())
        is_inline = element.tag in ("doc", "c", "paramref", "typeparamref")
        start = "¶" if element.tag == "para" else values if is_inline else f"⟦{element.tag} {values}⟧"
        inside = (element.text or "") + "".join(transcript(child) + (child.tail or "") for child in element)
        return start + inside + "⟦end⟧" * (element.tag in ("list", "see"))

    for case in cases:
        lines = [line.removeprefix(case["indent"]) for line in case["comment"].splitlines()]
        expect({line[:3] for line in lines}, {"///"}, case)
        root = ElementTree.fromstring("<doc>" + "\n".join(line[4:] for line in lines) + "</doc>")
        expect(tidy(transcript(root)), wanted_transcript(case, templates, marks), case)
        expect([code.text.split("\n")[1:-1] for code in root.iter("code")], codes(case, templates), case)


def sphinx(cases, _folder):
    from docutils import frontend, nodes, utils
    from docutils.parsers import rst
    from docutils.parsers.rst.directives import admonitions
    from docutils.transforms.universal import SmartQuotes

    templates = {
        "summary": "{prose}",
        "details": "¶{prose}",
        "deprecation": "⟦warning⟧Deprecated: {prose}⟦end⟧",
        "type_parameter": "⟦field_name⟧Type parameter {name}⟦end⟧⟦field_body⟧{prose}⟦end⟧",
        "parameter": "⟦field_name⟧param {name}⟦end⟧⟦field_body⟧{prose}⟦end⟧",
        "returns": "⟦field_name⟧returns⟦end⟧⟦field_body⟧{prose}⟦end⟧",
        "error": "⟦field_name⟧raises {name}⟦end⟧⟦field_body⟧{prose}⟦end⟧",
        "example": "¶{prose}{block}",
        "symbol": "⟦note⟧⟦inline⟧{name}⟦end⟧{prose}⟦end⟧",
        "url": "⟦note⟧⟦a {url}⟧{url}⟦/a⟧{prose}⟦end⟧",
    }
    marks = HTML | {
        "ul": "⟦bullet_list⟧{}⟦end⟧",
        "ol": "⟦enumerated_list⟧{}⟦end⟧",
        "item": "⟦list_item⟧{text}⟦end⟧",
        "code": "⟦pre⟧{}",
    }

    def transcript(node):
        if isinstance(node, nodes.Text):
            return node.astext()
        inside = "".join(transcript(child) for child in node.children)
        if node.tagname == "literal_block":
            return f"⟦pre⟧{inside}"
        if node.tagname == "paragraph":
            return f"¶{inside}"
        if node.tagname == "reference" and "name" in node:
            return marks["link"].format(url=node.get("refuri"), label=inside)
        if node.tagname == "comment" and not inside:
            return "¶"
        # An address becomes a link to itself even with no markup, and its text stays the same.
        is_address = node.tagname == "reference" and node.get("refuri", "").removeprefix("mailto:") == inside
        is_address = is_address and not model.SCRIPT.match(node["refuri"])
        if is_address or node.tagname in ("document", "literal", "field_list", "field"):
            return inside
        return f"⟦{node.tagname}⟧{inside}⟦end⟧"

    def hyphens_and_stops(node):
        """Leaves out the names in fields, and symbols, which Sphinx makes literal. Neither is prose."""
        if isinstance(node, nodes.Text):
            return re.sub("[^-.–—…]", "", node)
        return "" if node.tagname in ("field_name", "inline") else "".join(map(hyphens_and_stops, node.children))

    # Sphinx adds these two to docutils, so two of docutils' own stand in for them.
    rst.directives.register_directive("seealso", admonitions.Note)
    rst.roles.register_local_role("py:obj", rst.roles.GenericRole("py:obj", nodes.inline))
    settings = frontend.get_default_settings(rst.Parser)
    settings.report_level = settings.halt_level = 5  # Its complaints are found in the tree instead.
    settings.syntax_highlight = "none"
    settings.smart_quotes = True
    for case in cases:
        module = ast.parse("def f():\n" * bool(case["indent"]) + case["comment"])
        [statement] = module.body
        if case["indent"]:
            [statement] = statement.body
        docstring = statement.value.value
        tree = utils.new_document("docstring", settings)
        rst.Parser().parse(inspect.cleandoc(docstring), tree)
        expect(tidy(transcript(tree)), wanted_transcript(case, templates, marks), case)

        # docutils tidies the whitespace in a block, so the exact lines are read from the docstring.
        rest = docstring
        for block, lines in zip(tree.findall(nodes.literal_block), codes(case, templates), strict=True):
            _, indent, rest = re.split(r"(?m)^([ \t]*)\.\. code-block::.*\n\n", rest, maxsplit=1)
            expect(tidied(block.astext().split("\n")), tidied(lines), case)
            expect([line[len(indent) + 4 :] for line in rest.split("\n")[: len(lines)]], lines, case)

        written = hyphens_and_stops(tree)
        SmartQuotes(tree, None).apply()
        expect(hyphens_and_stops(tree), written, case)


def tidied(lines):
    return "\n".join(" ".join(line.split()) for line in lines).strip()


# For these two a compiler finds the comment's end, but the tags are only found by a pattern.


def check_ends(cases, folder, option):
    """Has GCC take the comments out, which should leave just the code between them."""
    source = "".join(case["comment"] + "x\n" for case in cases)
    output = run(folder, "a.c", source, "gcc", "-E", "-P", "-w", option)
    expect(output.split(), ["x"] * len(cases), {"comment": "gcc's output"})


def content(case):
    """Returns what's inside a comment's markers."""
    if one_line := re.fullmatch(r"[ \t]*/\*\* (.*) \*/\n", case["comment"]):
        return one_line[1] + "\n"
    return re.sub(rf"(?m)^{case['indent']}(/\*\*\n| \*/\n|/// ?| \* ?)", "", case["comment"])


def has_unpaired_braces(item):
    """Says whether what JSDoc writes between braces for this item would end them, or never."""
    written = item["name" if item["kind"] == "error" else "type_name"]
    if re.search(r"\\([{}]|\s*$)", written):
        return True
    braces = re.sub("[^{}]", "", written)
    while "{}" in braces:
        braces = braces.replace("{}", "")
    return bool(braces)


def jsdoc(cases, folder):
    templates = {
        "summary": "{prose}",
        "details": "{prose}",
        "type_parameter": "⟦template⟧{name} - {prose}",
        "parameter": "⟦param⟧{{{type_name}}} {name} - {prose}",
        "returns": "⟦returns⟧{{{type_name}}} {prose}",
        "error": "⟦throws⟧{{{name}}} {prose}",
        "deprecation": "⟦deprecated⟧{prose}",
        "symbol": "⟦see⟧{{⟦link⟧{name}}} {prose}",
        "url": "⟦see⟧{{⟦link⟧{url}}} {prose}",
        "example": "⟦example⟧{prose}⟦code⟧{code}",
    }
    marks = {"gap": "", "ul": "{}", "ol": "{}", "item": "{marker}{text}", "code": "{language}{}", "link": "[{label}]({url})"}

    def unescaped(text):
        return re.sub("&(amp;)*", "&", re.sub(r"[\\`]", "", letters(text))).replace("&lt;", "<")

    # With no trigraphs and no joined lines, C ends a block comment just where JavaScript does.
    check_ends(cases, folder, "-fpreprocessed")
    for case in cases:
        expect([item for item in case["items"] if has_unpaired_braces(item)], [], case)
        text = re.sub(r"(?<![^\s{])@(\w*)", r"⟦\1⟧", content(case))
        text = re.sub(r"(?si)⟦example⟧(?:\s*<caption>(.*?)</caption>)?\n?", r"⟦example⟧\1⟦code⟧", text)
        expect(unescaped(text.replace("\n<!-- -->\n", "")), unescaped(wanted_transcript(case, templates, marks)), case)
        fences = re.findall(r"(?ms)^( *)(`{3,})[^`\n]*\n(.*?)^\1\2$", text.partition("⟦example⟧")[0])
        found = [re.sub(f"(?m)^{indent}", "", code) for indent, _, code in fences] + re.findall("⟦code⟧([^⟦]+)", text)
        wanted = [[line.replace("\\", "") for line in lines] for lines in codes(case, templates)]
        expect([code.replace("\\", "").split("\n")[:-1] for code in found], wanted, case)


def doxygen(cases, folder):
    templates = {
        "summary": "⟦@brief⟧{prose}",
        "details": "{prose}",
        "example": "{prose}{block}",
        "type_parameter": "⟦@tparam⟧{name}{prose}",
        "parameter": "⟦@param⟧{name}{prose}",
        "returns": "⟦@return⟧{prose}",
        "error": "⟦@throws⟧{name}{prose}",
        "deprecation": "⟦@deprecated⟧{prose}",
        "symbol": "⟦@see⟧{name}{prose}",
        "url": "⟦@see⟧{url}{prose}",
    }
    marks = {
        "gap": "",
        "ul": "⟦<ul>⟧{}⟦</ul>⟧",
        "ol": "⟦<ol>⟧{}⟦</ol>⟧",
        "item": "⟦<li>⟧{text}⟦</li>⟧",
        "code": "⟦code⟧{}⟦end⟧",
        "link": "⟦a {url}⟧{label}⟦</a>⟧",
    }
    token = (
        r"(?s)@code\n(?P<block>.*?)[@\\]endcode|<pre>(?P<pre>.*?)</pre>"
        r'|<a href="(?P<url>[^"@\\]*)">'
        r"|`(?P<code>[^`@\\]*)`|\\(?P<escaped>[\W_])|[@\\]\w*|</?\w*>?|&\w+;|[`\"]"
    )

    def read(found):
        if found.lastgroup == "block":
            return f"⟦code⟧\n{found['block']}⟦end⟧"
        if found.lastgroup == "pre":  # It can hold commands, but not Markdown.
            return "⟦code⟧" + re.sub(token, read, found["pre"].replace("`", r"\`")) + "⟦end⟧"
        if found.lastgroup == "url":
            return f"⟦a {unescape(found['url'])}⟧"
        if found.lastgroup:
            return found[found.lastgroup]
        return "" if found[0] in ("<tt>", "</tt>", "<br>", "&zwj;") else f"⟦{found[0]}⟧"

    check_ends(cases, folder, "-trigraphs")
    for case in cases:
        # Doxygen looks for no entities in a URL, where an escape would only break the link.
        text = re.sub(r"(?m)^@see http:\S*", lambda url: url[0].replace("&", r"\&"), content(case))
        text = re.sub(token, read, text)
        expect(letters(text), wanted_transcript(case, templates, marks), case)
        expect([code.split("\n")[1:-1] for code in re.findall("⟦code⟧([^⟦]*)", text)], codes(case, templates), case)
        # A blank line would end a tag's text.
        tags = re.sub("⟦code⟧[^⟦]*", "", text).partition("⟦@param⟧")[2]
        expect(tags.count("\n\n", 0, -1), 0, case)
        # Two or three hyphens make a dash, unless a backslash comes first. Code and names aren't prose.
        if not any("--" in item["name"] for item in case["items"] if item["kind"] != "url"):
            skipped = r'(?s)\\---?|\\.|@code\n.*?[@\\]endcode|<pre>.*?</pre>|<tt>.*?</tt>|`[^`]*`|<a href="[^"]*">'
            expect(re.findall("--+", re.sub(skipped, " ", content(case))), [], case)


def is_bad_reference(item):
    return item["kind"] == "url" and (not model.SCHEME.match(item["name"]) or model.SCRIPT.match(item["name"]))


def check_refusal(case):
    [item] = [item for item in case["items"] if item["topic"] == case["refused"]]
    if case["preset"] == "jsdoc" and has_unpaired_braces(item):
        return
    if is_bad_reference(item):
        return
    pattern = REFUSED.get(case["preset"])
    assert pattern and re.search(pattern, item["name"]), f"{case['preset']} refused {item!r}"


def main():
    cases = json.load(sys.stdin.buffer)
    tools = {javadoc: "javac", rustdoc: "rustdoc", csharp: None, sphinx: "docutils", jsdoc: "gcc", doxygen: "gcc"}
    for case in cases:
        if case["refused"]:
            check_refusal(case)
        else:
            expect(list(filter(is_bad_reference, case["items"])), [], case)
    for reader, tool in tools.items():
        if tool and not (shutil.which(tool) or importlib.util.find_spec(tool)):
            print(f"{reader.__name__}: skipped, since {tool} isn't installed")
            continue
        chosen = [case for case in cases if case["preset"] == reader.__name__ and not case["refused"]]
        with tempfile.TemporaryDirectory() as folder:
            reader(chosen, Path(folder))
        print(f"{reader.__name__}: read {len(chosen)} comments")


if __name__ == "__main__":
    main()
