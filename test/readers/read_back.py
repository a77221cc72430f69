"""Reads the comments that real_tools.stet made, using none of the package's code."""
import ast
import importlib.util
import inspect
import json
import re
import shutil
import subprocess
import sys
import tempfile
from html.parser import HTMLParser
from pathlib import Path
from xml.etree import ElementTree

LINE_BREAK = re.compile("\r\n|[\n\r\x85\u2028]")


def run(folder, name, source, *command):
    (folder / name).write_text(source, encoding="utf-8")
    return subprocess.run([*command, name], cwd=folder, stdout=subprocess.PIPE, check=True).stdout.decode()


def expect(found, wanted, case):
    assert found == wanted, f"{found!r} isn't {wanted!r}, in {case!r}"


def spelled(text):
    return text.replace("\0", "U+0000").replace("\u202e", "U+202E")


def code_lines(case):
    return LINE_BREAK.sub("\n", spelled(case["code"])).removesuffix("\n").split("\n") if case["code"] else []


def parameters(case):
    return ["b", "a"] if case["code"] else []


def letters(text):
    return re.sub(r"[\s`]", "", text)


class Page(HTMLParser):
    """Collects what a reader would see: the elements, the prose and the example."""

    def __init__(self, html, code_element="pre"):
        super().__init__()
        self.code_element, self.in_code = code_element, False
        self.elements, self.names, self.prose, self.code = [], [], "", ""
        self.feed(html)
        self.close()

    def handle_starttag(self, tag, attributes):
        self.elements.append(tag)
        self.in_code |= tag == self.code_element
        if tag == "param":
            self.names.append(dict(attributes)["name"])

    def handle_endtag(self, tag):
        self.in_code &= tag != self.code_element

    def handle_data(self, text):
        if self.in_code:
            self.code += text
        else:
            self.prose += text


def expect_tagged_prose(page, case):
    expect(page.names, parameters(case), case)
    expect(letters(page.prose), letters(spelled(case["prose"])) * (1 + len(page.names)), case)


def javadoc(cases, folder):
    source = "class A {\n" + "".join(case["comment"] + "void f(int b, int a) {}\n" for case in cases) + "}"
    pages = run(folder, "A.java", source, "java", Path(__file__).resolve().with_name("Javadoc.java"))
    for case, html in zip(cases, pages.split("\0")[:-1], strict=True):
        page = Page(html)
        expect_tagged_prose(page, case)
        expect(set(page.elements) - {"p", "code", "pre", "param"}, set(), case)
        expect([line.removeprefix(" ") for line in page.code.split("\n")[1:-1]], code_lines(case), case)


def rustdoc(cases, folder):
    source = "".join(f"{case['comment']}pub fn f{n}() {{}}\n" for n, case in enumerate(cases))
    run(folder, "a.rs", source, "rustdoc", "-Dwarnings")
    for n, case in enumerate(cases):
        html = (folder / f"doc/a/fn.f{n}.html").read_text(encoding="utf-8")
        page = Page(html.split('<div class="docblock">')[1].split("</details>")[0])
        prose = spelled(case["prose"])
        wanted = f"{prose} §Arguments b - {prose} a - {prose} §Examples" if case["code"] else prose
        expect(letters(plain_punctuation(page.prose)), letters(wanted), case)
        structure = [tag for tag in page.elements if tag not in ("p", "code", "div")]
        expect(structure, ["h2", "a", "ul", "li", "li", "h2", "a", "pre"] if case["code"] else [], case)
        # rustdoc doesn't take the marker's space off a line that has only whitespace.
        lines = [" " + line if line.isspace() else line for line in code_lines(case)]
        expect(page.code.strip("\n"), "\n".join(lines).strip("\n"), case)


def plain_punctuation(text):
    return text.translate(str.maketrans({"“": '"', "”": '"', "‘": "'", "’": "'", "–": "--", "—": "---", "…": "..."}))


def csharp(cases, _folder):
    for case in cases:
        lines = case["comment"].splitlines()
        expect({line[:3] for line in lines}, {"///"}, case)
        xml = "\n".join(line[4:] for line in lines)
        root = ElementTree.fromstring(f"<doc>{xml}</doc>")
        expect([child.tag for child in root], ["summary"] + ["param", "param", "example"] * bool(case["code"]), case)
        page = Page(xml, code_element="code")
        expect_tagged_prose(page, case)
        expect(page.code.split("\n")[1:-1], code_lines(case), case)


def sphinx(cases, _folder):
    from docutils import frontend, nodes, utils
    from docutils.parsers import rst

    settings = frontend.get_default_settings(rst.Parser)
    settings.report_level = settings.halt_level = 5  # Its complaints are found in the tree instead.
    settings.syntax_highlight = "none"
    for case in cases:
        [statement] = ast.parse(case["comment"]).body
        docstring = statement.value.value
        tree = utils.new_document("docstring", settings)
        rst.Parser().parse(inspect.cleandoc(docstring), tree)

        has_code = bool(case["code"].strip())
        structure = [node.tagname for node in tree.findall(nodes.Element, include_self=False)]
        fields = ["field_list"] + ["field", "field_name", "field_body"] * 2 if case["code"] else []
        # An address in prose becomes a link to itself, and its text stays the same.
        inline = ("paragraph", "literal", "reference")
        expect([tag for tag in structure if tag not in inline], fields + ["literal_block"] * has_code, case)
        prose = spelled(case["prose"])
        wanted = prose + "".join(f"param {name} {prose}" for name in parameters(case)) + spelled(case["code"])
        expect(letters(tree.astext()), letters(wanted), case)
        if has_code:
            code = docstring.partition("\n.. code-block:: text\n\n")[2]
            expect([line[4:] for line in code.split("\n")[:-1]], code_lines(case), case)


# For these two a compiler finds the comment's end, but the tags are only found by a pattern.


def jsdoc(cases, folder):
    source = "console.log([\n" + "".join(case["comment"] + "1,\n" for case in cases) + "].join(''))"
    expect(run(folder, "a.js", source, "node").strip(), "1" * len(cases), "node's output")
    for case in cases:
        tags = re.findall(r"(?<=[\s{])@(?:param \w|\w*)", case["comment"])
        expect(tags, ["@param b", "@param a", "@example"] if case["code"] else [], case)
        code = case["comment"].partition(" * @example\n")[2].split("\n")[:-2]
        expect([line[3:].replace("\\", "") for line in code], [line.replace("\\", "") for line in code_lines(case)], case)


def doxygen(cases, folder):
    source = "".join(case["comment"] + "x\n" for case in cases)
    expect(run(folder, "a.c", source, "gcc", "-E", "-P", "-w", "-trigraphs").split(), ["x"] * len(cases), "gcc's output")
    for case in cases:
        text = re.sub(r"(?m)^(///| \*) ?", "", case["comment"])
        if block := re.search(r"(?s)\n@code\n(.*?)\n?[@\\]endcode", text):
            expect(block[1].split("\n"), code_lines(case), case)
            text = text.replace(block[0], "")
        commands = re.findall(r"[@\\](?:param \w|\w*)", re.sub(r"\\[\W_]", "", text))
        expect(commands, ["@brief"] + [f"@param {name}" for name in parameters(case)], case)


def main():
    cases = json.load(sys.stdin.buffer)
    tools = {javadoc: "javac", rustdoc: "rustdoc", csharp: None, sphinx: "docutils", jsdoc: "node", doxygen: "gcc"}
    for reader, tool in tools.items():
        if tool and not (shutil.which(tool) or importlib.util.find_spec(tool)):
            print(f"{reader.__name__}: skipped, since {tool} isn't installed")
            continue
        chosen = [case for case in cases if case["preset"] == reader.__name__]
        with tempfile.TemporaryDirectory() as folder:
            reader(chosen, Path(folder))
        print(f"{reader.__name__}: read {len(chosen)} comments")


main()
