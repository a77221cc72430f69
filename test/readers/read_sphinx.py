"""Reads docstrings with Python's parser, and then with docutils and its smart punctuation."""
import ast
import inspect
import re

import model
from checks import expect
from transcripts import HTML, codes, normalized, wanted_transcript


def read(cases, _folder):
    from docutils import frontend, nodes, utils
    from docutils.parsers import rst
    from docutils.parsers.rst.directives import admonitions
    from docutils.transforms.universal import SmartQuotes

    templates = {
        "summary": "{prose}",
        "details": "¶{prose}",
        "deprecation": "⟦warning⟧Deprecated: {prose}⟦end⟧",
        "type_parameter": "⟦field_name⟧Type parameter {name}⟦end⟧⟦field_body⟧{prose}⟦end⟧",
        "parameter": "⟦field_name⟧param {name}⟦end⟧⟦field_body⟧{prose}⟦end⟧",
        "returns": "⟦field_name⟧returns⟦end⟧⟦field_body⟧{prose}⟦end⟧",
        "error": "⟦field_name⟧raises {name}⟦end⟧⟦field_body⟧{prose}⟦end⟧",
        "example": "¶{prose}{block}",
        "symbol": "⟦note⟧⟦inline⟧{name}⟦end⟧{prose}⟦end⟧",
        "url": "⟦note⟧⟦a {url}⟧{url}⟦/a⟧{prose}⟦end⟧",
    }
    marks = HTML | {
        "ul": "⟦bullet_list⟧{}⟦end⟧",
        "ol": "⟦enumerated_list⟧{}⟦end⟧",
        "item": "⟦list_item⟧{text}⟦end⟧",
        "code": "⟦pre⟧{}",
    }

    def transcript(node):
        if isinstance(node, nodes.Text):
            return node.astext()
        inside = "".join(transcript(child) for child in node.children)
        if node.tagname == "literal_block":
            return f"⟦pre⟧{inside}"
        if node.tagname == "paragraph":
            return f"¶{inside}"
        if node.tagname == "reference" and "name" in node:
            return marks["link"].format(url=node.get("refuri"), label=inside)
        if node.tagname == "comment" and not inside:
            return "¶"
        # An address becomes a link to itself even with no markup, and its text stays the same.
        is_address = node.tagname == "reference" and node.get("refuri", "").removeprefix("mailto:") == inside
        is_address = is_address and not model.SCRIPT.match(node["refuri"])
        if is_address or node.tagname in ("document", "literal", "field_list", "field"):
            return inside
        return f"⟦{node.tagname}⟧{inside}⟦end⟧"

    def hyphens_and_stops(node):
        """Leaves out the names in fields, and symbols, which Sphinx makes literal. Neither is prose."""
        if isinstance(node, nodes.Text):
            return re.sub("[^-.–—…]", "", node)
        return "" if node.tagname in ("field_name", "inline") else "".join(map(hyphens_and_stops, node.children))

    # Sphinx adds these two to docutils, so two of docutils' own stand in for them.
    rst.directives.register_directive("seealso", admonitions.Note)
    rst.roles.register_local_role("py:obj", rst.roles.GenericRole("py:obj", nodes.inline))
    settings = frontend.get_default_settings(rst.Parser)
    settings.report_level = settings.halt_level = 5  # Its complaints are found in the tree instead.
    settings.syntax_highlight = "none"
    settings.smart_quotes = True
    for case in cases:
        module = ast.parse("def f():\n" * bool(case["indent"]) + case["comment"])
        [statement] = module.body
        if case["indent"]:
            [statement] = statement.body
        docstring = statement.value.value
        tree = utils.new_document("docstring", settings)
        rst.Parser().parse(inspect.cleandoc(docstring), tree)
        expect(normalized(transcript(tree)), wanted_transcript(case, templates, marks), case)

        # docutils tidies the whitespace in a block, so the exact lines are read from the docstring.
        rest = docstring
        for block, lines in zip(tree.findall(nodes.literal_block), codes(case, templates), strict=True):
            _, indent, rest = re.split(r"(?m)^([ \t]*)\.\. code-block::.*\n\n", rest, maxsplit=1)
            expect(collapsed(block.astext().split("\n")), collapsed(lines), case)
            expect([line[len(indent) + 4 :] for line in rest.split("\n")[: len(lines)]], lines, case)

        written = hyphens_and_stops(tree)
        SmartQuotes(tree, None).apply()
        expect(hyphens_and_stops(tree), written, case)


def collapsed(lines):
    """Joins lines of code, with one space for each run of whitespace."""
    return "\n".join(" ".join(line.split()) for line in lines).strip()
