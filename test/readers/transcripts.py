"""Says what a reader should find in a comment, from the items that it was made from.

A transcript is the text without its whitespace, with a ⟦mark⟧ for each tag or element.
"""
import re
from urllib.parse import quote

import model
from model import LINE_BREAK, letters

# The marks for each part of prose, as pages.Page makes them. Other readers have their own.
HTML = {
    "gap": "¶",
    "ul": "⟦ul⟧{}⟦/list⟧",
    "ol": "⟦ol⟧{}⟦/list⟧",
    "item": "⟦li⟧{text}",
    "code": "⟦pre⟧",
    "link": "⟦a {url}⟧{label}⟦/a⟧",
}


def wanted_transcript(case, templates, marks=HTML, headings={}):
    """Fills in a template for each item. They're in the tool's order, and a heading comes once."""
    transcript, last_heading = "", ""
    for item in in_order(case, templates):
        if item["kind"] == "example" and not letters(item["prose"] + item["code"]):
            continue
        heading = headings.get(item["kind"], "")
        if heading != last_heading:
            transcript += "⟦/list⟧" * last_heading.endswith("⟦ul⟧") + heading
        prose = shown(tree_of(item), marks, not is_simple(item))
        transcript += templates[item["kind"]].format(
            **{key: controls_as_numbers(text) for key, text in (item | {"prose": prose}).items()},
            url=encoded(item["name"].strip(" \t\r\n")),
            block=marks["code"].format(controls_as_numbers(item["code"]), language="") if letters(item["code"]) else "",
        )
        last_heading = heading
    return normalized(transcript + "⟦/list⟧" * last_heading.endswith("⟦ul⟧"))


def codes(case, templates):
    """Returns the lines of each code block, and of each example that has code, in the tool's order."""
    found = []
    for item in in_order(case, templates):
        found += [[controls_as_numbers(line) for line in lines] for lines in model.code_blocks(tree_of(item))]
        if letters(item["code"]):
            found.append(LINE_BREAK.sub("\n", controls_as_numbers(item["code"])).removesuffix("\n").split("\n"))
    return found


def normalized(transcript):
    """Keeps one ¶ between two paragraphs, and none where a mark or an end already parts them."""
    return re.sub("(^|(?<=⟧))¶+|¶+(?=[⟦¶]|$)", "", letters(transcript))


def in_order(case, templates):
    return [item for kind in templates for item in case["items"] if item["kind"] == kind]


def shown(tree, marks, has_links):
    """Returns the transcript of some prose."""

    def link(label, url):
        return marks["link"].format(label=label, url=encoded(url))

    def block(kind, first, second=None):
        if kind == "paragraph":
            return model.inline(first, has_links and link)
        if kind == "code":
            return marks["code"].format("\n".join(second), language=first)
        items = [
            marks["item"].format(text=shown(item, marks, has_links), marker="-" if kind == "ul" else f"{number}.")
            for number, item in enumerate(first, 1)
        ]
        return marks[kind].format("".join(items))

    return marks["gap"].join(block(*each) for each in tree)


def tree_of(item):
    return model.paragraphs(item["prose"]) if is_simple(item) else model.blocks(item["prose"])


def is_simple(item):
    return item["kind"] in ("example", "symbol", "url")


def encoded(url):
    return quote(url, safe="!#$%&'()+,/:;=?@[]")


def controls_as_numbers(text):
    return text.replace("\0", "U+0000").replace("\u202e", "U+202E")
