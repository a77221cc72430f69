"""Says when a preset may refuse to write a comment, and when it has to."""
import re

import model

# A preset may refuse a name or a symbol that has one of these. check_refusal has the other cases.
REFUSED = {"javadoc": r'[<&"@{}]|\*/|\\u', "jsdoc": "}", "rustdoc": "`|]:", "sphinx": r"[`\\]"}


def check_refusal(case):
    [item] = [item for item in case["items"] if item["topic"] == case["refused"]]
    if case["preset"] == "jsdoc" and has_unpaired_braces(item):
        return
    if is_bad_reference(item):
        return
    pattern = REFUSED.get(case["preset"])
    assert pattern and re.search(pattern, item["name"]), f"{case['preset']} refused {item!r}"


def is_bad_reference(item):
    return item["kind"] == "url" and (not model.SCHEME.match(item["name"]) or model.SCRIPT.match(item["name"]))


def has_unpaired_braces(item):
    """Says whether what JSDoc writes between braces for this item would end them, or never."""
    written = item["name" if item["kind"] == "error" else "type_name"]
    if re.search(r"\\([{}]|\s*$)", written):
        return True
    braces = re.sub("[^{}]", "", written)
    while "{}" in braces:
        braces = braces.replace("{}", "")
    return bool(braces)
