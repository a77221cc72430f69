"""Reads Doxygen's commands and markup by patterns."""
import re
from html import unescape

from c_comments import check_ends, content
from checks import expect
from model import letters
from transcripts import codes, wanted_transcript


def read(cases, folder):
    templates = {
        "summary": "⟦@brief⟧{prose}",
        "details": "{prose}",
        "example": "{prose}{block}",
        "type_parameter": "⟦@tparam⟧{name}{prose}",
        "parameter": "⟦@param⟧{name}{prose}",
        "returns": "⟦@return⟧{prose}",
        "error": "⟦@throws⟧{name}{prose}",
        "deprecation": "⟦@deprecated⟧{prose}",
        "symbol": "⟦@see⟧{name}{prose}",
        "url": "⟦@see⟧{url}{prose}",
    }
    marks = {
        "gap": "",
        "ul": "⟦<ul>⟧{}⟦</ul>⟧",
        "ol": "⟦<ol>⟧{}⟦</ol>⟧",
        "item": "⟦<li>⟧{text}⟦</li>⟧",
        "code": "⟦code⟧{}⟦end⟧",
        "link": "⟦a {url}⟧{label}⟦</a>⟧",
    }
    token = (
        r"(?s)@code\n(?P<block>.*?)[@\\]endcode|<pre>(?P<pre>.*?)</pre>"
        r'|<a href="(?P<url>[^"@\\]*)">'
        r"|`(?P<code>[^`@\\]*)`|\\(?P<escaped>[\W_])|[@\\]\w*|</?\w*>?|&\w+;|[`\"]"
    )

    def read_token(found):
        if found.lastgroup == "block":
            return f"⟦code⟧\n{found['block']}⟦end⟧"
        if found.lastgroup == "pre":  # It can hold commands, but not Markdown.
            return "⟦code⟧" + re.sub(token, read_token, found["pre"].replace("`", r"\`")) + "⟦end⟧"
        if found.lastgroup == "url":
            return f"⟦a {unescape(found['url'])}⟧"
        if found.lastgroup:
            return found[found.lastgroup]
        return "" if found[0] in ("<tt>", "</tt>", "<br>", "&zwj;") else f"⟦{found[0]}⟧"

    check_ends(cases, folder, "-trigraphs")
    for case in cases:
        # Doxygen looks for no entities in a URL, where an escape would only break the link.
        text = re.sub(r"(?m)^@see http:\S*", lambda url: url[0].replace("&", r"\&"), content(case))
        text = re.sub(token, read_token, text)
        expect(letters(text), wanted_transcript(case, templates, marks), case)
        expect([code.split("\n")[1:-1] for code in re.findall("⟦code⟧([^⟦]*)", text)], codes(case, templates), case)
        # A blank line would end a tag's text.
        tags = re.sub("⟦code⟧[^⟦]*", "", text).partition("⟦@param⟧")[2]
        expect(tags.count("\n\n", 0, -1), 0, case)
        # Two or three hyphens make a dash, unless a backslash comes first. Code and names aren't prose.
        if not any("--" in item["name"] for item in case["items"] if item["kind"] != "url"):
            skipped = r'(?s)\\---?|\\.|@code\n.*?[@\\]endcode|<pre>.*?</pre>|<tt>.*?</tt>|`[^`]*`|<a href="[^"]*">'
            expect(re.findall("--+", re.sub(skipped, " ", content(case))), [], case)
