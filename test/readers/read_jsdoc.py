"""Reads JSDoc's tags and Markdown by patterns."""
import re

from c_comments import check_ends, content
from checks import expect
from model import letters
from refusals import has_unpaired_braces
from transcripts import codes, wanted_transcript


def read(cases, folder):
    templates = {
        "summary": "{prose}",
        "details": "{prose}",
        "type_parameter": "⟦template⟧{name} - {prose}",
        "parameter": "⟦param⟧{{{type_name}}} {name} - {prose}",
        "returns": "⟦returns⟧{{{type_name}}} {prose}",
        "error": "⟦throws⟧{{{name}}} {prose}",
        "deprecation": "⟦deprecated⟧{prose}",
        "symbol": "⟦see⟧{{⟦link⟧{name}}} {prose}",
        "url": "⟦see⟧{{⟦link⟧{url}}} {prose}",
        "example": "⟦example⟧{prose}⟦code⟧{code}",
    }
    marks = {"gap": "", "ul": "{}", "ol": "{}", "item": "{marker}{text}", "code": "{language}{}", "link": "[{label}]({url})"}

    def unescaped(text):
        return re.sub("&(amp;)*", "&", re.sub(r"[\\`]", "", letters(text))).replace("&lt;", "<")

    # With no trigraphs and no joined lines, C ends a block comment just where JavaScript does.
    check_ends(cases, folder, "-fpreprocessed")
    for case in cases:
        expect([item for item in case["items"] if has_unpaired_braces(item)], [], case)
        text = re.sub(r"(?<![^\s{])@(\w*)", r"⟦\1⟧", content(case))
        text = re.sub(r"(?si)⟦example⟧(?:\s*<caption>(.*?)</caption>)?\n?", r"⟦example⟧\1⟦code⟧", text)
        expect(unescaped(text.replace("\n<!-- -->\n", "")), unescaped(wanted_transcript(case, templates, marks)), case)
        fences = re.findall(r"(?ms)^( *)(`{3,})[^`\n]*\n(.*?)^\1\2$", text.partition("⟦example⟧")[0])
        found = [re.sub(f"(?m)^{indent}", "", code) for indent, _, code in fences] + re.findall("⟦code⟧([^⟦]+)", text)
        wanted = [[line.replace("\\", "") for line in lines] for lines in codes(case, templates)]
        expect([code.replace("\\", "").split("\n")[:-1] for code in found], wanted, case)
