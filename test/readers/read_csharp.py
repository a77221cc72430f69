"""Reads C#'s comments with an XML parser."""
from xml.etree import ElementTree

from checks import expect
from transcripts import codes, normalized, wanted_transcript


def read(cases, _folder):
    templates = {
        "summary": "⟦summary⟧{prose}",
        "details": "⟦remarks⟧{prose}",
        "deprecation": "⟦remarks⟧Deprecated: {prose}",
        "type_parameter": "⟦typeparam {name}⟧{prose}",
        "parameter": "⟦param {name}⟧{prose}",
        "returns": "⟦returns⟧{prose}",
        "error": "⟦exception {name}⟧{prose}",
        "example": "⟦example⟧{prose}{block}",
        "symbol": "⟦seealso {name}⟧{prose}",
        "url": "⟦seealso {url}⟧{prose}",
    }
    marks = {
        "gap": "¶",
        "ul": "⟦list bullet⟧{}⟦end⟧",
        "ol": "⟦list number⟧{}⟦end⟧",
        "item": "⟦item⟧⟦description⟧{text}",
        "code": "⟦code⟧{}",
        "link": "⟦see {url}⟧{label}⟦end⟧",
    }

    def transcript(element):
        values = "".join(element.attrib.values())
        is_inline = element.tag in ("doc", "c", "paramref", "typeparamref")
        start = "¶" if element.tag == "para" else values if is_inline else f"⟦{element.tag} {values}⟧"
        inside = (element.text or "") + "".join(transcript(child) + (child.tail or "") for child in element)
        return start + inside + "⟦end⟧" * (element.tag in ("list", "see"))

    for case in cases:
        lines = [line.removeprefix(case["indent"]) for line in case["comment"].splitlines()]
        expect({line[:3] for line in lines}, {"///"}, case)
        root = ElementTree.fromstring("<doc>" + "\n".join(line[4:] for line in lines) + "</doc>")
        expect(normalized(transcript(root)), wanted_transcript(case, templates, marks), case)
        expect([code.text.split("\n")[1:-1] for code in root.iter("code")], codes(case, templates), case)
