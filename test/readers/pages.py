"""Reads the HTML that Javadoc and rustdoc make."""
from html.parser import HTMLParser


class Page(HTMLParser):
    """Makes the transcript of some HTML, and keeps the code apart."""

    def __init__(self, html, unmarked):
        super().__init__()
        self.unmarked, self.in_code = unmarked, False
        self.transcript, self.codes = "", []
        self.feed(html)
        self.close()

    def handle_starttag(self, tag, attributes):
        if tag in ("p", "br"):
            self.transcript += "¶"
        elif tag == "a":
            self.transcript += f"⟦a {dict(attributes)['href']}⟧"
        elif tag not in self.unmarked:
            self.transcript += f"⟦{tag}⟧"
        if tag == "pre":
            self.in_code = True
            self.codes.append("")

    def handle_endtag(self, tag):
        self.in_code &= tag != "pre"
        self.transcript += {"ul": "⟦/list⟧", "ol": "⟦/list⟧", "a": "⟦/a⟧"}.get(tag, "")

    def handle_data(self, text):
        if self.in_code:
            self.codes[-1] += text
        else:
            self.transcript += text
