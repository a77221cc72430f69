"""A slow, plain reading of prose, written from README.md's rules and with none of the package's code."""
import re
from itertools import groupby

LINE_BREAK = re.compile("\r\n|[\n\r\x85\u2028]")
INLINE_CODE = re.compile("(?<!`)(`+)(?!`)(.+?)(?<!`)\\1(?!`)")
SCHEME = re.compile("[A-Za-z][A-Za-z0-9+.-]{1,31}:")
SCRIPT = re.compile("(javascript|vbscript|data):", re.IGNORECASE)
ADDRESS = re.compile(r'https?://[^\s`"<>]*')
FENCE = re.compile(r"[ \t]*(`{3,})[ \t]*([A-Za-z0-9+#_.,-]*)[ \t]*")
ITEM = re.compile(r"[ \t]*([-*]|[0-9]+\.) (.*)")


def letters(text):
    return re.sub(r"[\s\u200b]", "", text)


def paragraphs(prose):
    """Reads a caption or a note, as blocks does any other text."""
    groups = groupby(LINE_BREAK.split(prose), lambda line: bool(letters(line)))
    return [["paragraph", " ".join(lines)] for has_text, lines in groups if has_text]


def indent_of(line):
    return len(re.match("[ \t]*", line)[0].replace("\t", "    "))


def dedented(line, indent):
    for _ in range(indent):
        line = re.sub("^\t", "    ", line).removeprefix(" ")
    return line


def fenced(prose):
    """Yields each line with None, or else the opening line of a code block with the block."""
    lines = LINE_BREAK.split(prose)
    while lines:
        line, *lines = lines
        fence = FENCE.fullmatch(line)
        ends = [at for at, each in enumerate(lines) if fence and re.fullmatch(f"[ \t]*{fence[1]}`*[ \t]*", each)]
        if not ends:
            yield line, None
            continue
        *code, closing = lines[: ends[0] + 1]
        lines = lines[ends[0] + 1 :]
        if letters("".join(code)):
            yield line, ["code", fence[2], [dedented(each, indent_of(line)) for each in code]]
        else:
            yield from ((each, None) for each in [line, *code, closing])


def blocks(prose):
    """Returns a tree of ["paragraph", text], ["code", language, lines] and [kind, items, last indent]."""
    top, paragraph = [], None
    for line, code in fenced(prose):
        home = top
        while home and home[-1][0] in ("ul", "ol") and indent_of(line) > home[-1][2]:
            home = home[-1][1][-1]
        last_kind = home[-1][0] if home else None
        item = ITEM.fullmatch(line)
        if code or not letters(line):
            home += [code] * bool(code)
            paragraph = None
        elif item and letters(item[2]) and (item[1] in ("-", "*", "1.") or last_kind == "ol"):
            kind = "ul" if item[1] in "-*" else "ol"
            if kind != last_kind:
                home.append([kind, [], None])
            paragraph = ["paragraph", item[2]]
            home[-1][1].append([paragraph])
            home[-1][2] = indent_of(line)
        elif paragraph:
            paragraph[1] += " " + line
        else:
            home.append(paragraph := ["paragraph", line])
    return top


def unpaired(text):
    """Returns the parentheses that have no partner."""
    left = re.sub("[^()]", "", text)
    while "()" in left:
        left = left.replace("()", "")
    return left


def link_at(text, start):
    """Returns the label, the URL and the end of the link that starts here."""
    if found := ADDRESS.match(text, start):
        address = found[0]
        while address[-1] in ".,;:!?" or (address[-1] == ")" and "(" not in unpaired(address[:-1])):
            address = address[:-1]
        return address.partition("//")[2] and (address, address, start + len(address))
    if text[start] != "[":
        return None
    at = start + 1
    while at < len(text) and text[at] not in "[]":
        at = code.end() if (code := INLINE_CODE.match(text, at)) else at + 1
    if not text.startswith("](", at) or not letters(text[start + 1 : at]):
        return None
    for end in range(at + 3, len(text) + 1):
        if not unpaired(text[at + 1 : end]):
            url = text[at + 2 : end - 1]
            return SCHEME.match(url) and not re.search(r"\s", url) and (text[start + 1 : at], url, end)


def inline(text, write_link=None):
    """Returns a paragraph without the backticks that mark its code. A reader should see any others."""
    shown, at = "", 0
    while at < len(text):
        if code := INLINE_CODE.match(text, at):
            shown, at = shown + (code[2] if letters(code[2]) else code[0]), code.end()
        elif write_link and (link := link_at(text, at)):
            label, url, at = inline(link[0]), link[1], link[2]
            shown += f"[{label}]({url})" if SCRIPT.match(url) else write_link(label, url)
        else:
            shown, at = shown + text[at], at + 1
    return shown


def code_blocks(tree):
    for kind, *rest in tree:
        if kind == "code":
            yield rest[1]
        elif kind != "paragraph":
            for item in rest[0]:
                yield from code_blocks(item)
