"""Reads C's comments for JSDoc and Doxygen. GCC finds where they end, but only patterns find the tags."""
import re

from checks import expect, run


def check_ends(cases, folder, option):
    """Has GCC take the comments out, which should leave just the code between them."""
    source = "".join(case["comment"] + "x\n" for case in cases)
    output = run(folder, "a.c", source, "gcc", "-E", "-P", "-w", option)
    expect(output.split(), ["x"] * len(cases), {"comment": "gcc's output"})


def content(case):
    """Returns what's inside a comment's markers."""
    if one_line := re.fullmatch(r"[ \t]*/\*\* (.*) \*/\n", case["comment"]):
        return one_line[1] + "\n"
    return re.sub(rf"(?m)^{case['indent']}(/\*\*\n| \*/\n|/// ?| \* ?)", "", case["comment"])
