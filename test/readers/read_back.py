"""Reads the comments that real_tools.stet made, using none of the package's code.

Each preset has a reader, in read_PRESET.py, which makes a transcript of what its tool found. That
has to match the one that transcripts.py makes of the comment's items, with model.py to read prose.
"""
import importlib.util
import json
import shutil
import sys
import tempfile
from concurrent.futures import ProcessPoolExecutor
from pathlib import Path

import read_csharp
import read_doxygen
import read_javadoc
import read_jsdoc
import read_rustdoc
import read_sphinx
from checks import expect
from refusals import check_refusal, is_bad_reference

# Each preset's reader, and the program or the Python package that it needs.
READERS = {
    "javadoc": (read_javadoc.read, "javac"),
    "rustdoc": (read_rustdoc.read, "rustdoc"),
    "csharp": (read_csharp.read, None),
    "sphinx": (read_sphinx.read, "docutils"),
    "jsdoc": (read_jsdoc.read, "gcc"),
    "doxygen": (read_doxygen.read, "gcc"),
}


def read_preset(preset, cases):
    """Returns a line that says what was read, unless a comment was wrong."""
    read, tool = READERS[preset]
    if tool and not (shutil.which(tool) or importlib.util.find_spec(tool)):
        return f"{preset}: skipped, since {tool} isn't installed"
    with tempfile.TemporaryDirectory() as folder:
        read(cases, Path(folder))
    return f"{preset}: read {len(cases)} comments"


def main():
    written = {preset: [] for preset in READERS}
    for case in json.load(sys.stdin.buffer):
        if case["refused"]:
            check_refusal(case)
        else:
            expect(list(filter(is_bad_reference, case["items"])), [], case)
            written[case["preset"]].append(case)
    # One after another, they take most of the minute that a script in the gate may have.
    with ProcessPoolExecutor() as pool:
        for report in pool.map(read_preset, written.keys(), written.values()):
            print(report)


if __name__ == "__main__":
    main()
