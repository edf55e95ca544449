#!/usr/bin/env python3
"""Has a formula compare every two characters that Unicode counts as forms of the same text.

They should read the same unless one is raised or lowered where the other isn't. That's looked up in
Python's own Unicode tables.
"""
import itertools
import json
import os
import subprocess
import sys
import unicodedata
from collections import defaultdict
from pathlib import Path


def heights(text, height="plain"):
    """Returns the height of each of the basic characters that the text is made of."""
    found = []
    for character in unicodedata.normalize("NFD", text):
        tag, *codes = unicodedata.decomposition(character).split() or [None]
        if codes:
            parts = "".join(chr(int(code, 16)) for code in codes)
            found += heights(parts, tag if tag in ("<super>", "<sub>") else height)
        else:
            found.append(height)
    return found


forms = defaultdict(list)
for character in map(chr, range(sys.maxunicode + 1)):
    plain = unicodedata.normalize("NFKC", character)
    if plain != character and plain not in '"{}':  # A bank gives those three its own meaning.
        forms[plain].append(character)

pairs = [pair for plain in forms for pair in itertools.combinations([plain] + forms[plain], 2)]
pairs += [("㎡", "m²"), ("㎨", "m∕s²"), ("™", "ᵀᴹ"), ("x²3", "x2³"), ("x₁₂", "x₁2")]
templates = (
    f'template: {i}\nversions: 1\nask: Same?\nanswer: if("{a}" = "{b}", 1, 0) to 0 places\n'
    for i, (a, b) in enumerate(pairs)
)
Path("bank").write_text("".join(templates), encoding="utf-8")
output = subprocess.run([os.environ["PROGRAM"], "bank"], check=True, capture_output=True).stdout

assert len(pairs) > 10000
for (a, b), pool in zip(pairs, json.loads(output)["pools"], strict=True):
    is_same = pool["versions"][0]["questions"][0]["answer"] == "1"
    assert is_same == (heights(a) == heights(b)), ascii((a, b, is_same))
