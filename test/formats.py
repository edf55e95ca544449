#!/usr/bin/env python3
"""Reads the GIFT as an importer would, and checks that it holds just the JSON's questions.

The proofs say that each question is in the GIFT. They don't say that nothing else is, or which
category a question lands in.
"""
import json
import os
import re
import subprocess
from pathlib import Path

SAMPLE = Path(__file__).resolve().parent.parent / "examples" / "statistics.bank"

AWKWARD = r"""
template: markup in words
versions: 12
draw: w from "a~b", "=1", "#2", "{x}", "::", "\", "\n", "// no", "%50%", "a -> b", "$CATEGORY: x", "μ≤½"
given: {w}
given: {w} \
ask: H0: is it {{{w}}}?
answer: "{w}"
mistake: doubled = "{w}{w}"
mistake: negated = "~{w}\"

template: small 1.5
versions: 30
draw: x from -0.020 to 0.020
part: same
  ask: Round {x}.
  answer: x to 2 places
  tolerance: 150%
part: huge
  ask: Scale {x}.
  answer: x * 10^40 to 0 places
  tolerance: 0.001%
"""

TEXT = r"\[plain\]((?:[^~=#{}:\\\n]|\\[~=#{}:\\n])*)"
NUMBER = r"(-?\d+\.\d+)"


def unescape(text):
    return re.sub(r"\\(.)", lambda match: "\n" if match[1] == "n" else match[1], text)


def read_marking(marking):
    if ends := re.fullmatch(rf"#{NUMBER}\.\.{NUMBER}", marking):
        return ends.groups()
    choices = (re.fullmatch(rf"  ([=~]){TEXT}", line) for line in marking.strip("\n").split("\n"))
    return [(unescape(choice[2]), choice[1] == "=") for choice in choices]


def read_gift(gift):
    category = None
    for paragraph in re.sub(r"(?m)^//.*", "", gift).strip().split("\n\n"):
        if heading := re.fullmatch(r"\$CATEGORY: (.*)", paragraph):
            category = heading[1]
        else:
            question = re.fullmatch(rf"::([^:\n]*)::{TEXT} \{{(.*)\}}", paragraph, re.DOTALL)
            assert question, paragraph
            yield category, question[1], unescape(question[2]), read_marking(question[3])


def read_json(text):
    for pool in json.loads(text)["pools"]:
        for version in pool["versions"]:
            category = version["id"] if len(version["questions"]) > 1 else pool["template"]
            for question in version["questions"]:
                if question["type"] == "number":
                    marking = question["low"], question["high"]
                else:
                    marking = [(each["text"], each["correct"]) for each in question["choices"]]
                yield category, question["id"], question["prompt"], marking


def run(bank, seed, output_format):
    command = [os.environ["PROGRAM"], bank, "--seed", str(seed), "--format", output_format]
    return subprocess.run(command, check=True, capture_output=True).stdout.decode()


Path("awkward.bank").write_text(AWKWARD, encoding="utf-8")
for bank, count in (SAMPLE, 220), ("awkward.bank", 72):
    for seed in range(3):
        questions = list(read_json(run(bank, seed, "json")))
        assert list(read_gift(run(bank, seed, "gift"))) == questions
        assert len(questions) == len({question[1] for question in questions}) == count
