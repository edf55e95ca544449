#!/usr/bin/env python3
"""Checks that adding up a data set stays quick when its values have unlike denominators."""
import os
import resource
import subprocess
from pathlib import Path

RESID = """template: resid
versions: 20
draw: obs 30 values from 20 to 200
draw: ex 30 values from 20.0 to 200.0
let: r = (obs - ex) / sqrt(ex)
ask: Observed and expected counts are {obs, ex}. What is the SD of the Pearson residuals?
answer: sd(r) to 2 places
tolerance: 2%
mistake: divided by n = popsd(r)
"""


def run(bank, *options):
    """Returns the result and its processor time, which a busy machine hardly changes."""
    Path("bank").write_text(bank)
    before = sum(resource.getrusage(resource.RUSAGE_CHILDREN)[:2])
    result = subprocess.run([os.environ["PROGRAM"], "bank", *options], capture_output=True, text=True)
    return result, sum(resource.getrusage(resource.RUSAGE_CHILDREN)[:2]) - before


result, seconds = run(RESID, "--format", "gift", "--tries", "20")
assert (result.returncode, result.stdout) == (1, "// Made by quizpool with seed 1.\n"), result
assert "400 rejected at line 7: the mistake 'divided by n' would earn" in result.stderr, result
assert seconds < 8, seconds
