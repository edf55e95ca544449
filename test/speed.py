#!/usr/bin/env python3
"""Checks that adding up a data set stays quick when its values have unlike denominators."""
import os
import resource
import subprocess
from pathlib import Path

RESID = """template: resid
versions: 20
draw: obs 30 values from 20 to 200
draw: ex 30 values from 20.0 to 200.0
let: r = (obs - ex) / sqrt(ex)
ask: Observed and expected counts are {obs, ex}. What is the SD of the Pearson residuals?
answer: sd(r) to 2 places
tolerance: 2%
mistake: divided by n = popsd(r)
"""


def run(bank, *options):
    """Returns the result and its processor time, which a busy machine hardly changes."""
    Path("bank").write_text(bank)
    before = sum(resource.getrusage(resource.RUSAGE_CHILDREN)[:2])
    command = [os.environ["PROGRAM"], "bank", *options]
    result = subprocess.run(command, capture_output=True, text=True)
    return result, sum(resource.getrusage(resource.RUSAGE_CHILDREN)[:2]) - before


result, seconds = run(RESID, "--format", "gift", "--tries", "20")
assert (result.returncode, result.stdout) == (1, "// Made by quizpool with seed 1.\n"), result
assert "400 rejected at line 7: the mistake 'divided by n' would earn" in result.stderr, result
assert seconds < 8, seconds

# Dividing by the root gives the same report and pools as multiplying by it, in about the same time.
for bank in RESID, RESID.replace("2%", "0.5%"):
    divided, seconds = run(bank, "--tries", "100")
    multiplied, base = run(bank.replace("/ sqrt(ex)", "* sqrt(ex) / ex"), "--tries", "100")
    assert (divided.stdout, divided.stderr) == (multiplied.stdout, multiplied.stderr)
    assert seconds < 3 * base + 0.5, (seconds, base)


def time_of(values, summary):
    bank = f"""template: timed
versions: 1
draw: obs 30 values from 20 to 200
draw: ex 30 values from 20.0 to 200.0
let: r = {values}
let: result = {summary}
require: 1 > 2
ask: Ready?
answer: 0 to 0 places
"""
    result, seconds = run(bank, "--tries", "200")
    assert "200 rejected at line 7" in result.stderr, result
    return seconds


# A median adds nothing up, so it shows what the values themselves cost on this machine. Each limit
# is a multiple of that, and is over three times what's been measured.
BUILT_IN = ["sum(r)", "mean(r)", "variance(r)", "sd(r)", "popsd(r)"]
BUILT_IN += ["corr(ex, r)", "slope(r, ex)", "intercept(r, ex)"]
LIMITS = dict.fromkeys(BUILT_IN, 40) | {"sum((r - mean(r))^2)": 80}
for values in "(obs - ex) / sqrt(ex)", "obs / ln(ex)", "obs * ex^-0.5":
    base = time_of(values, "median(r)")
    for summary, limit in LIMITS.items():
        times = time_of(values, summary) / base
        assert times < limit, f"{summary} of {values} takes {times:.0f} times as long as the median"
