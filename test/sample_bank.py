#!/usr/bin/env python3
"""Sits the sample bank's quizzes as a student would, from the text of each question alone.

The answers and the mistakes are worked out here, with none of the program's code.
"""
import json
import math
import os
import re
import statistics
import subprocess
from fractions import Fraction
from pathlib import Path

BANK = Path(__file__).resolve().parent.parent / "examples" / "statistics.bank"
NORMAL = statistics.NormalDist()


def rounded(x, places):
    x = Fraction(x)
    units = math.floor(abs(x) * 10**places + Fraction(1, 2))
    return Fraction(units if x >= 0 else -units, 10**places)


def t_quantile(area, degrees):
    """Uses the finite series for whole degrees of freedom (Abramowitz and Stegun 26.7.3-4)."""
    def central(angle):
        term, total = (math.cos(angle) if degrees % 2 else 1), 0
        for power in range(degrees % 2, degrees - 1, 2):
            total += term
            term *= math.cos(angle) ** 2 * (power + 1) / (power + 2)
        total *= math.sin(angle)
        return 2 / math.pi * (angle + total) if degrees % 2 else total

    low, high = 0, math.pi / 2
    for _ in range(60):
        middle = (low + high) / 2
        low, high = (middle, high) if central(middle) < 2 * area - 1 else (low, middle)
    return math.sqrt(degrees) * math.tan(low)


def numbers_in(question):
    text = question["prompt"].split("\nRound your")[0]
    return [Fraction(number) for number in re.findall(r"-?\d+(?:\.\d+)?", text)]


def check_number(question, places, percent, answer, mistakes, long_way=None):
    low, high = Fraction(question["low"]), Fraction(question["high"])
    assert Fraction(question["answer"]) == rounded(answer, places), question
    ways = [answer] if long_way is None else [answer, long_way]
    right = [rounded(way, digits) for way in ways for digits in range(places, places + 6)]
    assert all(low <= typed <= high for typed in right), question

    # The range is the tolerance and the right responses, and no wider than rounding makes it.
    margin, step = abs(answer) * percent / 100, 1.0001 * 10 ** -(places + 2)
    assert 0 <= min(answer - margin, *right) - low + 1e-9 <= step, question
    assert 0 <= high - max(answer + margin, *right) + 1e-9 <= step, question

    for mistake in mistakes:
        for digits in range(places, places + 6):
            assert not low <= rounded(mistake, digits) <= high, question


def right_choice(question):
    texts = [choice["text"] for choice in question["choices"]]
    assert len(set(texts)) == len(texts), question
    [right] = [choice["text"] for choice in question["choices"] if choice["correct"]]
    return right


def sample_sd(question):
    data = numbers_in(question)
    mistakes = [statistics.pstdev(data), statistics.variance(data)]
    check_number(question, 2, 1, statistics.stdev(data), mistakes)


def expected_count(question):
    percent, pupils = numbers_in(question)
    check_number(question, 0, 0.5, percent * pupils / 100, [(100 - percent) * pupils / 100])


def binomial(question):
    p, n, k = numbers_in(question)
    answer = math.comb(int(n), int(k)) * p**k * (1 - p) ** (n - k)
    assert k < n and answer > Fraction("0.05"), question
    assert Fraction(right_choice(question)) == rounded(answer, 3), question
    assert len(question["choices"]) == 4, question


def z_test(first, second, third, z_percent=2):
    claimed, sigma, n = stem = numbers_in(first)
    check_number(first, 2, 1, sigma / math.sqrt(n), [sigma / n, sigma])

    *second_stem, se, mean = numbers_in(second)
    assert second_stem == stem and se == Fraction(first["answer"]), second
    gap = mean - claimed
    long_z = gap / (sigma / math.sqrt(n))
    check_number(second, 2, z_percent, gap / se, [gap / sigma, -gap / se, -long_z], long_z)

    *third_stem, same_mean, z, alpha = numbers_in(third)
    assert third_stem == stem and same_mean == mean and z == Fraction(second["answer"]), third
    for way in z, long_z:
        assert right_choice(third).startswith("Yes" if NORMAL.cdf(way) < alpha else "No"), third


def t_interval(question):
    n, mean, s, level = numbers_in(question)
    area, se = (1 + level / 100) / 2, s / math.sqrt(n)
    mistakes = [NORMAL.inv_cdf(float(area)), t_quantile(level / 100, int(n) - 1)]
    answer = mean + t_quantile(area, int(n) - 1) * se
    check_number(question, 2, 0.2, answer, [mean + critical * se for critical in mistakes])


def pairs_in(question):
    pairs = re.findall(r"\((-?[\d.]+), (-?[\d.]+)\)", question["prompt"])
    return [(Fraction(x), Fraction(y)) for x, y in pairs]


def slope_of(pairs):
    n, (xs, ys) = len(pairs), zip(*pairs)
    products = n * sum(x * y for x, y in pairs) - sum(xs) * sum(ys)
    return products / (n * sum(x * x for x in xs) - sum(xs) ** 2)


def regression(first, second, third):
    pairs = pairs_in(first)
    assert len(pairs) == 6 and pairs_in(second) == pairs_in(third) == pairs, first
    assert all(abs(score - 50 - 3.25 * hours) < 7.1 for hours, score in pairs), first
    xs, ys = zip(*pairs)
    r = statistics.correlation(xs, ys)
    check_number(first, 3, 0, r, [r * r])

    slope = slope_of(pairs)
    check_number(second, 2, 1, slope, [slope_of(list(zip(ys, xs)))])

    shown = numbers_in(third)[-1]
    assert shown == Fraction(second["answer"]), third
    ways = [ys[0] - sum(ys) / 6 - b * (xs[0] - sum(xs) / 6) for b in (shown, slope)]
    check_number(third, 1, 0, ways[0], [-way for way in ways], ways[1])


def chi_square(question):
    seen, shown = zip(*pairs_in(question))
    assert numbers_in(question)[3] == sum(seen), question
    exact = [sum(seen) * share / 6 for share in (3, 2, 1)]
    assert list(shown) == [rounded(count, 1) for count in exact], question

    ways = [list(zip(seen, expected)) for expected in (shown, exact)]
    answers = [sum((o - e) ** 2 / e for o, e in way) for way in ways]
    mistakes = [sum((o - e) ** 2 / o for o, e in way) for way in ways]
    mistakes += [sum((o - e) / e for o, e in way) for way in ways]
    check_number(question, 2, 1, answers[0], mistakes, answers[1])


def sit(bank, seed, versions):
    command = [os.environ["PROGRAM"], bank, "--seed", str(seed)]
    output = subprocess.run(command, check=True, capture_output=True).stdout
    assert subprocess.run(command, check=True, capture_output=True).stdout == output

    checks = [sample_sd, expected_count, binomial, z_test, t_interval, regression, chi_square]
    for pool, check in zip(json.loads(output)["pools"], checks, strict=True):
        assert len(pool["versions"]) == versions
        prompts = [q["prompt"] for version in pool["versions"] for q in version["questions"]]
        assert len(set(prompts)) == len(prompts)
        for version in pool["versions"]:
            check(*version["questions"])


for seed in range(10):
    sit(BANK, seed, 20)

# Forty copies of the bank, as large as a whole course's, and then one copy with large pools.
text = BANK.read_text()
copies = (re.sub(r"(?m)^template: ", f"template: {copy} ", text) for copy in range(40))
Path("course.bank").write_text("".join(copies))
course = subprocess.run([os.environ["PROGRAM"], "course.bank"], check=True, capture_output=True)
assert len(json.loads(course.stdout)["pools"]) == 280

large = text.replace("versions: 20", "versions: 1000").replace("0.80 step 0.05", "0.80")
Path("large.bank").write_text(large.replace("n from 4 to 10", "n from 4 to 20"))
sit("large.bank", 1, 1000)

# With no tolerance for z, only the range's stretch lets in a student who works the long way.
strict = text.replace("tolerance: 2%", "").replace("z-test\nversions: 20", "z-test\nversions: 200")
Path("strict.bank").write_text(strict)
output = subprocess.run([os.environ["PROGRAM"], "strict.bank"], check=True, capture_output=True)
for version in json.loads(output.stdout)["pools"][3]["versions"]:
    z_test(*version["questions"], z_percent=0)

# The largest data sets, worked together, sorted and shown as pairs.
Path("long.bank").write_text("""
template: long
versions: 1
draw: xs 10000 values from 1 to 1000
draw: luck 10000 values from 0.001 to 0.999
let: ys = xs / 3 + 50 * invnorm(luck) to 1 place
ask: {xs, ys}
answer: slope(xs, ys) + at(sort(xs * ys), 7000) to 6 places
""")
output = subprocess.run([os.environ["PROGRAM"], "long.bank"], check=True, capture_output=True)
[question] = json.loads(output.stdout)["pools"][0]["versions"][0]["questions"]
pairs = pairs_in(question)
assert len(pairs) == 10000
check_number(question, 6, 0, slope_of(pairs) + sorted(x * y for x, y in pairs)[6999], [])

# A very long list of mistakes, in pairs that read the same, which fills few choices or many.
slips = "".join(f"mistake: slip {i} = {10 + i // 2}\n" for i in range(10000))
for count in 4, 5001:
    start = f"template: many\nversions: 1\nchoices: {count}\nask: Well?\nanswer: 0 to 0 places\n"
    Path("many.bank").write_text(f"{start}style: choice\n{slips}")
    output = subprocess.run([os.environ["PROGRAM"], "many.bank"], check=True, capture_output=True)
    [question] = json.loads(output.stdout)["pools"][0]["versions"][0]["questions"]
    assert right_choice(question) == "0" and len(question["choices"]) == count
    wrong = {choice["mistake"] for choice in question["choices"] if not choice["correct"]}
    assert wrong == {f"slip {2 * i}" for i in range(count - 1)}
