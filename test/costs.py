#!/usr/bin/env python3
"""Measures what long texts cost, with an optimized build of bench/main.stet."""

import os
import re
import subprocess
import sys
from collections import namedtuple

BENCH = "tmp/bench"
KINDS = ["formula", "statement"]
RSS_UNIT = 1 if sys.platform == "darwin" else 1024
PROMISED_MEGABYTES = 500

Run = namedtuple("Run", "answer seconds megabytes")
failures = []


def run(kind, conventions, text):
    """The time is the processor's, which a busy machine changes less than the clock's."""
    with subprocess.Popen([BENCH, kind, conventions, text], stdout=subprocess.PIPE) as child:
        answer = child.stdout.read().decode().strip()
        _, status, usage = os.wait4(child.pid, 0)
    assert status == 0, f"the bench crashed on {text[:40]}"
    return Run(answer, usage.ru_utime + usage.ru_stime, usage.ru_maxrss * RSS_UNIT / 1e6)


def check(holds, report):
    print("ok    " if holds else "FAILED", report, flush=True)
    if not holds:
        failures.append(report)


def same_cost(title, one, other):
    """Checks that both get one answer, which is returned, and that neither takes twice as long."""
    # Noise only adds time, so the best run counts.
    best = [float("inf")] * 2
    for _ in range(6):
        runs = [run(*one), run(*other)]
        best = [min(so_far, latest.seconds) for so_far, latest in zip(best, runs)]
        if max(best) <= 2 * min(best):
            break
    check(
        max(best) <= 2 * min(best) and runs[0].answer == runs[1].answer,
        f"{title}: {runs[0].answer} in {best[0]:.3f} s, and {runs[1].answer} in {best[1]:.3f} s",
    )
    return runs[0].answer


def listed(items):
    return "max(" + ",".join(items) + ")"


def raised_calls(words):
    return "sin(" * 90 + listed(["x" * 15] * words) + ")^2" * 90


def test_either_call_power_costs_the_same():
    for kind in KINDS:
        for words, expected in [(600, "90 warnings"), (6200, "too_ambiguous(30)")]:
            text = raised_calls(words)
            title = f"a {kind} of {len(text)} bytes under each call_power"
            answer = same_cost(title, (kind, "defaults", text), (kind, "of_argument", text))
            check(answer == expected, f"{title}: {answer}")


# Each way in which one part of a text can be inside another.
FORMULA_NESTS = [
    "-(_)", "|(_)|", "(_)+x", "x-(_)", "(_)*x", "x*(_)", "(_)/x", "1/2(_)", "1/(_)x", "(_)x",
    "(_)^2", "(_)2", "x^(_)", "x^2(_)", "2E3(_)", "sin(_)", "sin(_)^2", "sin(x)^(_)", "sin²(_)³",
    "sin^(_)x", "cos^-1(_)²", "sin 2(_)", "sin -(_)/2", "max(_,x)²", "max(x,_)",
]
STATEMENT_NESTS = ["(_) or x=1", "x=1 and (_)", "x=1 or x=2 and (_)"]


def nested(nest, inner):
    before, after = nest.split("_")
    return before * 40 + inner + after * 40


def test_a_part_costs_the_same_at_any_depth():
    """The two texts have the same nest and the same long part, which is inside it or beside it."""
    part = listed(["x" * 15] * 300 + ["1/2x"] * 10)
    cases = [
        ("formula", nest, listed([nested(nest, part), "x"]), listed([nested(nest, "x"), part]))
        for nest in FORMULA_NESTS
    ] + [
        ("statement", nest, nested(nest, f"y={part}"), f"({nested(nest, 'y=x')}) or y={part}")
        for nest in STATEMENT_NESTS
    ]
    for kind, nest, inside, beside in cases:
        for conventions in ["defaults", "opposite"]:
            title = f"inside and beside {nest}, {conventions}"
            answer = same_cost(title, (kind, conventions, inside), (kind, conventions, beside))
            check(answer.endswith(" warnings"), f"{title}: {answer}")


def within_promise(title, kind, conventions, text):
    """Checks the memory that README.md promises, and returns the answer."""
    answer, seconds, megabytes = run(kind, conventions, text)
    check(
        megabytes <= PROMISED_MEGABYTES,
        f"a {kind} of {len(text.encode())} bytes, {title}: "
        f"{answer} in {seconds:.1f} s and {megabytes:.0f} MB",
    )
    return answer


def test_long_texts_with_many_ambiguities_fit():
    for title, conventions, text in [
        ("long products", "defaults", listed(["x" * 99] * 990 + ["1/2x"] * 100)),
        ("short sums", "defaults", listed(["2xy+3x-y"] * 11000 + ["1/2x"] * 100)),
        ("raised calls", "defaults", raised_calls(6200)),
        ("raised arguments", "of_argument", raised_calls(6200)),
    ]:
        for kind in KINDS:
            answer = within_promise(title, kind, conventions, text)
            check(answer == "too_ambiguous(30)", f"{title}: {answer}")


# For each kind of node, the text that makes the most of them from the fewest bytes.
DENSE_PARTS = [
    ("formula", "x" * 190),
    ("formula", "2E3x " * 40),
    ("formula", "½+" * 90 + "x"),
    ("formula", "f" * 190 + "x"),
    ("statement", "x" * 190),
    ("statement", "x"),
]


def filled(kind, part, size, ambiguities):
    """A call or a chain of up to `size` bytes, which is mostly copies of the part."""
    join = listed if kind == "formula" else "=".join
    doubts = ["1/2x"] * ambiguities
    copies = (size - len(join(doubts))) // (len(part.encode()) + 1)
    return join([part] * copies + doubts)


def test_any_text_fits_with_as_many_ambiguities_as_it_may_have():
    for kind, part in DENSE_PARTS:
        for size in [20 * 1024, 40 * 1024, 100 * 1024]:
            title = f"copies of {part[:5]}"
            allowed = 100
            answer = within_promise(title, kind, "defaults", filled(kind, part, size, allowed))
            refusal = re.fullmatch(r"too_ambiguous\((\d+)\)", answer)
            if refusal and size > 20 * 1024:
                allowed = int(refusal[1])
                answer = within_promise(title, kind, "defaults", filled(kind, part, size, allowed))
            check(answer == f"{allowed} warnings", f"{title}: {answer}")


def test_the_slowest_known_text():
    """This has as many ambiguities as it may, and its last words use up the further parses."""
    for kind in KINDS:
        text = listed(["x" * 190] * 535 + ["1/2x"] * 13 + ["acosh^" * 14 + "acosh(x)"])
        answer = within_promise("a long search", kind, "defaults", text)
        check(answer == "too_ambiguous(100)", f"a long search: {answer}")


subprocess.run(["stet", "build", "bench/main.stet", "-o", BENCH], check=True)
test_either_call_power_costs_the_same()
test_a_part_costs_the_same_at_any_depth()
test_long_texts_with_many_ambiguities_fit()
test_any_text_fits_with_as_many_ambiguities_as_it_may_have()
test_the_slowest_known_text()
sys.exit(1 if failures else 0)
