#!/usr/bin/env python3
"""Measures what long texts cost, with an optimized build of bench/main.stet."""

import os
import subprocess
import sys
from collections import namedtuple

BENCH = "tmp/bench"
KINDS = ["formula", "statement"]

Run = namedtuple("Run", "answer seconds")
failures = []


def run(kind, conventions, text):
    """The time is the processor's, which a busy machine changes less than the clock's."""
    with subprocess.Popen([BENCH, kind, conventions, text], stdout=subprocess.PIPE) as child:
        answer = child.stdout.read().decode().strip()
        _, status, usage = os.wait4(child.pid, 0)
    assert status == 0, f"the bench crashed on {text[:40]}"
    return Run(answer, usage.ru_utime + usage.ru_stime)


def check(holds, report):
    print("ok    " if holds else "FAILED", report, flush=True)
    if not holds:
        failures.append(report)


def check_same_cost(title, one, other):
    """Neither may take twice as long as the other. Noise only adds time, so the best run counts."""
    best = [float("inf")] * 2
    for _ in range(3):
        best = [min(so_far, run(*case).seconds) for so_far, case in zip(best, [one, other])]
        if max(best) <= 2 * min(best):
            break
    check(max(best) <= 2 * min(best), f"{title}: {best[0]:.3f} s and {best[1]:.3f} s")


def listed(items):
    return "max(" + ",".join(items) + ")"


def raised_calls(words):
    return "sin(" * 90 + listed(["x" * 15] * words) + ")^2" * 90


def test_either_call_power_costs_the_same():
    for kind in KINDS:
        text = raised_calls(600)
        for conventions in ["defaults", "of_argument"]:
            answer = run(kind, conventions, text).answer
            check(answer == "90 warnings", f"a {kind} of raised calls, {conventions}: {answer}")
        check_same_cost(
            f"a {kind} of {len(text)} bytes under each call_power",
            (kind, "defaults", text),
            (kind, "of_argument", text),
        )


subprocess.run(["stet", "build", "bench/main.stet", "-o", BENCH], check=True)
test_either_call_power_costs_the_same()
sys.exit(1 if failures else 0)
