#!/usr/bin/env python3
"""Gives the built program a girder of 120,000 equations, with line loads and 20 combinations."""
import os
import subprocess

PROGRAM = os.environ["PROGRAM"]
SPANS, BEAMS_PER_SPAN, COMBINATIONS = 2100, 10, 20
BEAMS = SPANS * BEAMS_PER_SPAN
OWN_WEIGHT = 5 * 0.2 * 0.6  # kN/m


def girder():
    lines = ["material wood 11500 650", "section girder rectangle 200 600", "joint J0 0 0 0"]
    for n in range(1, BEAMS + 1):
        lines += [f"joint J{n} {n} 0 0", f"beam B{n} J{n - 1} J{n} wood girder"]
    lines += [f"support J{n} x y z rx" for n in range(0, BEAMS + 1, BEAMS_PER_SPAN)]
    return lines


def solve(lines, *options):
    with open("design", "w") as file:
        file.write("\n".join(lines) + "\n")
    run = subprocess.run([PROGRAM, "design", "work", *options], capture_output=True, text=True)
    assert run.returncode == 0, run.stderr
    return run


solve(girder())
loads = ["case own", "weight wood 5", "case crowd"] + [f"line B{n} z -1" for n in range(1, BEAMS + 1)]
loads += [f"combination K{n} 1 own {n / 4} crowd" for n in range(COMBINATIONS)]
run = solve(girder() + loads)
assert "starting at" not in run.stderr, run.stderr
assert run.stdout.count("Loading K") == COMBINATIONS

envelope = [line.split() for line in run.stdout.split("Envelope")[1].splitlines()[2:]]
assert len(envelope) == 6 * BEAMS

# Far from the girder's ends, a span is as good as clamped. This beam is the first meter of one.
heaviest = OWN_WEIGHT + (COMBINATIONS - 1) / 4
row = next(row for row in envelope if row[:2] == [f"B{BEAMS // 2 + 1}", "My"])
assert row[2:] == [
    f"{-heaviest * 100 / 12:.3f}",
    f"K{COMBINATIONS - 1}",
    f"{OWN_WEIGHT * (-100 / 12 + 5 - 0.5):.3f}",
    "K0",
], row

# Under the crowd alone, the support at that span's start takes a whole span's load.
run = solve(girder() + loads, "--case", "crowd")
assert "starting at" not in run.stderr, run.stderr
heading, _, _, reactions = run.stdout.split("\n\n")
assert heading == "Load case crowd"
row = next(row for row in map(str.split, reactions.splitlines()) if row[0] == f"J{BEAMS // 2}")
assert row[3] == f"{BEAMS_PER_SPAN:.3f}", row
os.remove("work")
