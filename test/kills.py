#!/usr/bin/env python3
"""Kills the built program again and again as it solves a lattice of 60,000 equations."""
import filecmp
import os
import random
import re
import signal
import subprocess
import time

PROGRAM = os.environ["PROGRAM"]
LENGTH, WIDTH, HEIGHT = 500, 5, 4


def lattice():
    lines = ["material wood 11500 650", "section light rectangle 120 200", "section heavy round 300"]
    for i in range(LENGTH):
        for j in range(WIDTH):
            for k in range(HEIGHT):
                name = f"{i}.{j}.{k}"
                lines += [f"joint {name} {i} {j / 2} {k / 2}", f"load {name} z -0.1"]
                neighbors = [(i - 1, j, k), (i, j - 1, k), (i, j, k - 1), (i - 1, j, k - 1)]
                for n, (a, b, c) in enumerate(neighbors):
                    if min(a, b, c) >= 0:
                        lines.append(f"beam {name}-{n} {a}.{b}.{c} {name} wood light")
                if k == 0 and (i % 50 == 0 or i == LENGTH - 1):
                    lines.append(f"support {name} x y z")
    return "\n".join(lines) + "\n"


def write_design(text):
    with open("design", "w") as file:
        file.write(text)


def solve(work):
    return subprocess.run([PROGRAM, "design", work], capture_output=True, text=True)


def kept_and_total(message):
    counts = re.match(r"bridge: keeping ([\d,]+) of ([\d,]+) blocks", message)
    return [int(count.replace(",", "")) for count in counts.groups()]


def kill_after(seconds):
    """Returns how many blocks the run kept, and how many there are."""
    command = [PROGRAM, "design", "work"]
    with subprocess.Popen(command, stdout=subprocess.DEVNULL, stderr=subprocess.PIPE, text=True) as run:
        message = run.stderr.readline()
        time.sleep(seconds)
        run.send_signal(random.choice([signal.SIGKILL, signal.SIGTERM]))
    return kept_and_total(message)


def check_against_a_fresh_run():
    """Kills runs on the work file, finishes it, and returns how many blocks each run kept."""
    started = time.monotonic()
    fresh = solve("fresh")
    duration = time.monotonic() - started
    assert fresh.returncode == 0, fresh.stderr

    kept = [kill_after(random.uniform(0, duration / 12))[0] for _ in range(10)]
    resumed = solve("work")
    kept.append(kept_and_total(resumed.stderr)[0])
    assert kept == sorted(kept), f"finished blocks were lost: {kept}"
    assert resumed.returncode == 0 and resumed.stdout == fresh.stdout, resumed.stderr
    assert filecmp.cmp("work", "fresh", shallow=False)
    os.remove("fresh")

    reactions = fresh.stdout.split("Reactions")[1].splitlines()[2:]
    lift = sum(float(line.split()[3]) for line in reactions)
    assert abs(lift - 0.1 * LENGTH * WIDTH * HEIGHT) < 0.001 * len(reactions), lift
    return kept, kept_and_total(fresh.stderr)[1]


random.seed(1)
design = lattice()
write_design(design)
kept, total = check_against_a_fresh_run()
assert kept[0] == 0, kept

# A beam three quarters of the way along changes.
write_design(design.replace("374.2.1 375.2.1 wood light", "374.2.1 375.2.1 wood heavy"))
kept, total = check_against_a_fresh_run()
assert 0.74 * total < kept[0] < 0.76 * total, kept

# With no support along its span, the whole lattice can slide.
write_design(design.replace(" x y z", " y z"))
sliding = solve("work")
assert sliding.returncode == 1 and sliding.stdout == "" and "is unstable" in sliding.stderr
os.remove("work")
