#!/usr/bin/env python3
"""Gives the built program a truss of 500 m with a finely divided wall, turned and on a slope."""
import math
import os
import re
import subprocess

PROGRAM = os.environ["PROGRAM"]
MOST_SECONDS, MOST_BYTES = 6, 300e6


def walled_truss(heading, slope, wall_station):
    east, north = math.cos(math.radians(heading)), math.sin(math.radians(heading))
    lines = ["material m 11500 650", "section s rectangle 120 120"]

    def joint(name, x, y, z):
        position = (x * east - y * north, x * north + y * east, z + slope * x)
        lines.append(f"joint {name} " + " ".join(f"{it:.3f}" for it in position))

    def beam(start, end):
        lines.append(f"beam {start}-{end} {start} {end} m s")

    for i in range(1001):
        for k, (y, z) in enumerate([(0, 0), (4, 0), (4, 3), (0, 3)]):
            joint(f"T{i}.{k}", i / 2, y, z)
        for k in range(4):
            beam(f"T{i}.{k}", f"T{i}.{(k + 1) % 4}")
            if i:
                beam(f"T{i - 1}.{k}", f"T{i}.{k}")
                beam(f"T{i - 1}.{k}", f"T{i}.{(k + 1) % 4}")
        if i % 40 == 0 and i != wall_station:
            lines += [f"support T{i}.0 y z", f"support T{i}.1 z"]
    for i in range(1, 33):
        for j in range(33):
            joint(f"W{i}.{j}", wall_station / 2, j / 8, -i / 8)
            if j:
                beam(f"W{i}.{j - 1}", f"W{i}.{j}")
            if i > 1:
                beam(f"W{i - 1}.{j}", f"W{i}.{j}")
            if i == 32:
                lines.append(f"support W{i}.{j} x y z rx ry rz")
    beam(f"T{wall_station}.0", "W1.0")
    beam(f"T{wall_station}.1", "W1.32")
    return "\n".join(lines) + "\nload T20.0 z -10\n"


def solve(design):
    with open("design", "w") as file:
        file.write(design)
    command = [PROGRAM, "design", "work"]
    run = subprocess.run(command, capture_output=True, text=True, timeout=MOST_SECONDS)
    assert run.returncode == 0, run.stderr
    assert os.path.getsize("work") <= MOST_BYTES
    return run


for heading, slope, wall_station in [(2, 0, 0), (0, 0.02, 0), (91, 0.06, 1000), (179, -0.03, 500)]:
    design = walled_truss(heading, slope, wall_station)
    report = solve(design).stdout
    lifts = [line.split()[3] for line in report.split("Reactions")[1].splitlines()[2:]]
    assert abs(sum(map(float, lifts)) - 10) < 0.001 * len(lifts), lifts

    # Whichever end the numbering starts from, a stay at midspan leaves over a third of the blocks.
    message = solve(design + "beam stay T490.0 T510.2 m s pinned\n").stderr
    kept, total = map(int, re.match(r"bridge: keeping (\d+) of (\d+) blocks", message).groups())
    assert total / 3 < kept < total, message
    os.remove("work")
