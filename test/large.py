#!/usr/bin/env python3
# Runs the built program, $PROGRAM, on products with as many points as a 3D scan has.
import math
import os
import subprocess

COUNT = 100_000
RADIUS = 10**12


def run(points, *options):
    """Returns the number of faces in the report, and its last line."""
    lines = ["center 0 0 0"]
    lines += ["corner " + " ".join(str(round(RADIUS * c)) for c in point) for point in points]
    report = subprocess.check_output(
        [os.environ["PROGRAM"], "-", *options], input="\n".join(lines), encoding="utf-8"
    ).splitlines()
    return sum(line[:1] == "F" and line[1].isdigit() for line in report), report[-1]


def ball():
    golden_angle = math.pi * (3 - math.sqrt(5))
    for i in range(COUNT):
        z = 1 - (2 * i + 1) / COUNT
        ring = math.sqrt(1 - z * z)
        yield ring * math.cos(i * golden_angle), ring * math.sin(i * golden_angle), z


def drum():
    sides = COUNT // 2
    for i in range(sides):
        for z in (1, -1):
            yield math.cos(math.tau * i / sides), math.sin(math.tau * i / sides), z


# Every point of the ball is a corner and every face is a triangle. It rolls on any real slope.
result = run(ball(), "--slope", "1")
assert result == (2 * COUNT - 4, "Approved for this conveyor: none"), result

# Each end of the drum is one face, and it stays put only on those.
result = run(drum(), "--slope", "1", "--slope", "44.9")
assert result == (COUNT // 2 + 2, "Approved for this conveyor: F2 F4"), result
