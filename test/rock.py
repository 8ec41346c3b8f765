#!/usr/bin/env python3
# Runs the built program, $PROGRAM, with --rock on products of 100,000 corners. It may take three
# times as long as without. That compares processor times, so a slow or busy machine doesn't matter.
import math
import re

from common import ball, product_file, run

COUNT = 100_000


def approved_sides(points, angle):
    """Checks the time and that each stable pose has one side, and counts the approved sides."""
    product = product_file(points)
    plain, usual = run(product, "--slope", "15")
    report, taken = run(product, "--slope", "15", "--rock", angle)
    assert taken < 3 * usual, f"--rock {angle} took {taken:.1f} s, against {usual:.1f} s"

    tables, sides = report.split("Belt slopes:")[0].split("Sides:\n")
    assert tables == plain.split("Belt slopes:")[0]
    column = sides.index("Faces")
    faces = [face for line in sides.splitlines()[1:] for face in line[column:].split()]
    assert len(faces) == len(set(faces))
    assert set(faces) >= set(re.findall(r"^F\d+", tables.split("Balanced")[0], re.MULTILINE))
    return report.splitlines()[-1].count("S")


def bulging_carton():
    for x, y, z in ball(COUNT):
        size = (x**20 + y**20 + z**20) ** (1 / 20)
        yield x / size, 0.75 * y / size, 0.5 * z / size


def lens():
    yield 0, 0, 0.01
    yield 0, 0, -0.01
    for i in range(COUNT):
        yield math.cos(math.tau * i / COUNT), math.sin(math.tau * i / COUNT), 0


# At this angle, a ball has tens of thousands of small groups.
assert approved_sides(ball(COUNT), "0.5") == 0
assert approved_sides(bulging_carton(), "2") == 6

# Each half is one side, with 100,000 faces and as many edges on its rim.
assert approved_sides(lens(), "10") == 2

# They tip at 88.28° and rock by 1.15°, so 88° leaves them little to spare.
report, _ = run(product_file(lens()), "--slope", "15", "--rock", "10", "--slope", "88")
ending = "\n\nLittle to spare for rocking: S1 S2\n\nApproved for this conveyor: S1 S2\n"
assert report.endswith(ending), report[-200:]
