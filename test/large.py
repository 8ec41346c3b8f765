#!/usr/bin/env python3
# Runs the built program, $PROGRAM, on products with as many points as a 3D scan has.
import math

from common import GOLDEN_ANGLE, RADIUS, ball, product_file, run

COUNT = 100_000


def summary(points, *options):
    """Checks that the report's faces close up, and returns their number and its last line."""
    report = run(product_file(points), *options)[0].splitlines()
    faces = list(outlines(report))
    edges = [edge for face in faces for edge in zip(face, face[1:] + face[:1])]
    assert sorted(edges) == sorted((end, start) for start, end in edges)

    # By Euler's formula, they make one surface, with no holes.
    assert len({start for start, _ in edges}) - len(edges) // 2 + len(faces) == 2
    return len(faces), report[-1]


def outlines(report):
    for line in report:
        if line.startswith("Face "):
            column = line.index("Corners")
        elif line.startswith("F"):
            yield [int(number) for number in line[column:].split()]


def drum():
    sides = COUNT // 2
    for i in range(sides):
        for z in (1, -1):
            yield math.cos(math.tau * i / sides), math.sin(math.tau * i / sides), z


def leaning_cone():
    yield 6, 0, 3
    for i in range(COUNT):
        yield math.cos(math.tau * i / COUNT) - 2, math.sin(math.tau * i / COUNT), -1


def barely_domed_cone():
    count = COUNT // 2
    yield 0, 0, -1
    for i in range(count):
        yield math.cos(math.tau * i / count), math.sin(math.tau * i / count), 1
        ring = 0.9 * math.sqrt((i + 0.5) / count)
        rise = 1000 * (1 - ring * ring) / RADIUS
        yield ring * math.cos(i * GOLDEN_ANGLE), ring * math.sin(i * GOLDEN_ANGLE), 1 + rise


# Every point of the ball is a corner and every face is a triangle. It rolls on any real slope.
result = summary(ball(COUNT), "--slope", "1")
assert result == (2 * COUNT - 4, "Approved for this conveyor: none"), result

# Each end of the drum is one face, and it stays put only on those.
result = summary(drum(), "--slope", "1", "--slope", "44.9")
assert result == (COUNT // 2 + 2, "Approved for this conveyor: F2 F4"), result

# Its ends tip at just under 45°, and 5% is 2.862°.
result = summary(drum(), "--slope", "42.13", "--margin", "5%")
assert result == (COUNT // 2 + 2, "Approved for this conveyor: F2 F4"), result
result = summary(drum(), "--slope", "42.14", "--margin", "5%")
assert result == (COUNT // 2 + 2, "Approved for this conveyor: none"), result

# The center is beyond a third of the base's edges, and the sides near those are unstable too.
result = summary(leaning_cone(), "--slope", "1")
assert result == (COUNT + 1, "Approved for this conveyor: none"), result

# The lid rises by 1,000 units in 10^12, so it has many faces that are very nearly one.
faces, verdict = summary(barely_domed_cone(), "--slope", "89")
assert faces > COUNT and verdict == "Approved for this conveyor: none", (faces, verdict)
