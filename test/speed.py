#!/usr/bin/env python3
# Checks that the built program, $PROGRAM, takes little longer on any shape than on a ball with as
# many corners. It compares processor times, so a slow or busy machine doesn't matter.
import math
import os
import subprocess

COUNT = 40_000
RADIUS = 10**12


def seconds(points):
    lines = ["center 0 0 0"]
    lines += ["corner " + " ".join(str(round(RADIUS * c)) for c in point) for point in points]
    before = os.times()
    subprocess.check_output(
        [os.environ["PROGRAM"], "-"], input="\n".join(lines), encoding="utf-8", timeout=60
    )
    after = os.times()
    return after.children_user - before.children_user


def ball():
    golden_angle = math.pi * (3 - math.sqrt(5))
    for i in range(COUNT):
        z = 1 - (2 * i + 1) / COUNT
        ring = math.sqrt(1 - z * z)
        yield ring * math.cos(i * golden_angle), ring * math.sin(i * golden_angle), z


def cone_with_a_ridge():
    count = COUNT // 2
    yield 0, 0, -1
    for i in range(count):
        yield math.cos(math.tau * i / count), math.sin(math.tau * i / count), 1
    for i in range(count):
        along = 2 * i / count - 1
        yield along / 2, 0, 1 + (2 - along * along) / 200


limit = 3 * seconds(ball())


def expect_quick(name, points):
    taken = seconds(points)
    assert taken < limit, f"{name} took {taken:.1f} s, and the limit is {limit:.1f} s"


expect_quick("a cone with a ridge", cone_with_a_ridge())
