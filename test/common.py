# What the scripts in this folder share. It has no #! line, so it isn't run as a test.
import math
import os
import subprocess

RADIUS = 10**12
GOLDEN_ANGLE = math.pi * (3 - math.sqrt(5))


def product_file(points):
    """Scales the points by RADIUS, around a center that's at the origin."""
    lines = ["center 0 0 0"]
    lines += ["corner " + " ".join(str(round(RADIUS * c)) for c in point) for point in points]
    return "\n".join(lines)


def run(product, *options, timeout=None):
    """Returns the report of the built program, $PROGRAM, and the processor time that it took."""
    before = os.times()
    report = subprocess.check_output(
        [os.environ["PROGRAM"], "-", *options], input=product, encoding="utf-8", timeout=timeout
    )
    return report, os.times().children_user - before.children_user


def ball(count):
    for i in range(count):
        z = 1 - (2 * i + 1) / count
        ring = math.sqrt(1 - z * z)
        yield ring * math.cos(i * GOLDEN_ANGLE), ring * math.sin(i * GOLDEN_ANGLE), z
