#!/usr/bin/env python3
# Checks that the built program, $PROGRAM, takes little longer on any shape than on a ball with as
# many corners. It compares processor times, so a slow or busy machine doesn't matter.
import math
import random

from common import ball, product_file, run

COUNT = 40_000


def seconds(points):
    return run(product_file(points), timeout=60)[1]


def cone_with_a_ridge():
    count = COUNT // 2
    yield 0, 0, -1
    for i in range(count):
        yield math.cos(math.tau * i / count), math.sin(math.tau * i / count), 1
    for i in range(count):
        along = 2 * i / count - 1
        yield along / 2, 0, 1 + (2 - along * along) / 200


def cone_with_curves(rng):
    """A round lid that carries curves of any width and height, which face much of its rim."""
    curves = rng.randint(1, 3)
    count = COUNT // (curves + 1)
    turns = [math.tau * i / count for i in range(count)]
    points = [(math.cos(turn), math.sin(turn), 1) for turn in turns]
    for _ in range(curves):
        length, width = rng.choice([0.3, 0.6, 1]), rng.choice([0, 0, 0.3, 1])
        height, bulge = 10 ** rng.uniform(-6, 0), rng.choice([0, 0.5, 1])
        for turn in turns:
            x, y = math.cos(turn / 2), math.sin(turn) * width
            points.append((length * x, length * y, 1 + height * (1 - bulge * x * x)))

    points.insert(rng.choice([0, len(points)]), (0, 0, -1))
    rng.choice([list.sort, list.reverse, rng.shuffle, lambda _: None])(points)
    return points


limit = 3 * seconds(ball(COUNT))


def expect_quick(name, points):
    taken = seconds(points)
    assert taken < limit, f"{name} took {taken:.1f} s, and the limit is {limit:.1f} s"


expect_quick("a cone with a ridge", cone_with_a_ridge())
for seed in range(16):
    expect_quick(f"the shape with seed {seed}", cone_with_curves(random.Random(seed)))
