"""Prints the log of a simulated walk, for a logger whose marks are at 0, 40, 80 and 120 cells.

The field has a ring ditch, a slanting boundary ditch, a horseshoe and a pond. The walker's pace
varies, the sensor is noisy, drifts and answers late, and a mark is missed on line 11.
"""

import math
import random

MARKS = [0, 40, 80, 120]
LINES = 30
CELLS_PER_METER = 4  # The lines are a meter apart.
SENSOR_DELAY = 1.5  # In cells.


def bump(distance, width):
    return math.exp(-((distance / width) ** 2))


def anomaly(line, position):
    """The true signal, in hundredths of a nanotesla. `position` is in cells."""
    x, y = position / CELLS_PER_METER, line
    ring = 600 * bump(math.hypot(x - 9, y - 12) - 6, 0.7)
    boundary = 500 * bump(x - (27 - 0.4 * y), 0.7)
    horseshoe = 4000 * bump(math.hypot(x - 4, y - 25), 0.4)
    return ring + boundary + horseshoe


def is_pond(line, position):
    return 22 <= line <= 25 and 80 <= position < 120


def walk(line, rng, missed_mark=None):
    way = 1 if line % 2 == 0 else -1
    marks = MARKS[::way]
    level = 3000 + 150 * line + rng.uniform(-200, 200)
    for index, (start, end) in enumerate(zip(marks, marks[1:])):
        if index != missed_mark:
            yield "mark"
        is_detour = is_pond(line, (start + end) / 2)
        if is_detour:
            yield "leave"
        count = rng.randint(50, 130)
        for step in range(count):
            position = start + (end - start) * (step + 0.5) / count - way * SENSOR_DELAY
            yield 90000 if is_detour else round(level + anomaly(line, position) + rng.gauss(0, 40))
        if is_detour:
            yield "rejoin"
    yield from ["mark", "end"]


def log(seed=1):
    rng = random.Random(seed)
    for line in range(LINES):
        if line == 11:
            yield from walk(line, rng, missed_mark=1)
            yield f"line {line}"
        yield from walk(line, rng)


if __name__ == "__main__":
    print(*log(), sep="\n")
