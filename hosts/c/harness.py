"""What the tests share. The built logger's path is in LOGGER."""

import math
import os
import subprocess

import simulated_field as field

LOGGER = os.path.abspath(os.environ["LOGGER"])


def run_on_text(arguments, text, map_path=None, **options):
    """Takes the arguments as words. Any options are those of `subprocess.run`."""
    command = [LOGGER, *([] if map_path is None else ["--map", map_path]), *arguments.split()]
    pipes = dict(stdout=subprocess.PIPE, stderr=subprocess.PIPE)
    return subprocess.run(command, input=text, text=True, **{**pipes, **options})


def run(arguments, events, line_end="\r\n", **options):
    """Takes the events as words too. An underscore in one stands for a space."""
    text = "".join(event.replace("_", " ") + line_end for event in events.split())
    return run_on_text(arguments, text, **options)


def ditch(at, peak):
    """A ditch adds 100, 300, 100 around its peak."""
    return max(0, 300 - 200 * abs(at - peak))


def walk(width, order, ground, creep=0):
    """Reads `ground(at, line)` once a cell, with drift of `creep` from each reading to the next."""
    events = []
    for line in order:
        cells = range(width)[:: -1 if line % 2 else 1]
        readings = [ground(at, line) + creep * step for step, at in enumerate(cells)]
        events += [f"line_{line}", "mark", *map(str, readings), "mark", "end"]
    return " ".join(events)


def ditches(peaks, order, creep=0, width=40):
    return walk(width, order, lambda at, line: ditch(at, peaks[line]), creep)


def field_events(seed):
    """A walk over the simulated field, as `run` takes it."""
    return " ".join(str(event).replace(" ", "_") for event in field.log(seed))


def field_error(rows, delay=0):
    """The root mean square error of the rows' cells, against the field moved `delay` cells outward."""
    squares = [
        (int(cell) - field.anomaly(line, at + 0.5 - delay)) ** 2
        for line, row in enumerate(rows)
        for at, cell in enumerate(row)
        if cell
    ]
    return math.sqrt(sum(squares) / len(squares))
