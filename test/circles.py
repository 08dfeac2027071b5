#!/usr/bin/env python3
"""Mistypes one line of a project whose narrators put events in order, which makes hundreds of circles."""
import random
import sys

sys.dont_write_bytecode = True
from large import check_named, run_mistyped


def check_slip(event_count, seconds):
    rng = random.Random(1)
    lines = [f"Register: [event {event}] in the 1950s" for event in range(event_count)]
    for narrator in range(event_count):
        told = sorted(rng.sample(range(event_count), 10))
        lines += [f"N{narrator}: [event {later}] after [event {earlier}]" for earlier, later in zip(told, told[1:])]
    slip = len(lines) + 1
    check_named(run_mistyped(lines, slip, f"X: [event {event_count - 3}] before [event 2]", seconds), slip)


def main():
    check_slip(300, 30)


if __name__ == "__main__":
    main()
