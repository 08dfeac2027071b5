#!/usr/bin/env python3
"""Invents a large project whose true dates are known, and checks the built program against them."""
import random
import sys

sys.dont_write_bytecode = True
from program import run
from projects import check_ranges, headings_in, invent, with_register_marked


def main(event_count=1000, mistake_count=10):
    rng = random.Random(1)
    days, lines = invent(rng, event_count)
    without_mistakes = run(lines, exit_code=0)
    check_ranges(without_mistakes, days)

    # No mistake may push a true date out of its range, and each has to be shown.
    mistakes = [f"Forgetful: [event {event}] in {days[event].year + 1}" for event in range(0, 25 * mistake_count, 25)]
    report = run(mistakes + lines, exit_code=1)
    check_ranges(report, days)
    conflicts = report.split("\nCONFLICTS\n")[1]
    for line in range(1, mistake_count + 1):
        assert f"line {line}, Forgetful:" in conflicts

    # Once the register is marked, it rules out each mistake by itself, so they cost the timeline nothing.
    report = run(mistakes + with_register_marked(lines), exit_code=1)
    assert headings_in(report) == headings_in(without_mistakes)
    assert report.count("can't both be true") == report.count("\nConflict ") == mistake_count


if __name__ == "__main__":
    main(*map(int, sys.argv[1:]))
