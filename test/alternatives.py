#!/usr/bin/env python3
"""Puts dates joined by "or" in drawn.py's files and in large.py's project, and checks the reports in the same ways."""
import random
import sys
from collections import Counter

sys.dont_write_bytecode = True
from drawn import check, draw, draw_retold
from judge import ALTERNATIVES
from marked import draw_marked
from program import run
from projects import check_ranges, headings_in, invent


def draw_unsure(rng):
    clues = rng.choice([draw, draw_retold, draw_marked])(rng)
    return [clue if clue.other or rng.random() < 0.4 else clue._replace(phrase=rng.choice(list(ALTERNATIVES)))
            for clue in clues]


def check_drawn(rng, file_count):
    seen = Counter()
    for _ in range(file_count):
        clues = draw_unsure(rng)
        disputed = {clue for conflict in check(clues, Counter()) for clue in conflict}
        unsure = {clue for clue in clues if clue.phrase in ALTERNATIVES}
        seen["agreement"] += bool(unsure) and not disputed
        seen["disputed"] += bool(unsure & disputed)
        seen["documented"] += any(clue.is_documented for clue in unsure & disputed)
    assert min(seen.values()) >= 5, f"too few of the files were of some kind: {seen}"


def check_large(rng, event_count):
    days, lines = invent(rng, event_count)
    offered = [[day.year] + rng.sample(range(day.year - 9, day.year + 10), 2) for day in days]

    def in_any_order():
        return [f"Unsure: [event {event}] in {' or '.join(map(str, rng.sample(years, len(years))))}"
                for event, years in enumerate(offered)]

    report = run(lines + in_any_order(), exit_code=0)
    check_ranges(report, days)
    reordered = run(lines + in_any_order(), exit_code=0)
    assert headings_in(reordered) == headings_in(report), "the order of the dates changed a range"


def check_long_clue():
    odd_years = " or ".join(f"{year:04}" for year in range(9999, 0, -2))
    report = run([f"Ann: [event 0] in {odd_years}", "Bob: [event 0] between 1950 and 1954"], exit_code=0)
    assert headings_in(report) == [("1951-01-01 to 1953-12-31", "0")]


def main(file_count=90, seed=1):
    rng = random.Random(seed)
    check_drawn(rng, file_count)
    check_large(rng, 4000)
    check_long_clue()


if __name__ == "__main__":
    main(*map(int, sys.argv[1:]))
