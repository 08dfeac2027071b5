#!/usr/bin/env python3
"""Puts dates joined by "or" in drawn files and in a large project, and checks the built program's reports."""
import random
import sys

sys.dont_write_bytecode = True
from audit import check_files
from drawings import draw_unsure
from judge import ALTERNATIVES
from program import run
from projects import check_ranges, headings_in, invent


def unsure_in(*lists):
    return [clue for clues in lists for clue in clues if clue.phrase in ALTERNATIVES]


KINDS = {
    "agreement": lambda file: bool(unsure_in(file.clues)) and not file.conflicts,
    "disputed": lambda file: bool(unsure_in(*file.conflicts)),
    "documented": lambda file: any(clue.is_documented for clue in unsure_in(*file.conflicts)),
}


def check_large(rng, event_count):
    days, lines = invent(rng, event_count)
    offered = [[day.year] + rng.sample(range(day.year - 9, day.year + 10), 2) for day in days]

    def in_any_order():
        return [f"Unsure: [event {event}] in {' or '.join(map(str, rng.sample(years, len(years))))}"
                for event, years in enumerate(offered)]

    report = run(lines + in_any_order(), exit_code=0)
    check_ranges(report, days)
    reordered = run(lines + in_any_order(), exit_code=0)
    assert headings_in(reordered) == headings_in(report), "the order of the dates changed a range"


def check_long_clue():
    odd_years = " or ".join(f"{year:04}" for year in range(9999, 0, -2))
    report = run([f"Ann: [event 0] in {odd_years}", "Bob: [event 0] between 1950 and 1954"], exit_code=0)
    assert headings_in(report) == [("1951-01-01 to 1953-12-31", "0")]


def main(file_count=90, seed=1):
    rng = random.Random(seed)
    check_files([draw_unsure(rng) for _ in range(file_count)], KINDS)
    check_large(rng, 4000)
    check_long_clue()


if __name__ == "__main__":
    main(*map(int, sys.argv[1:]))
