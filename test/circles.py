#!/usr/bin/env python3
"""Adds one mistyped line to a project whose narrators put events in order, which makes hundreds of circles."""
import random
import sys
from datetime import date, timedelta

sys.dont_write_bytecode = True
from program import run
from projects import check_named, check_ranges

# Each of these is true of an event that came so many days after another.
PHRASES = {
    "order": lambda days: "after",
    "limit": lambda days: "at most 10 years after",
    "weeks": lambda days: f"{round(days / 7)} weeks after",
    "months": lambda days: f"{round(days / 30.44)} months after",
    "years": lambda days: f"{round(days / 365.25)} years after",
}


def check_slip(event_count, kinds, dating, seed):
    rng, wording = random.Random(seed), random.Random(seed)
    days = sorted(date(1950, 1, 1) + timedelta(n) for n in wording.sample(range(3600), event_count))
    lines = [f"Register: [event {event}] {dating}" for event in range(event_count) if dating]
    for narrator in range(event_count):
        told = sorted(rng.sample(range(event_count), 10))
        for earlier, later in zip(told, told[1:]):
            phrase = PHRASES[wording.choice(kinds)]((days[later] - days[earlier]).days)
            lines.append(f"N{narrator}: [event {later}] {phrase} [event {earlier}]")
    lines.append(f"X: [event {event_count - 3}] before [event 2]")
    try:
        report = run(lines, exit_code=1, seconds=30)
        check_named(report, len(lines))
        check_ranges(report, days)
    except Exception as error:
        error.add_note(f"with {event_count} events, {kinds}, dating {dating!r} and seed {seed}")
        raise


def main(seed=1):
    for kinds in [["order"], ["order", "limit"], ["years"], ["order", "weeks", "months", "years"]]:
        for dating in ["in the 1950s", "after 1949", None]:
            check_slip(100, kinds, dating, seed)
    check_slip(300, ["order"], "in the 1950s", seed)


if __name__ == "__main__":
    main(*map(int, sys.argv[1:]))
