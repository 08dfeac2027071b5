#!/usr/bin/env python3
"""Invents a large project whose true dates are known, and checks the built program against them."""
import calendar
import os
import random
import re
import subprocess
import sys
from datetime import date, timedelta

SEASONS = ["winter", "spring", "summer", "fall"]


def true_dating(rng, day):
    return rng.choice([
        f"in {day.year}",
        f"in {SEASONS[day.month % 12 // 3]}",
        f"on a {calendar.day_name[day.weekday()]}",
        f"in the {day.year // 10}0s" if day.year % 100 >= 10 else f"on {day}",
    ])


def true_relation(rng, day, earlier):
    days = (day - earlier).days
    age = day.year - earlier.year - ((day.month, day.day) < (earlier.month, earlier.day))
    choices = ["after", f"{round(days / 365.25)} years after", f"at age {age} from"]
    if days < 700:
        choices += [f"{round(days / 7)} weeks after", f"{round(days / 30.44)} months after"]
    if 3 <= day.month <= 5 and date(day.year - 1, 3, 1) <= earlier < date(day.year, 3, 1):
        choices = ["the spring after"]
    return rng.choice(choices)


def invent(rng, event_count):
    days = sorted(date(1890, 1, 1) + timedelta(n) for n in rng.sample(range(40_000), event_count))
    lines = []
    for event, day in enumerate(days):
        narrator = f"Narrator {rng.randrange(event_count // 10)}"
        lines.append(f"{narrator}: [event {event}] {true_dating(rng, day)}")
        if event % 25 == 0:
            lines.append(f"Register: [event {event}] on {day}")
        for other in rng.sample(range(event), min(event, 1 + event % 2)):
            lines.append(f"{narrator}: [event {event}] {true_relation(rng, day, days[other])} [event {other}]")
    rng.shuffle(lines)
    return days, lines


def run(lines, expected_code):
    done = subprocess.run([os.environ["PROGRAM"]], input="\n".join(lines), capture_output=True, text=True)
    assert done.returncode == expected_code, (done.returncode, done.stderr)
    return done.stdout


def run_mistyped(lines, line, mistyped, seconds):
    """The limit is on processor time, so that it doesn't matter what else the machine is doing."""
    text = "\n".join(lines[:line - 1] + [mistyped] + lines[line:])
    done = subprocess.run(f'ulimit -t {seconds}; exec "$PROGRAM"', shell=True, input=text, capture_output=True, text=True)
    assert done.returncode >= 0, f"killed, with a limit of {seconds} s, for line {line}, {mistyped}"
    expected_code = 0 if done.stdout.endswith("\nNo conflicts.\n") else 1
    assert (done.returncode, done.stderr) == (expected_code, ""), (mistyped, done.returncode, done.stderr)
    return done.stdout


def check_named(report, line):
    """Returns the rest of the report."""
    hint = re.search(r"(?<=\nConflict 1\n)    Without (.*), the other clues .*\n.*\n\n", report)
    assert hint and str(line) in re.findall(r"\d+", hint[1]), f"line {line} isn't named"
    return report.replace(hint[0], "", 1)


def headings_in(report):
    return re.findall(r"^(\S.*): event (\d+)$", report, re.MULTILINE)


def with_register_marked(lines):
    return [f"{line} (documented)" if line.startswith("Register:") else line for line in lines]


def check_ranges(report, days):
    headings = headings_in(report)
    assert len(headings) == len(days)
    for heading, event in headings:
        ends = re.findall(r"\d{4}-\d\d-\d\d", heading)
        true_day = str(days[int(event)])
        if ends and not heading.endswith("earlier"):
            assert ends[0] <= true_day, (heading, event, true_day)
        if ends and not heading.endswith("later"):
            assert true_day <= ends[-1], (heading, event, true_day)


def main(event_count=1000, mistake_count=10):
    rng = random.Random(1)
    days, lines = invent(rng, event_count)
    without_mistakes = run(lines, 0)
    check_ranges(without_mistakes, days)

    # No mistake may push a true date out of its range, and each has to be shown.
    mistakes = [f"Forgetful: [event {event}] in {days[event].year + 1}" for event in range(0, 25 * mistake_count, 25)]
    report = run(mistakes + lines, 1)
    check_ranges(report, days)
    conflicts = report.split("\nCONFLICTS\n")[1]
    for line in range(1, mistake_count + 1):
        assert f"line {line}, Forgetful:" in conflicts

    # Once the register is marked, it rules out each mistake by itself, so they cost the timeline nothing.
    report = run(mistakes + with_register_marked(lines), 1)
    assert headings_in(report) == headings_in(without_mistakes)
    assert report.count("can't both be true") == report.count("\nConflict ") == mistake_count


if __name__ == "__main__":
    main(*map(int, sys.argv[1:]))
