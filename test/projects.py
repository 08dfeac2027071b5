"""Invents large projects whose true dates are known, and checks reports against those dates."""
import calendar
import re
from datetime import date, timedelta

SEASONS = ["winter", "spring", "summer", "fall"]


def true_dating(rng, day):
    return rng.choice([
        f"in {day.year}",
        f"in {SEASONS[day.month % 12 // 3]}",
        f"on a {calendar.day_name[day.weekday()]}",
        f"in the {day.year // 10}0s" if day.year % 100 >= 10 else f"on {day}",
    ])


def true_relation(rng, day, earlier):
    days = (day - earlier).days
    age = day.year - earlier.year - ((day.month, day.day) < (earlier.month, earlier.day))
    choices = ["after", f"{round(days / 365.25)} years after", f"at age {age} from"]
    if days < 700:
        choices += [f"{round(days / 7)} weeks after", f"{round(days / 30.44)} months after"]
    if 3 <= day.month <= 5 and date(day.year - 1, 3, 1) <= earlier < date(day.year, 3, 1):
        choices = ["the spring after"]
    return rng.choice(choices)


def invent(rng, event_count):
    days = sorted(date(1890, 1, 1) + timedelta(n) for n in rng.sample(range(40_000), event_count))
    lines = []
    for event, day in enumerate(days):
        narrator = f"Narrator {rng.randrange(event_count // 10)}"
        lines.append(f"{narrator}: [event {event}] {true_dating(rng, day)}")
        if event % 25 == 0:
            lines.append(f"Register: [event {event}] on {day}")
        for other in rng.sample(range(event), min(event, 1 + event % 2)):
            lines.append(f"{narrator}: [event {event}] {true_relation(rng, day, days[other])} [event {other}]")
    rng.shuffle(lines)
    return days, lines


def check_named(report, line):
    """Returns the rest of the report."""
    hint = re.search(r"(?<=\nConflict 1\n)    Without (.*), the other clues .*\n.*\n\n", report)
    assert hint and str(line) in re.findall(r"\d+", hint[1]), f"line {line} isn't named"
    return report.replace(hint[0], "", 1)


def headings_in(report):
    return re.findall(r"^(\S.*): event (\d+)$", report, re.MULTILINE)


def with_register_marked(lines):
    return [f"{line} (documented)" if line.startswith("Register:") else line for line in lines]


def check_ranges(report, days):
    headings = headings_in(report)
    assert len(headings) == len(days)
    for heading, event in headings:
        ends = re.findall(r"\d{4}-\d\d-\d\d", heading)
        true_day = str(days[int(event)])
        if ends and not heading.endswith("earlier"):
            assert ends[0] <= true_day, (heading, event, true_day)
        if ends and not heading.endswith("later"):
            assert true_day <= ends[-1], (heading, event, true_day)
