"""A second opinion on what clues allow. It's written from README.md, and shares no code with the program."""
from bisect import bisect_left, bisect_right
from collections import namedtuple
from datetime import date, timedelta

# The dates below are all within five years of 1900, and a few clues can't reach 50 years from them.
# So an event that can be further off than that is open on that side. A day is an index into DATES.
DATES = [date(1800, 1, 1) + timedelta(n) for n in range(200 * 365)]
NEAR_YEARS = range(1850, 1950)
TRIPLES = [(day.year, day.month, day.day) for day in DATES]

Clue = namedtuple("Clue", "line source event phrase other is_documented", defaults=[False])

DATINGS = {
    "in 1897": lambda d: d.year == 1897,
    "in 1899": lambda d: d.year == 1899,
    "in 1900": lambda d: d.year == 1900,
    "in 1902": lambda d: d.year == 1902,
    "in February 1900": lambda d: (d.year, d.month) == (1900, 2),
    "in winter 1899-00": lambda d: (1899, 12) <= (d.year, d.month) <= (1900, 2),
    "on 1896-02-29": lambda d: d == date(1896, 2, 29),
    "on 1 March 1900": lambda d: d == date(1900, 3, 1),
    "before June 1900": lambda d: (d.year, d.month) < (1900, 6),
    "after 1899": lambda d: d.year > 1899,
    "between 1898 and spring 1901": lambda d: (1898, 1) <= (d.year, d.month) <= (1901, 5),
    "in spring": lambda d: d.month in (3, 4, 5),
    "in November to March": lambda d: d.month in (11, 12, 1, 2, 3),
    "on a Sunday": lambda d: d.isoweekday() == 7,
    "on 25 December": lambda d: (d.month, d.day) == (12, 25),
}

ALTERNATIVES = {
    "in 1899 or 1900": lambda d: d.year in (1899, 1900),
    "in 1902 or 1897": lambda d: d.year in (1897, 1902),
    "in 1900 OR in 1896 or 1902 or 1898 or 1900": lambda d: d.year in (1896, 1898, 1900, 1902),
    "in spring 1901 or the spring of 1899": lambda d: d.year in (1899, 1901) and d.month in (3, 4, 5),
    "in 1899 or May 1899 or winter 1899-00": lambda d: (1899, 1) <= (d.year, d.month) <= (1900, 2),
    "on 28 February 1900 or on March 2, 1900": lambda d: d in (date(1900, 2, 28), date(1900, 3, 2)),
    "on 1896-02-29 or in 1901": lambda d: d == date(1896, 2, 29) or d.year == 1901,
}


def triple(year, month, day):
    """The month may run on into another year, and needn't have such a day."""
    return year + (month - 1) // 12, (month - 1) % 12 + 1, day


def on_or_after(year, month, day=1):
    return bisect_left(TRIPLES, triple(year, month, day))


def after(year, month, day):
    return bisect_right(TRIPLES, triple(year, month, day))


def months(year, first, count):
    return on_or_after(year, first), on_or_after(year, first + count)


# Given the other event's day n and date d, each says where the event's days start and stop, as a range does.
RELATIONS = {
    "before": lambda n, d: (0, n),
    "after": lambda n, d: (n + 1, len(DATES)),
    "the same day as": lambda n, d: (n, n + 1),
    "10 days after": lambda n, d: (n + 10, n + 11),
    "two or three weeks before": lambda n, d: (n - 27, n - 7),
    "the Sunday after": lambda n, d: (n + 7 - d.isoweekday() % 7, n + 8 - d.isoweekday() % 7),
    "the same year as": lambda n, d: months(d.year, 1, 12),
    "the year before": lambda n, d: months(d.year - 1, 1, 12),
    "the month after": lambda n, d: months(d.year, d.month + 1, 1),
    "the spring after": lambda n, d: months(d.year + (d.month >= 3), 3, 3),
    "the winter before": lambda n, d: months(d.year - 1 - (d.month <= 2), 12, 3),
    "at age 1 from": lambda n, d: (on_or_after(d.year + 1, d.month, d.day), on_or_after(d.year + 2, d.month, d.day)),
    "two years after": lambda n, d: (after(d.year + 1, d.month, d.day), on_or_after(d.year + 3, d.month, d.day)),
    "at least 3 years after": lambda n, d: (after(d.year + 2, d.month, d.day), len(DATES)),
    "at most 6 months after": lambda n, d: (n, on_or_after(d.year, d.month + 7, d.day)),
}

DAYS_ALLOWED = {phrase: [n for n, d in enumerate(DATES) if rule(d)] for phrase, rule in (DATINGS | ALTERNATIVES).items()}
WINDOWS = {phrase: tuple(zip(*(rule(n, d) for n, d in enumerate(DATES)))) for phrase, rule in RELATIONS.items()}

# `possible_days` bisects these.
assert all(list(ends) == sorted(ends) for window in WINDOWS.values() for ends in window)


def possible_days(clues):
    """Returns the first and last day of each event that the clues name, or None if they can't all be true."""
    spans = {event: (0, len(DATES) - 1) for clue in clues for event in (clue.event, clue.other) if event}

    def trim(event, first, last):
        first, last = spans[event] = max(first, spans[event][0]), min(last, spans[event][1])
        return first <= last

    def apply(clue):
        first, last = spans[clue.event]
        if not clue.other:
            days = DAYS_ALLOWED[clue.phrase]
            start, stop = bisect_left(days, first), bisect_right(days, last)
            return start < stop and trim(clue.event, days[start], days[stop - 1])
        starts, stops = WINDOWS[clue.phrase]
        other_first, other_last = spans[clue.other]
        return (trim(clue.event, starts[other_first], stops[other_last] - 1)
                and trim(clue.other, bisect_right(stops, first), bisect_right(starts, last) - 1))

    before = None
    while spans != before:
        before = dict(spans)
        if not all(map(apply, clues)):
            return None
    return spans


def agree(clues):
    return possible_days(clues) is not None


def range_of(event, clues):
    """Returns the event's earliest and latest dates, with None for a side that's open."""
    span = possible_days(clues).get(event, (0, -1))
    return tuple(DATES[day] if DATES[day].year in NEAR_YEARS else None for day in span)
