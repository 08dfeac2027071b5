"""The Python side of almanac.stet."""
import calendar

from stet import Months


def months(first_year: int, last_year: int) -> Months:
    first_weekdays, lengths = [], []
    for year in range(first_year, last_year + 1):
        for month in range(1, 13):
            first_weekday, length = calendar.monthrange(year, month)
            first_weekdays.append(int(first_weekday))
            lengths.append(length)
    return Months(first_weekdays, lengths)
