import time { Date }

// Checks a phrase on every day of three years, against a rule that uses Stet's own calendar.
fn check_dating(phrase: Str, rule: fn(Date) -> Bool) {
  calendar = Calendar.load(1951, 1953)
  meaning = read_dating(calendar, 0, phrase.words().list())
  days = Date { year: 1951, month: 1, day: 1 }.through(Date { year: 1953, month: 12, day: 31 })
  for day, date in days {
    is_allowed = meaning.all(constraint => constraint.holds(calendar, [day]))
    expect (phrase, date, is_allowed) == (phrase, date, rule(date))
  }
}

test "dates allow just the days that they say" {
  check_dating("in 1952", date => date.year == 1952)
  check_dating("on 1952-02-29", date => "{date}" == "1952-02-29")
  check_dating("before 1952", date => date.year < 1952)
  check_dating("after march 1952", date => (date.year, date.month) > (1952, 3))
  check_dating(
    "between fall 1951 and 2 june 1952",
    date => "1951-09-01" <= "{date}" <= "1952-06-02",
  )
}

test "patterns allow just the days that they say" {
  check_dating("in winter", date => date.month is 12 | 1 | 2)
  check_dating("in may", date => date.month == 5)
  check_dating("in november to march", date => date.month >= 11 or date.month <= 3)
  check_dating("in spring to fall", date => 3 <= date.month <= 11)
  check_dating("on a sunday", date => date.weekday() == 7)
  check_dating("on monday", date => date.weekday() == 1)
  check_dating("on 25 december", date => date.month == 12 and date.day == 25)
  check_dating("on february 29th", date => date.month == 2 and date.day == 29)
}

test "a phrase that no day could fit is refused" {
  calendar = Calendar.load(1951, 1953)
  expect read_dating(calendar, 0, ["on", "30", "february"]) fails DateProblem.no_such_day
  expect read_dating(calendar, 0, ["before", "1951"]) fails DateProblem.outside_calendar
  expect read_dating(calendar, 0, ["after", "1953"]) fails DateProblem.outside_calendar
  expect read_dating(calendar, 0, ["between", "1953", "and", "1952"]) fails DatingProblem.backward
  expect read_dating(calendar, 0, ["around", "1952"]) fails DatingProblem.unknown_phrase
}

test "1915 may be after the 1900s" {
  calendar = Calendar.load(1900, 2000)
  day = read_date(calendar, ["1915"]).first
  meaning = read_dating(calendar, 0, ["after", "1900s"])
  expect meaning.all(constraint => constraint.holds(calendar, [day]))
}

// The rule is given a year, and the first and last years of one reading.
fn check_readings(form: Str, rule: fn(Int, Int, Int) -> Bool) {
  calendar = Calendar.load(1890, 2110)
  for first in [1900, 1950, 2000] {
    phrase = form.replace("_", "{first}s")
    meaning = read_dating(calendar, 0, phrase.words().list())
    for year in 1890..=2110 {
      may_be_meant =
        rule(year, first, first + 9) or (first % 100 == 0 and rule(year, first, first + 99))
      span = read_date(calendar, ["{year}"])
      for day in [span.first, span.last] {
        is_allowed = meaning.all(constraint => constraint.holds(calendar, [day]))
        expect (phrase, year, is_allowed) == (phrase, year, may_be_meant)
      }
    }
  }
}

test "in any phrase, a decade or a century allows just what one of its readings does" {
  check_readings("in _", (year, first, last) => first <= year <= last)
  check_readings("in 1955 or _", (year, first, last) => year == 1955 or first <= year <= last)
  check_readings("before _", (year, first, _) => year < first)
  check_readings("after _", (year, _, last) => year > last)
  check_readings("between 1895 and _", (year, _, last) => 1895 <= year <= last)
  check_readings("between _ and 2105", (year, first, _) => first <= year <= 2105)
}

test "October 29 isn't taken for a day when it stands for October 1929" {
  expect read_dating(Calendar.load(1929, 1929), 0, [
    "in", "october", "29",
  ]) fails DateProblem.not_a_date
}

test "no phrase is accepted with its year cut to two digits" {
  calendar = Calendar.load(1899, 2001)
  form = each(
    "in _",
    "in may _",
    "in spring _",
    "on 7 may _",
    "on may 7 _",
    "on _-05-07",
    "in 1952 or _",
    "on may 7 _ or in 1952",
    "on 7 may 1952 or may _",
    "before may _",
    "after may _",
    "between may _ and 2000",
    "between 1899 and may _",
  )

  for year in 0..100 {
    digits = year.zero_pad(2)
    expect read_dating(calendar, 0, form.replace("_", "19{digits}").words().list()) succeeds
    expect read_dating(
      calendar,
      0,
      form.replace("_", digits).words().list(),
    ) fails DateProblem.not_a_date
  }
}

test "dates joined by or allow just the days that are in one of them" {
  check_dating("in 1951 or 1952", date => date.year <= 1952)
  check_dating("in 1953 or in 1951", date => date.year != 1952)
  check_dating("in 1952 or may 1952 or july 1952 or 1952", date => date.year == 1952)
  check_dating(
    "on 1952-03-01 or february 28 1952",
    date => "{date}" == "1952-02-28" or "{date}" == "1952-03-01",
  )

  check_dating(
    "in 1952 or on 3 may 1953 or winter 1951-52",
    date => "1951-12-01" <= "{date}" <= "1952-12-31" or "{date}" == "1953-05-03",
  )

  check_dating(
    "in spring 1952 or 1953",
    date => date.year == 1953 or (date.year == 1952 and 3 <= date.month <= 5),
  )
}

test "the order of a clue's dates doesn't change its meaning" {
  calendar = Calendar.load(1950, 1959)
  forms = ["1950s", "1952", "1953", "january 1952", "winter 1951-52", "1952-12-31", "may 1955"]
  (a, b, c) = (each(forms), each(forms), each(forms))
  expected = read_dating(calendar, 0, "in {a} or {b} or {c}".words().list())
  expect read_dating(calendar, 0, "in {b} or {a} or {c}".words().list()) == expected
  expect read_dating(calendar, 0, "in {a} or {c} or {b}".words().list()) == expected
}

test "or needs a whole date on each side, and only follows in or on" {
  phrase = each(
    "in october or november 1952",
    "on 3 or 10 may 1952",
    "in 1952 or 53",
    "in spring or summer",
    "in 1952 or spring",
    "on a sunday or 1952",
    "on 25 december or 1952",
    "in winter 1951-52 or 1952-53",
    "in 1951 1952 or 1953",
    "in or",
    "in 1952 or",
    "in or 1952",
    "in 1952 or in",
    "in 1952 or or 1953",
    "in in 1952 or 1953",
    "in 1952 or in on 1953",
    "in 1952 or after 1953",
    "before 1952 or 1953",
    "after 1952 or in 1953",
    "between 1951 or 1952 and 1953",
    "between 1951 and 1952 or 1953",
  )

  calendar = Calendar.load(1950, 1959)
  expect read_dating(calendar, 0, phrase.words().list()) fails DateProblem.not_a_date
}
