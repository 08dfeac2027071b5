import time { Date, days_between }
import ./calendar { Calendar }
import ./clues { BadLine, BadLines, read_archive }
import ./reading { archive_if_good, complaints }

// The rules below are written from README.md, with Stet's own calendar. In each, `date` is the date
// of the clue's first event, and `other` is the date of its second.
fn check_relation(phrase: Str, rule: fn(Date, Date) -> Bool) {
  calendar = Calendar.load(1948, 1956)
  meaning = read_relation(0, Phrase(phrase), 1)
  days = Date { year: 1948, month: 1, day: 1 }.through(Date { year: 1956, month: 12, day: 31 })
  for other_day, other in days {
    // These have each weekday, both ends of every month, and a leap day.
    if other.year != 1952 or 1 < other.day < 29 { continue }
    for day, date in days {
      is_allowed = meaning.all(constraint => constraint.holds(calendar, [day, other_day]))
      expect (phrase, date, other, is_allowed) == (phrase, date, other, rule(date, other))
    }
  }
}

// Compares a date with the same day of the month so many months after `start`. That day needn't
// exist, so February 30 comes between February 29 and March 1.
fn compare_months_on(date: Date, start: Date, months: Int) -> Int {
  extra_months = (date.year - start.year) * 12 + date.month - start.month - months
  if extra_months != 0 { extra_months.sign() } else { (date.day - start.day).sign() }
}

fn is_strictly_between(date: Date, start: Date, fewest_months: Int, most_months: Int) -> Bool {
  compare_months_on(date, start, fewest_months) > 0
    and compare_months_on(date, start, most_months) < 0
}

fn age_on(date: Date, birth: Date) -> Int {
  date.year - birth.year - if (date.month, date.day) < (birth.month, birth.day) { 1 } else { 0 }
}

test "order, and the calendar's days, months and years" {
  check_relation("before", (date, other) => date.is_before(other))
  check_relation("after", (date, other) => date.is_after(other))
  check_relation("on same day as", (date, other) => date == other)
  check_relation("same month as", (date, other) => date.year_month() == other.year_month())
  check_relation("in same year as", (date, other) => date.year == other.year)
  check_relation("day before", (date, other) => days_between(date, other) == 1)
  check_relation(
    "month after",
    (date, other) => other.year_month().months_until(date.year_month()) == 1,
  )
  check_relation("year before", (date, other) => date.year == other.year - 1)
}

test "intervals allow for rounding" {
  check_relation("3 days after", (date, other) => days_between(other, date) == 3)
  check_relation("a week before", (date, other) => 0 < days_between(date, other) < 14)
  check_relation("two or three weeks after", (date, other) => 7 < days_between(other, date) < 28)
  check_relation("at most 10 days before", (date, other) => 0 <= days_between(date, other) <= 10)
  check_relation("2 months after", (date, other) => is_strictly_between(date, other, 1, 3))
  check_relation("two years before", (date, other) => is_strictly_between(other, date, 12, 36))
  check_relation("at least 3 years after", (date, other) => compare_months_on(date, other, 24) > 0)
}

test "ages change on birthdays" {
  check_relation("at age 0 from", (date, birth) => age_on(date, birth) == 0)
  check_relation("at age three from", (date, birth) => age_on(date, birth) == 3)
  check_relation("at age 1 to 2 from", (date, birth) => 1 <= age_on(date, birth) <= 2)
  check_relation("at age at least 4 from", (date, birth) => age_on(date, birth) >= 4)
}

// The year in which a winter day's winter began.
fn winter_of(date: Date) -> Int? {
  match date.month {
    12 => date.year
    1 | 2 => date.year - 1
    else => none
  }
}

test "the season, month or weekday before or after" {
  check_relation(
    "spring after",
    (date, other) => 3 <= date.month <= 5
      and date.year == if other.month < 3 { 1952 } else { 1953 },
  )
  check_relation(
    "in spring before",
    (date, other) => 3 <= date.month <= 5
      and date.year == if other.month > 5 { 1952 } else { 1951 },
  )
  check_relation(
    "winter after",
    (date, other) => winter_of(date) == if other.month < 12 { 1952 } else { 1953 },
  )
  check_relation(
    "winter before",
    (date, other) => winter_of(date) == if other.month > 2 { 1951 } else { 1950 },
  )
  check_relation("december before", (date, _) => date.month == 12 and date.year == 1951)
  check_relation(
    "sunday after",
    (date, other) => date.weekday() == 7 and 1 <= days_between(other, date) <= 7,
  )
  check_relation(
    "on sunday before",
    (date, other) => date.weekday() == 7 and 1 <= days_between(date, other) <= 7,
  )
}

fn read_phrase(phrase: Str) -> List<Constraint> { read_relation(0, Phrase(phrase), 1) }

test "a relation that isn't understood is refused" {
  for phrase in ["", "on", "near", "2 moons after", "week after", "years after", "same week as"] {
    expect read_phrase(phrase) fails :unknown_phrase
  }

  for phrase in ["-1 days after", "few days after", "3652060 years after", "at age from"] {
    expect read_phrase(phrase) fails :not_a_number
  }

  expect read_phrase("3 to 2 days after") fails :backward
  expect read_phrase("3652059 years after").size == 2
}

test "no count may follow in or on, however it's written" {
  calendar = Calendar.load(1952, 1952)
  start = each("in", "on", "in the", "On The")
  count = each("a", "2", "two or three", "2 to 4", "at least 2", "at most 2")
  for unit in ["day", "days", "week", "weeks", "month", "months", "year", "Years"] {
    for direction in ["before", "after"] {
      expect read_archive(
        calendar,
        "A: [x] {start} {count} {unit} {direction} [y]",
      ) fails BadLines { lines: [BadLine { line: 1, message: RelationProblem.in_a_count.message }] }
      expect read_archive(calendar, "A: [x] {count} {unit} {direction} [y]").clues.size == 1
    }
  }
}

test "the year or the month may not follow in or on" {
  phrase = "{each("in", "on", "In The", "on the")} {each("year", "Month", "year,")}"
  expect complaints("A: [x] {phrase} {each("before", "after")} [y]")
    == [(1, RelationProblem.in_the_unit.message)]
}

fn meaning_of(calendar: Calendar, line: Str) -> List<Constraint>? {
  archive = try archive_if_good(calendar, line)
  archive.clues[0].meaning
}

test "a comma is ignored anywhere in a relation, except where it could split the clue in two" {
  calendar = Calendar.load(1952, 1952)
  start = each(
    "in October",
    "in the fall",
    "on the Sunday",
    "the year",
    "on the day",
    "two or three weeks",
    "at most a month",
  )
  words = "{start} {each("before", "After")}".words().map(word => copy word)
  plain = meaning_of(calendar, "A: [x] {words.join(" ")} [y]")
  expect plain is not none
  for at in 1..=words.size {
    line = "A: [x] {words[..at].join(" ")}, {words[at..].join(" ")} [y]"
    expect (line, meaning_of(calendar, line))
      == (line, if at == words.size - 1 { none } else { plain })
  }
}

test "a comma before after is explained, however it's spaced and whatever it follows" {
  phrase = each("in May,after", "in May , after", "in May, after,", "in 1952, after", ", after")
  expect complaints("A: [x] {phrase} [y]") == [(1, RelationProblem.comma.message)]
}
