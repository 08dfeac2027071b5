// Reads dates, and the names of months, seasons and weekdays. Words are given in lower case.
import time
import ./almanac { Weekday }
import ./calendar { Calendar, Day, Span }
import ./constraints { DayOfMonth, Month }

pub table DateProblem | message: Str {
  not_a_date          | "expected a date, such as 1952-10-17, October 1952, spring 1953 or 1952"
  no_such_day         | "that month has no such day"
  which_winter        | "say which winter, as in winter 1951-52"
  outside_calendar    | "that's outside the calendar"
}

// Some months in a row, which may run over New Year.
pub data MonthRun { first: Month, last: Month }

type DayName = monday | tuesday | wednesday | thursday | friday | saturday | sunday

pub fn weekday_named(word: Str) -> Weekday? { Weekday(Int(try DayName.from_name(word))) }

pub fn month_named(word: Str) -> Month? {
  Month(1 + try time.month_names.find_where(name => name.equals_no_case_ascii(word)))
}

// Reads a season or a month.
pub fn months_named(word: Str) -> MonthRun? {
  match word {
    "spring" => MonthRun { first: 3, last: 5 }
    "summer" => MonthRun { first: 6, last: 8 }
    "fall" | "autumn" => MonthRun { first: 9, last: 11 }
    "winter" => MonthRun { first: 12, last: 2 }
    else => month_named(word).map(month => MonthRun { first: month, last: month })
  }
}

// Reads 17 or 17th.
pub fn day_of_month(word: Str) -> DayOfMonth? {
  suffix = ["st", "nd", "rd", "th"].first_where(ending => word.ends_with(ending)) else ""
  DayOfMonth.of(try word.trim_suffix(suffix).parse_digits(10))
}

// A year needs all four digits, so that 52 is never taken for a year of the first century.
fn read_year(word: Str) -> Int {
  if word.size != 4 { fail DateProblem.not_a_date }
  Int(word.parse_digits(10) else fail DateProblem.not_a_date)
}

// Spans the months from the first to the last, counting both from January of the year.
fn span_of_months(calendar: Calendar, year: Int, first: Int, last: Int) -> Span {
  start = calendar.month_span(year, first) else fail DateProblem.outside_calendar
  end = calendar.month_span(year, last) else fail DateProblem.outside_calendar
  Span { first: start.first, last: end.last }
}

fn span_of_day(calendar: Calendar, year: Int, month: Month, date_word: Str) -> Span {
  date = day_of_month(date_word) else fail DateProblem.no_such_day
  days = span_of_months(calendar, year, month, month)
  day = days.first + date - 1
  if day > days.last { fail DateProblem.no_such_day }
  Span { first: day, last: day }
}

// Reads the 1951-52 or 1951-1952 of a winter, and returns the year in which it began.
fn read_winter_years(word: Str) -> Int {
  (start, some(end)) = word.cut('-') else fail DateProblem.which_winter
  year = read_year(start)
  next = (year + 1).zero_pad(4)
  if end != next and end != next.last_bytes(2) { fail DateProblem.which_winter }
  year
}

// Spans so many years from the start of a word such as 1950s.
fn span_of_years(calendar: Calendar, word: Str, years: Int) -> Span {
  span_of_months(calendar, read_year(word.trim_suffix("s")), 1, years * 12)
}

// Reads 1952, 1950s or 1952-10-17. There's no 1911-12, which could be a month or two years.
fn read_numeric(calendar: Calendar, word: Str) -> Span {
  if word.ends_with("0s") {
    // The 1900s may be a decade or a century, and the century covers both.
    return span_of_years(calendar, word, if word.ends_with("00s") { 100 } else { 10 })
  }

  match word.split('-').list() {
    [year] => span_of_months(calendar, read_year(year), 1, 12)
    [year, month_digits, date] => {
      number = month_digits.parse_digits(10) else fail DateProblem.not_a_date
      month = Month.of(number) else fail DateProblem.not_a_date
      span_of_day(calendar, read_year(year), month, date)
    }
    else => fail DateProblem.not_a_date
  }
}

// Returns the days that a date covers.
pub fn read_date(calendar: Calendar, words: [Str]) -> Span {
  match words {
    [word] => read_numeric(calendar, word)
    [name, year] => {
      MonthRun { first, last } = months_named(name) else fail DateProblem.not_a_date
      if first <= last {
        return span_of_months(calendar, read_year(year), first, last)
      }

      span_of_months(calendar, read_winter_years(year), first, last + 12)
    }
    [date, name, year] if month_named(name) is some(month) =>
      span_of_day(calendar, read_year(year), month, date)
    [name, date, year] if month_named(name) is some(month) =>
      span_of_day(calendar, read_year(year), month, date)
    else => fail DateProblem.not_a_date
  }
}

// Returns the soonest that a date may have ended. The 1900s may have ended with their decade.
pub fn earliest_end(calendar: Calendar, words: [Str]) -> Day {
  if words is [word] and word.ends_with("0s") { return span_of_years(calendar, word, 10).last }
  read_date(calendar, words).last
}
