import time

test "Python's months and weekdays agree with Stet's, in every year" {
  set_time_limit(120s)
  calendar = Calendar.load()
  start = time.Date { year: 1, month: 1, day: 1 }
  for year in 1..=9999 {
    for month in 1..=12 {
      first = time.Date { year, month, day: 1 }
      span = calendar.month_span(year, month) else panic("a month is missing")
      expect span.first == time.days_between(start, first)
      expect calendar.day_of_month(span.last) == time.days_in_month(year, month)
      expect calendar.month(span.last) == month
      expect calendar.weekday(span.first) + 1 == first.weekday()
    }
  }

  expect calendar.format(0) == "0001-01-01"
  expect calendar.format(calendar.last_day()) == "9999-12-31"
}

test "a month outside the calendar has no days" {
  calendar = Calendar.load(1952, 1953)
  expect calendar.month_span(1951, 12) is none and calendar.month_span(1953, 13) is none
  expect calendar.month_span(1952, 14) == calendar.month_span(1953, 2)
}

test "an answer from Python that doesn't add up is refused" {
  Almanac.months.answer_next(
    each(
      Months { first_weekdays: [], lengths: [] },
      Months { first_weekdays: [0; 12].map(day => day), lengths: [31; 12].map(days => days) },
    )
  )
  expect Calendar.load(1952, 1952) fails BadAlmanac {}
}

test "months that don't repeat after 400 years are refused" {
  Months { first_weekdays, lengths } = Almanac.months(1600, 2000)
  var altered = copy lengths
  altered[altered.size - 2] += 1  // The last November takes a day from December.
  altered[altered.size - 1] -= 1
  var weekdays = copy first_weekdays
  weekdays[weekdays.size - 1] = (weekdays[weekdays.size - 1] + 1) % 7
  Almanac.months.answer_next(Months { first_weekdays: weekdays, lengths: altered })
  expect Calendar.load(1600, 2000) fails BadAlmanac {}
}
