fn covered(calendar: Calendar, text: Str) -> Text {
  span = read_date(calendar, text.words().list())
  "{calendar.format(span.first)} {calendar.format(span.last)}"
}

test "each way to write a date" {
  calendar = Calendar.load(1900, 1999)
  for day in ["1952-10-17", "17 october 1952", "october 17th 1952"] {
    expect covered(calendar, day) == "1952-10-17 1952-10-17"
  }

  expect covered(calendar, "1952-02-29") == "1952-02-29 1952-02-29"
  expect covered(calendar, "february 1900") == "1900-02-01 1900-02-28"
  expect covered(calendar, "spring 1953") == "1953-03-01 1953-05-31"
  expect covered(calendar, "summer 1953") == "1953-06-01 1953-08-31"
  expect covered(calendar, "autumn 1953") == "1953-09-01 1953-11-30"
  expect covered(calendar, "winter 1951-52") == "1951-12-01 1952-02-29"
  expect covered(calendar, "winter 1952-1953") == "1952-12-01 1953-02-28"
  expect covered(calendar, "1952") == "1952-01-01 1952-12-31"
  expect covered(calendar, "1950s") == "1950-01-01 1959-12-31"
  expect covered(calendar, "1900s") == "1900-01-01 1999-12-31"
}

test "a date that's unclear or doesn't exist is refused" {
  calendar = Calendar.load(1900, 1999)
  for text in ["", "52", "1911-12", "1952-13-01", "1955s", "17-10-1952", "sprang 1952", "+952"] {
    expect covered(calendar, text) fails :not_a_date
  }

  for text in ["1900-02-29", "31 april 1952", "1952-01-00"] {
    expect covered(calendar, text) fails :no_such_day
  }

  expect covered(calendar, "winter 1952") fails :which_winter
  expect covered(calendar, "winter 1952-54") fails :which_winter
  expect covered(calendar, "winter 1999-00") fails :outside_calendar
  expect covered(calendar, "0000") fails :outside_calendar
}
