// Lists the days on which a scale goes up.
fn steps(scale: Scale, calendar: Calendar) -> List<Text> {
  var days = List<Text>()
  for day in 1..=calendar.last_day() {
    if scale.reading(calendar, day) > scale.reading(calendar, day - 1) {
      days.push(calendar.format(day))
    }
  }

  days
}

fn matching(pattern: Pattern, calendar: Calendar) -> List<Text> {
  var days = List<Text>()
  for day in 0..=calendar.last_day() {
    if pattern.matches(calendar, day) { days.push(calendar.format(day)) }
  }

  days
}

test "years and weeks can begin anywhere" {
  calendar = Calendar.load(1952, 1953)
  expect steps(:years_from(1), calendar) == ["1953-01-01"]
  expect steps(:years_from(3), calendar) == ["1952-03-01", "1953-03-01"]
  expect steps(:weeks_from(6), calendar)[..2] == ["1952-01-06", "1952-01-13"]
}

test "patterns run over New Year, and know about leap years" {
  calendar = Calendar.load(1952, 1953)
  expect matching(:months(12, 2), calendar).size == 91 + 90
  expect matching(:anniversary(2, 29), calendar) == ["1952-02-29"]
  expect matching(:weekday(0), calendar)[..2] == ["1952-01-07", "1952-01-14"]
}

test "a reading that no day has is reached on the next day" {
  calendar = Calendar.load(1953, 1953)
  february_30 = 31 + 29
  expect calendar.format(Scale.slots.first_day_reaching(calendar, february_30)) == "1953-03-01"
  expect Scale.months.first_day_reaching(calendar, 12) == 365
}
