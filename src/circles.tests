import ./clues { read_archive }

// Relates each event to the one before, and the first to the last. The circle has each relation's
// gap that leads on to the next event, and its patterns.
fn is_impossible_in(calendar: Calendar, phrases: [Str]) -> Bool {
  var circle = List<Constraint>()
  for at, phrase in phrases {
    archive = read_archive(calendar, "A: [later] {phrase} [earlier]")
    (from, to) = (Event(at), Event((at + 1) % phrases.size))
    for constraint in archive.clues[0].meaning {
      match constraint {
        :gap(gap) if gap.to == 0 => circle.push(:gap(Gap { ..gap, from, to }))
        :falls_on(_, pattern) => circle.push(:falls_on(to, pattern))
        else => {}
      }
    }
  }

  is_impossible_circle(calendar, phrases.size, circle)
}

test "a circle is impossible if its gaps add up to more than nothing" {
  calendar = Calendar.load(1900, 1999)
  expect is_impossible_in(calendar, ["after", "after"])
  expect is_impossible_in(calendar, ["3 days after", "4 days after", "6 days before"])
  expect is_impossible_in(calendar, ["4 years after", "2 years before"])
  expect is_impossible_in(calendar, ["the Sunday after", "at most a year after", "the same day as"])
}

test "a circle that can be met is never called impossible" {
  calendar = Calendar.load(1900, 1999)
  expect not is_impossible_in(calendar, ["the same day as", "at most a year after"])
  expect not is_impossible_in(calendar, ["3 days after", "4 days after", "7 days before"])
  expect not is_impossible_in(calendar, ["3 years after", "2 years before"])
  expect not is_impossible_in(calendar, ["after", "the same year as"])
}

test "weeks are weighed against months, and patterns count" {
  calendar = Calendar.load(1600, 2100)
  expect is_impossible_in(calendar, ["3 months after", "7 weeks before"])
  expect not is_impossible_in(calendar, ["3 months after", "8 weeks before"])
  expect is_impossible_in(calendar, ["the Sunday after", "the Friday after", "4 days before"])
  expect not is_impossible_in(calendar, ["the Sunday after", "the Friday after", "6 days before"])
}

test "a circle that can only be met once in a century is possible" {
  // Seven years have no leap day only around a year such as 1700.
  calendar = Calendar.load(1600, 2100)
  expect not is_impossible_in(calendar, ["at age 7 from", "{7 * 365} days before"])
  expect is_impossible_in(calendar, ["at age 7 from", "{7 * 365 - 1} days before"])
}
