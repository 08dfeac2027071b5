// Says what a phrase that dates one event means, as constraints. Words are given in lower case,
// without "the" or "of".
import time
import ./calendar { Calendar, Day }
import ./constraints { Constraint, Event, Month, Pattern }
import ./dates {
  DateProblem, day_of_month, earliest_end, month_named, months_named, read_date, weekday_named,
}

pub table DatingProblem | message: Str {
  unknown_phrase        | "expected on, in, before, after or between and then a date, or a second [event]"
  backward              | "the range runs backward"
}

// Reads a phrase that dates one event, such as "in spring 1953" or "on a Sunday".
pub fn read_dating(calendar: Calendar, event: Event, words: [Str]) -> List<Constraint> {
  [preposition, ..] = words else fail DatingProblem.unknown_phrase
  rest = words[1..]
  match preposition {
    "in" | "on" => {
      if read_pattern(preposition, rest) is some(pattern) { return [:falls_on(event, pattern)] }
      span = read_date(calendar, rest)
      [:not_before(event, span.first), :not_after(event, span.last)]
    }
    "before" => [:not_after(event, checked_day(calendar, read_date(calendar, rest).first - 1))]
    "after" => [:not_before(event, checked_day(calendar, earliest_end(calendar, rest) + 1))]
    "between" => {
      middle = rest.find("and") else fail DatingProblem.unknown_phrase
      first = read_date(calendar, rest[..middle]).first
      last = read_date(calendar, rest[middle + 1..]).last
      if first > last { fail DatingProblem.backward }
      [:not_before(event, first), :not_after(event, last)]
    }
    else => fail DatingProblem.unknown_phrase
  }
}

fn checked_day(calendar: Calendar, day: Int) -> Day {
  if not (0 <= day <= calendar.last_day()) { fail DateProblem.outside_calendar }
  day
}

const leap_year = 2000

// Returns none if the words aren't a pattern, in which case they may be a date.
fn read_pattern(preposition: Str, words: [Str]) -> Pattern? {
  match words {
    ["a", name] | [name] if weekday_named(name) is some(weekday) => :weekday(weekday)
    [name] => months_named(name).map(run => :months(run.first, run.last))
    [from, "to", to] => :months((try months_named(from)).first, (try months_named(to)).last)
    [_, _] if preposition == "in" => none  // The 29 of "in October 29" may be a year.
    [date, name] if month_named(name) is some(month) => anniversary(month, date)
    [name, date] if month_named(name) is some(month) => anniversary(month, date)
    else => none
  }
}

fn anniversary(month: Month, date_word: Str) -> Pattern? {
  // Four digits are a year, even if they're 0017.
  if date_word.size == 4 and date_word.parse_digits(10) is not none { return none }
  date = try day_of_month(date_word)
  if date > time.days_in_month(leap_year, month) { fail DateProblem.no_such_day }
  :anniversary(month, date)
}
